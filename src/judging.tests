import random
import ./model
import ./samples { Drawn, Exponent, Fault, Night, all_pairs, are_joined, link, links_of }
import ./selection { accepted_links }

// Lists the links that aren't accepted.
fn flagged_with(effort: Int, count: Size, links: [Link]) -> Text {
  var found = List<Text>()
  for at, verdict in judge(count, links, effort) {
    match verdict {
      :accepted => {}
      :disputed(_) => found.push("{links[at].first}-{links[at].second}?")
      :faulty => found.push("{links[at].first}-{links[at].second}!")
    }
  }

  found.join(" ")
}

// For the cases that the quick poll has to get right too, since there may be no time for a recount.
fn flagged(count: Size, links: [Link]) -> Text {
  found = flagged_with(max_effort, count, links)
  expect flagged_with(0, count, links) == found
  found
}

test "a link that two other routes contradict is at fault" {
  expect flagged(4, [link(0, 1, 900), link(0, 2), link(2, 1), link(0, 3), link(3, 1)]) == "0-1!"
}

test "a lone loop that fails blames none of its links, and disputes no others" {
  loop_links = [link(0, 1, 90_000_000, each(1, 1_000_000)), link(1, 2, 0, each(1, 300)), link(2, 0)]
  expect flagged(7, loop_links + [link(2, 3)] + all_pairs(4, 7)) == "0-1? 1-2? 2-0?"
}

test "two links that disagree about two clusters are both disputed" {
  links = all_pairs(0, 4) + all_pairs(4, 8) + [link(0, 4), link(1, 5, 900)]
  expect flagged(8, links) == "0-4? 1-5?"
  expect flagged(8, links + [link(2, 6)]) == "1-5!"
  expect flagged(8, links + [link(6, 2, -900)]) == "0-4!"
}

test "two against two is a tie, and three against two isn't" {
  links = all_pairs(0, 5) + [link(5, 0), link(5, 1), link(5, 2, 900), link(3, 5, -900)]
  expect flagged(6, links) == "5-0? 5-1? 5-2? 3-5?"
  expect flagged(6, links + [link(5, 4)]) == "5-2! 3-5!"
}

test "two wrong links are outvoted, however precise they say that they are" {
  last: Size = each(5, 26)
  precision = each(1, 5)
  var links = all_pairs(0, last) + [link(last, 0, 900, precision), link(last, 1, 900, precision)]
  for other in 2..last { links.push(link(last, other)) }
  expect flagged(last + 1, links) == "{last}-0! {last}-1!"
}

// If 2 and 3 were both 900 ps out, the two slipped links would be right, and two others wrong.
test "two against two is a tie, even if the two share no antenna" {
  (one, other) = each((900, 0), (0, 900))
  across = [link(0, 2, one), link(0, 3, other), link(1, 2, other), link(1, 3, one)]
  expect flagged_with(max_effort, 4, [link(0, 1)] + across + [link(2, 3)]) == "0-2? 0-3? 1-2? 1-3?"
}

test "a tie in one corner spreads to no other, whose faults are of the same size" {
  var links = all_pairs(0, 4) + all_pairs(3, 9)
  for edit one in links {
    if (one.first, one.second) is (0, 3) | (1, 2) | (3, 4) | (4, 8) | (5, 6) { one.delay = 900 }
  }

  expect flagged_with(max_effort, 9, links) == "0-2? 0-3? 1-2? 1-3? 3-4! 4-8! 5-6!"
}

test "two slips are set aside, though the chains that answer them cross" {
  good = [(0, 1), (0, 3), (0, 4), (1, 3), (2, 3), (2, 5), (4, 5)].map(((a, b)) => link(a, b))
  expect flagged(6, good + [link(1, 2, 900), link(1, 5, -900)]) == "1-2! 1-5!"
}

test "three routes that all differ are disputed from end to end" {
  links = [link(0, 1, -900), link(0, 2, 900), link(1, 2, 900), link(1, 3), link(2, 3)]
  expect flagged_with(max_effort, 4, links) == "0-1? 0-2? 1-2? 1-3? 2-3?"
}

test "a link that's too coarse to tell doesn't break a tie" {
  links = all_pairs(0, 4) + [link(4, 0), link(4, 1, 900), link(4, 2, 0, 2_000)]
  expect flagged(5, links) == "4-0? 4-1? 4-2?"
}

test "a coarse link breaks a tie from half a vote on" {
  // Its vote is (900 / (5 * uncertainty))^2, which is a half at 254.6 ps.
  links = all_pairs(0, 4) + [link(4, 0), link(4, 1, 900)]
  expect flagged(5, links + [link(4, 2, 0, 254)]) == "4-1!"
  expect flagged(5, links + [link(4, 2, 0, 255)]) == "4-0? 4-1? 4-2?"
}

test "two wrong links vote together if they agree to within five deviations" {
  // Each miss has a variance of 100 + 80, so they may differ by 5 * sqrt(360) = 94.9 ps.
  links = all_pairs(0, 5) + [link(5, 0), link(5, 1), link(5, 2, 900)]
  expect flagged(6, links + [link(5, 3, 994)]) == "5-0? 5-1? 5-2? 5-3?"
  expect flagged(6, links + [link(5, 3, 995)]) == "5-2! 5-3!"
}

// Rounding alone could put two such antennas in different layers, with a tie between them.
test "antennas that would follow a shift equally far vote as one side" {
  good = [(0, 3), (0, 4), (2, 3), (2, 4)].map(((a, b)) => link(a, b, 0, 5))
    + [link(1, 3), link(1, 4, 0, 20)]
  links = [link(0, 2, -50, 5)] + good + [link(3, 4, -100)]
  expect flagged_with(0, 5, links) == "0-2! 3-4!"

  // The two misses agree within their errors, and 1-4 is too coarse to break a tie at 50 ps.
  expect flagged_with(max_effort, 5, links) == "0-2? 0-4? 2-3? 1-4? 3-4!"
}

test "an antenna that reports noise is disputed, though two of its links agree" {
  var links = all_pairs(0, 5)
  for other, delay in [0, 0, 7_000, -3_000, 12_000] { links.push(link(5, other, delay)) }
  expect flagged(6, links) == "5-0? 5-1? 5-2? 5-3? 5-4?"
}

// The search suspects 0-3 and 1-2 in turn. With both left out, neither is five deviations from what
// the four others say, though those would outvote it in the quick poll.
test "a suspect that the remaining links don't contradict isn't set aside" {
  good: List<Link> = [link(0, 1), link(0, 2, 0, 1), link(1, 3, 0, 5), link(2, 3)]
  near = good + [link(0, 3, -100, 20), link(1, 2, -60)]
  far = good + [link(0, 3, -110, 20), link(1, 2, -65)]
  expect flagged_with(0, 4, near) == "0-3? 1-2?"
  expect flagged_with(0, 4, far) == "0-3! 1-2!"

  // The recount finds that they're two against two.
  expect flagged_with(max_effort, 4, each(near, far)) == "0-2? 1-3? 0-3? 1-2?"
}

test "a wild link doesn't widen the dispute between two that are close, wherever it's listed" {
  delays = each([70_000, 0, 900], [0, 70_000, 900], [0, 900, -70_000])
  links = List.filled_by(3, other => link(4, other, delays[other])) + all_pairs(0, 4)
  verdicts = judge(5, links)
  for at, delay in delays {
    if delay.abs() <= 900 { expect verdicts[at] == :disputed(900.0) }
  }
}

test "one gross fault is set aside exactly when no other link could be it" (
  drawn: List<(Drawn, Exponent)>,
  pick: Size,
) {
  var links = links_of(drawn.map(one => one.0))
  if links.is_empty() { return }
  for at in 0..links.size {
    links[at] = link(links[at].first, links[at].second, 0, 10.pow(drawn[at].1))
  }

  bad = pick % links.size
  links[bad].delay = 1_000_000_000
  (first, second) = (links[bad].first, links[bad].second)
  good = links.filter(one => one.delay == 0)
  is_seen = are_joined(good, first, second)
  is_rival = links.map(one => {
    is_seen and not are_joined(good.filter(other => other != one), first, second)
  })

  for at, verdict in judge(samples.count, links) {
    expect (verdict is :faulty) == (at == bad and is_seen and not is_rival.has(true))
    expect (verdict is :disputed(_)) == (is_rival[at] or (at == bad and is_rival.has(true)))
  }
}

test "in a noisy array with a tenth of its links wrong, just those are set aside" {
  var rng = random.new(each(0..10)), links = all_pairs(0, 27), is_wrong = List<Bool>()
  for edit one in links {
    one.uncertainty = F64(rng.between(5, 50))
    one.delay = (rng.normal() * one.uncertainty).round().to_int() else panic("noise is small")
    is_wrong.push(rng.chance(0.1))
    if is_wrong.last() == true { one.delay += [-2_000, -1_000, 1_000, 500_000][rng.below(4)] }
  }

  expect judge(27, links) == is_wrong.map(flag => if flag { Verdict.faulty } else { :accepted })
}

// ## Faults of any size, in noise

test "a lone fault gets no good link set aside, and isn't accepted if it's plain to see" (
  night: Night,
  fault: Fault,
) {
  honest = night.links()
  var links = copy honest
  fault.spoil(edit links)
  for at, verdict in judge(samples.count, links) {
    if links[at] == honest[at] {
      expect verdict is not :faulty
    } else if model.miss(links[at], honest.filter(one => one != honest[at])) is some(miss) {
      // Noise can hide up to 4.6 deviations, by making another link look the worse.
      if miss.picoseconds.abs() > 10.0 * miss.deviation { expect verdict is not :accepted }
    }
  }
}

fn unsuspected(links: [Link]) -> List<Link> {
  is_suspect = screening.find_suspects(samples.count, links)
  links.filter(one => not is_suspect[links.find(one) else panic("it's listed")])
}

test "a link that's set aside is five deviations from what the unsuspected links say" (
  night: Night,
  faults: [Fault; 4],
) {
  var links = night.links()
  for fault in faults { fault.spoil(edit links) }
  kept = unsuspected(links)

  for at, verdict in judge(samples.count, links) {
    others = kept.filter(one => one != links[at])
    deviations = model.miss(links[at], others).map(miss => miss.picoseconds.abs() / miss.deviation)
    if verdict is :faulty { expect (deviations else 0.0) > 5.0 - 1e-9 }
    if verdict is :accepted { expect (deviations else 0.0) < 5.0 + 1e-9 }
  }
}

fn expect_faulty_links_to_lose(links: [Link]) {
  kept = unsuspected(links)
  suspects = links.filter(one => not kept.has(one))
  for at, verdict in judge(samples.count, links) {
    if verdict is :faulty {
      expect model.smallest_lead(links[at], kept, suspects) > 0.5 - 1e-9
    }
  }
}

test "a link that's set aside loses the vote, whichever group of antennas would shift" (seed: Int) {
  var rng = random.new(seed)
  for _ in 0..20 { expect_faulty_links_to_lose(samples.slipped_links(edit rng)) }
}

// It's two against two but for 2-4, which has about half a vote against either miss.
test "a link that's set aside loses the vote on its own miss, and not just on a larger one" (
  seed: Int,
) {
  var rng = random.new(seed)
  level = [(0, 1), (0, 2), (0, 4), (1, 3), (2, 3)].map(((a, b)) => link(a, b))
  for _ in 0..10 {
    slipped: List<Link> = [link(0, 3, rng.between(300, 400)), link(1, 2, rng.between(300, 400))]
    expect_faulty_links_to_lose(level + slipped + [link(2, 4, 0, rng.between(80, 120))])
  }
}

test "if every pair is measured, a few gross faults at each antenna are all set aside" (seed: Int) {
  var rng = random.new(seed)
  count: Size = rng.between(5, 13)
  truth = List.filled_by(count, _ => rng.between(-9_000, 9_000))
  var links = all_pairs(0, count), faults = List.filled(count, 0), expected = List<Verdict>()
  for edit one in links {
    one.uncertainty = F64(4 * 2.pow(rng.below(6)))
    one.delay = truth[one.first] - truth[one.second] + rng.between(-4, 4)

    // At most a quarter of an antenna's links are wrong.
    ends = [one.first, one.second]
    is_wrong = ends.all(end => 4 * (faults[end] + 1) < count) and rng.chance(0.3)
    if is_wrong {
      for end in ends { faults[end] += 1 }
      one.delay += [-8_000, -4_000, 4_000, 500_000][rng.below(4)]
    }

    expected.push(if is_wrong { :faulty } else { :accepted })
  }

  expect judge(count, links) == expected
}

// ## Which link takes the blame

test "no link is set aside when one accepted link could as well take the blame" (seed: Int) {
  var rng = random.new(seed)
  for _ in 0..10 {
    links = samples.doubtful_links(edit rng)
    verdicts = judge(samples.count, links)
    accepted = accepted_links(links, verdicts)
    for at, verdict in verdicts {
      if verdict is :faulty {
        expect not accepted.any(rival => model.could_take_blame(rival, links[at], accepted))
      }
    }
  }
}

// Each link of the chain has a whole vote, but together they have a deviation of 200 ps. So
// swapping 1-3 for 0-3 raises the sum by (miss / 200)².
test "a swap that raises the sum of squares by under 9 is a dispute" {
  (miss, expected) = each((599, "0-3? 1-3?"), (601, "1-3!"))
  fine = (all_pairs(0, 3) + [link(0, 3), link(1, 3, miss)]).map(one => {
    Link { ..one, uncertainty: 1.0 }
  })

  chain = [(2, 4), (4, 5), (5, 6), (6, 3)].map(((a, b)) => link(a, b, 0, 100))
  expect flagged(7, fine + chain) == expected
}

test "a gross fault stays set aside when only disputed links join its ends" {
  across = [link(0, 4), link(1, 5), link(2, 6, 900), link(3, 7, 900), link(0, 5, 70_000)]
  expect flagged(8, all_pairs(0, 4) + all_pairs(4, 8) + across) == "0-4? 1-5? 2-6? 3-7? 0-5!"
}

test "no link is accepted that could as well take the blame for a suspect" (seed: Int) {
  var rng = random.new(seed)
  for _ in 0..10 {
    links = samples.doubtful_links(edit rng)
    kept = unsuspected(links)
    accepted = accepted_links(links, judge(samples.count, links))
    for suspect in links.filter(one => not kept.has(one)) {
      off = model.miss(suspect, kept) else panic("it was cut off")
      if off.picoseconds.abs() > 5.005 * off.deviation {
        expect not accepted.any(rival => model.could_take_blame(rival, suspect, kept))
      }
    }
  }
}

test "of two faults, neither is kept in the place of a link that fits far better" (seed: Int) {
  var rng = random.new(seed)
  for _ in 0..20 {
    links = samples.two_faults(edit rng)
    kept = unsuspected(links)
    for suspect in links.filter(one => not kept.has(one)) {
      expect not kept.any(rival => model.rise(rival, suspect, kept) is some(by) and by < -9.009)
    }
  }
}

// ## Separate groups

fn any_faulty_links(edit rng: random.Rng) -> List<Link> {
  match rng.below(3) {
    0 => samples.slipped_links(edit rng)
    1 => samples.doubtful_links(edit rng)
    else => samples.understated_links(edit rng, 40.0)
  }
}

fn renumbered(links: [Link], numbers: [Int]) -> List<Link> {
  links.map(one => Link { ..one, first: numbers[one.first], second: numbers[one.second] })
}

// The two groups' antennas are mixed, but each keeps its own order, as it does by name. A small
// effort runs out part of the way through a recount.
test "each unjoined group gets the verdicts that it would get alone" (seed: Int) {
  var rng = random.new(seed), numbers = List.filled_by(2 * samples.count, one => one)
  effort = each(300, max_effort)
  for _ in 0..10 {
    (one, other) = (any_faulty_links(edit rng), any_faulty_links(edit rng))
    rng.shuffle(edit numbers)
    both = renumbered(one, numbers[..samples.count].sorted())
      + renumbered(other, numbers[samples.count..].sorted())
    expect judge(numbers.size, both, effort)
      == judge(samples.count, one, effort) + judge(samples.count, other, effort)
  }
}

test "groups that meet at one link or one antenna have the suspects that they would alone" (
  seed: Int,
) {
  var rng = random.new(seed)
  first: Size = each(samples.count, 0)
  numbers = List.filled_by(samples.count, one => if one == 0 { first } else { samples.count + one })
  for _ in 0..10 {
    (one, other) = (any_faulty_links(edit rng), any_faulty_links(edit rng))
    both = one + renumbered(other, numbers) + [link(1, samples.count)]
    expect screening.find_suspects(2 * samples.count, both)
      == screening.find_suspects(samples.count, one)
        + screening.find_suspects(samples.count, other)
        + [false]
  }
}

import random
import ./measurement { Delay, Reading }
import ./samples { Drawn, Exponent, Night, Node, are_joined, links_of, name }

fn measured(reporter: Antenna, other: Antenna, reading: Reading) -> Measurement {
  measurement.from_report(reporter, other, reading) else panic("the antennas differ")
}

fn solve(reports: [(Antenna, Antenna, Delay)]) -> Solution {
  measurements = reports.map(((a, b, delay)) => measured(a, b, Reading { delay, uncertainty: 0.1 }))
  Solution(measurements, :fixed(1))
}

// replies.tests uses this too.
pub fn solve_links(links: [Link], scale: Scale = :fixed(1)) -> Solution {
  measurements = links.map(link => {
    delay = Nanoseconds.units(link.delay)
    uncertainty = from_picoseconds(link.uncertainty)
    measured(name(link.first), name(link.second), Reading { delay, uncertainty })
  })

  Solution(measurements, scale)
}

fn Solution.exact_correction(self, antenna: Antenna, reference: Antenna) -> Correction? {
  @correction(antenna, reference, 0.001)
}

test "a late antenna gets a negative correction, whose uncertainty grows along a chain" {
  solution = solve([("b", "a", 10), ("c", "b", 5)])
  expect solution.exact_correction("c", "a")
    == Correction { delay: -15, uncertainty: 0.141, support: :unchecked }
}

test "a faulty link changes no correction" {
  good: List<(Antenna, Antenna, Delay)> = [
    ("c", "a", 20),
    ("c", "b", 10.1),
    ("d", "a", 30),
    ("d", "b", 20),
  ]
  antenna: Antenna = each("b", "c", "d")
  with_fault = solve(good + [("b", "a", each(12, -1_000_000_000))])
  expect with_fault.exact_correction(antenna, "a") == solve(good).exact_correction(antenna, "a")
}

test "a dispute is split down the middle, and leaves the rest of the array as it was" {
  solution =
    solve([("b", "a", 10), ("c", "a", 20), ("c", "b", 10), ("d", "a", 30), ("d", "b", 120)])
  expect solution.exact_correction("b", "a")
    == Correction { delay: -10, uncertainty: 0.082, support: :checked }
  expect solution.exact_correction("d", "a")
    == Correction { delay: -80, uncertainty: 70.711, support: :disputed }
}

test "a link that's set aside adds nothing to a disputed correction's uncertainty" {
  level: List<(Antenna, Antenna, Delay)> = [
    ("c", "a", 0),
    ("c", "b", 0),
    ("d", "a", 0),
    ("d", "b", 0),
  ]
  solution = solve(level + [("b", "a", 9_000), ("e", "a", 30), ("e", "c", 130)])
  expect solution.findings().count(found => found.verdict is :faulty) == 1
  expect solution.exact_correction("e", "a")
    == Correction { delay: -80, uncertainty: 70.711, support: :disputed }
}

test "a correction takes a chain, and one that hangs on a single link is never called checked" (
  drawn: List<Drawn>,
  a: Node,
  b: Node,
) {
  links = links_of(drawn)
  correction = solve_links(links).exact_correction(name(a), name(b))
  expect (correction is not none) == are_joined(links, a, b)
  if correction?.support is some(:checked | :noisy) {
    expect links.all(lost => are_joined(links.filter(link => link != lost), a, b))
  }
}

test "one gross fault never spoils a correction without a warning" (
  drawn: List<Drawn>,
  truth: [i32; 7],
  pick: Size,
  a: Node,
  b: Node,
) {
  var links = links_of(drawn)
  if links.is_empty() { return }
  for edit link in links { link.delay = Int(truth[link.first]) - truth[link.second] }
  links[pick % links.size].delay += 50_000

  if solve_links(links).exact_correction(name(a), name(b)) is some(given)
      and given.support is :checked | :noisy {
    expect given.delay.units == Int(truth[b]) - truth[a]
  }
}

// A fault hides within five deviations of its loops, which may be ten times the correction's own.
test "one fault of any size never puts a checked correction 50 uncertainties out" (
  seed: Int,
  scale: Scale,
) {
  var rng = random.new(seed), links = samples.uneven_links(edit rng, 1e6)
  if links.is_empty() { return }
  links[rng.below(links.size)].delay = 2.pow(rng.below(24))

  solution = solve_links(links, each(Scale.fixed(1), scale))
  for pair in samples.all_pairs(0, samples.count) {
    given = solution.exact_correction(name(pair.first), name(pair.second)) else continue

    // Both figures are rounded to a picosecond.
    if given.support is :checked | :noisy {
      expect given.delay.units.abs() - 1 <= 50 * given.uncertainty.units + 25
    }
  }
}

test "wild measurements at every scale still give each joined antenna a correction" (
  drawn: List<(Drawn, Exponent, Exponent)>,
  scale: Scale,
) {
  var links = links_of(drawn.map(one => one.0))
  for at in 0..links.size {
    links[at].delay *= 30.pow(drawn[at].1)
    links[at].uncertainty = F64(10.pow(drawn[at].2))
  }

  solution = solve_links(links, each(Scale.fixed(1), scale))
  for link in links {
    expect solution.exact_correction(name(link.first), name(link.second)) is not none
  }
}

// No sum of these faults cancels, so no loop hides one.
test "several gross faults get no good link set aside, and spoil no checked correction" (
  drawn: List<Drawn>,
  picks: [Size; 4],
  a: Node,
  b: Node,
) {
  var links = links_of(drawn).map(link => Link { ..link, delay: 0 })
  if links.is_empty() { return }
  for at, pick in picks { links[pick % links.size].delay = 10_000 * (-3).pow(at) }

  solution = solve_links(links)
  for found in solution.findings() {
    if found.verdict is :faulty { expect found.measured.reading.delay != 0 }
  }

  if solution.exact_correction(name(a), name(b)) is some(given)
      and given.support is :checked | :noisy {
    expect given.delay.abs() <= 0.001  // Disputed links keep a trace of weight.
  }
}

// Every true delay is 0, so a correction's delay is its error.
test "with three times the stated noise, 27 antennas are warned, and auto makes them right" {
  var rng = random.new(each(0..10)), links = samples.all_pairs(0, 27)
  for edit link in links {
    link.uncertainty = 100.0
    link.delay = (300.0 * rng.normal()).round().to_int() else panic("noise is small")
  }

  (stated, scaled) = (solve_links(links), solve_links(links, :auto))
  expect scaled.findings().all(found => found.verdict is :accepted)
  for antenna in 1..27 {
    expect stated.exact_correction(name(antenna), name(0))?.support == :noisy
    given = scaled.exact_correction(name(antenna), name(0)) else panic("it's joined")
    expect given.support is :checked and given.delay.abs() <= 5 * given.uncertainty
  }
}

// ## Whole steps

// At 0.002, every other time is a tie. At 0.5, the drawn delays span a few steps.
fn steps_with(drawn: Step) -> List<Step> { [0.002, 0.003, 0.5, drawn] }

fn delays(solution: Solution, reference: Node, step: Step) -> List<Nanoseconds?> {
  List.filled_by(samples.count, one => solution.correction(name(one), name(reference), step)?.delay)
}

test "a step moves a delay to a neighbouring whole step, and changes nothing else" (
  drawn: List<Drawn>,
  scale: Scale,
  drawn_step: Step,
  reference: Node,
) {
  solution = solve_links(links_of(drawn), scale)
  for step in steps_with(drawn_step) {
    for antenna in 0..samples.count {
      exact = solution.exact_correction(name(antenna), name(reference))
      stepped = solution.correction(name(antenna), name(reference), step)
      expect (stepped is none) == (exact is none)
      if exact is some(wanted) and stepped is some(given) {
        expect given.delay.units % step.units == 0 and (given.delay - wanted.delay).abs() < step
        expect given == Correction { ..wanted, delay: given.delay }
      }
    }
  }
}

test "in whole steps, a new reference still shifts every delay alike" (
  night: Night,
  drawn_step: Step,
  before: Node,
  after: Node,
) {
  solution = solve_links(night.links())
  for step in steps_with(drawn_step) {
    moved = delays(solution, after, step)
    shift = moved[before] else return
    expect moved == delays(solution, before, step).map(found => found.map(delay => delay + shift))
  }
}

// The links agree exactly, so losing one moves no exact delay. They're in the store's order.
test "in whole steps, a link that goes bad and is set aside moves no delay" (
  night: Night,
  drawn_step: Step,
  reference: Node,
) {
  good = night.links().map(link => {
    Link { ..link, delay: night.truth[link.first] - night.truth[link.second] }
  })

  sound = solve_links(good)
  for bad in 0..good.size {
    var links = copy good
    links[bad].delay += 50_000
    spoiled = solve_links(links)
    if spoiled.findings()[bad].verdict is not :faulty { continue }
    for step in steps_with(drawn_step) {
      expect delays(spoiled, reference, step) == delays(sound, reference, step)
    }
  }
}

test "in whole steps, antennas that aren't joined to the reference move no delay" {
  joined: List<(Antenna, Antenna, Delay)> = [("c", "e", 0.2), ("d", "e", 0.4)]
  solution = solve(each(joined, [("a", "b", 0.2)] + joined))
  expect solution.correction("d", "c", 0.5)?.delay == 0
  expect solution.correction("e", "c", 0.5)?.delay == 0
}

// Equal uncertainties often put a fitted time exactly between two picoseconds.
test "where nothing is disputed, every correction is what it would be without the faulty links" (
  seed: Int,
) {
  var rng = random.new(seed)
  for _ in 0..20 {
    var links = List<Link>()
    for pair in samples.all_pairs(0, rng.between(4, samples.count)) {
      error = if rng.chance(0.2) { rng.between(-90_000, 90_000) } else { rng.between(-99, 99) }
      if rng.chance(0.8) {
        links.push(samples.link(pair.first, pair.second, error, 100))
      }
    }

    spoiled = solve_links(links)
    if spoiled.verdicts.any(verdict => verdict is :disputed(_)) { continue }
    sound = solve_links(selection.accepted_links(links, spoiled.verdicts))
    for pair in samples.all_pairs(0, samples.count) {
      (antenna, reference) = (name(pair.first), name(pair.second))
      expect spoiled.exact_correction(antenna, reference)
        == sound.exact_correction(antenna, reference)
    }
  }
}

// Sets whole replies beside the plain model's, for arrays that have noise on every link.
import random
import ./model { Judged }
import ./network { Link }
import ./samples { Fault, Night, Node, are_joined, name }
import ./solution { solve_links }

fn expect_replies(judged: [Judged], reference: Node, scale: Scale = :fixed(1)) {
  measured = judged.map(one => one.link)
  solved = solve_links(measured, scale)
  factor = F64(solved.factor.units) / 10.0
  expect model.factors(scale, measured).has(factor)

  scaled = model.scaled(judged, factor)
  expect model.says(antennas(solved, name(reference), 0.001), model.antennas(scaled, reference))
  expect model.says(links(solved), model.links(judged, factor))
  expect model.says(quality(solved), model.quality(judged, scale, factor))
}

test "with noise alone, every link is accepted and fitted" (night: Night, reference: Node) {
  expect_replies(night.links().map(link => Judged { link, verdict: :accepted }), reference)
}

test "among fine and coarse links, a correction is checked only if it can spare any one" (
  seed: Int,
  reference: Node,
) {
  var rng = random.new(seed)
  measured = samples.uneven_links(edit rng, 3_000.0)
  expect_replies(measured.map(link => Judged { link, verdict: :accepted }), reference)
}

test "one gross fault in the noise is set aside, or disputed with the links that could be it" (
  night: Night,
  pick: Size,
  is_late: Bool,
  reference: Node,
) {
  var measured = night.links()
  if measured.is_empty() { return }
  measured[pick % measured.size].delay += if is_late { 100_000 } else { -100_000 }
  bad = measured[pick % measured.size]
  good = measured.filter(link => link != bad)

  var judged = measured.map(link => Judged { link, verdict: :accepted })
  if model.miss(bad, good) is some(miss) {
    rivals = good.filter(lost => {
      not are_joined(good.filter(link => link != lost), bad.first, bad.second)
    })

    for edit one in judged {
      if one.link == bad or rivals.has(one.link) {
        one.verdict = if rivals.is_empty() { :faulty } else { :disputed(miss.picoseconds.abs()) }
      }
    }
  }

  expect_replies(judged, reference)
}

// No short model gives the verdicts for several faults. verdicts.tests checks them.
fn as_the_program_judges(measured: [Link], scale: Scale = :fixed(1)) -> List<Judged> {
  given = solve_links(measured, scale).findings().map(finding => finding.verdict)
  List.filled_by(measured.size, at => Judged { link: measured[at], verdict: given[at] })
}

test "with several faults of any size, the replies follow from the verdicts" (
  night: Night,
  faults: [Fault; 4],
  reference: Node,
) {
  var measured = night.links()
  for fault in faults { fault.spoil(edit measured) }
  expect_replies(as_the_program_judges(measured), reference)
}

// The array is cut in two below `split`, so some disputes are no concern of the reference's.
test "with dead receivers, a disputed correction's uncertainty covers the disputes joined to it" (
  seed: Int,
  split: Node,
) {
  var rng = random.new(seed)
  is_dead = List.filled_by(samples.count, _ => rng.chance(0.3))
  var measured = samples.all_pairs(0, split) + samples.all_pairs(split, samples.count)
  for edit link in measured {
    if is_dead[link.first] or is_dead[link.second] {
      link.delay = rng.between(-3, 3) * 2.pow(rng.between(6, 12))
    }
  }

  judged = as_the_program_judges(measured)
  for reference in 0..samples.count { expect_replies(judged, reference) }
}

test "beside bad receivers, only a correction that its accepted links back is checked" (seed: Int) {
  var rng = random.new(seed)
  for _ in 0..5 {
    expect_replies(as_the_program_judges(samples.bad_receivers(edit rng)), 0)
  }
}

test "with more noise than the links say, the replies follow from the verdicts" (
  seed: Int,
  reference: Node,
) {
  var rng = random.new(seed)
  expect_replies(as_the_program_judges(samples.understated_links(edit rng, 6.0)), reference)
}

test "under any scale, the replies follow from the verdicts" (
  seed: Int,
  faults: [Fault?; 2],
  reference: Node,
  scale: Scale,
) {
  var rng = random.new(seed), measured = samples.understated_links(edit rng, 40.0)
  for fault in faults.filter_map(one => one) { fault.spoil(edit measured) }
  expect_replies(as_the_program_judges(measured, scale), reference, scale)
}

test "a scale gives the verdicts and corrections that larger uncertainties would" (
  seed: Int,
  factor: scaling.Factor,
) {
  var rng = random.new(seed)
  drawn = samples.slipped_links(edit rng).map(link => Link { ..link, delay: 30 * link.delay })
  stated = drawn.map(link => Link { ..link, uncertainty: 10.0 * link.uncertainty })
  larger = drawn.map(link => Link { ..link, uncertainty: F64(factor.units) * link.uncertainty })
  (scaled, plain) = (solve_links(stated, :fixed(factor)), solve_links(larger, :fixed(1)))
  expect antennas(scaled, "a", 0.001) == antennas(plain, "a", 0.001)
  expect scaled.findings().map(one => (one.residual, one.verdict))
    == plain.findings().map(one => (one.residual, one.verdict))
}

import random
import ./samples { link }

// Sets the check of every pair beside a new fit without each link. The plain model's matrix inverse
// would lose too many digits here, so these fits are the program's own.
fn expect_same_as_refitting(count: Size, links: [Link]) {
  loops = network.loop_groups(count, links)
  whole = Fit(count, links)
  cross_check = CrossCheck(links, whole, loops)
  refits = links.map(lost => Fit(count, links.filter(one => one != lost)))
  for pair in samples.all_pairs(0, count) {
    (a, b) = (pair.first, pair.second)
    if loops[a] != loops[b] { continue }

    worst = refits.map(refit => refit.variance(a, b)).max() else panic("a loop has links")
    growth = (worst / whole.variance(a, b)).sqrt()
    if (growth - 10.0).abs() > 1e-6 { expect cross_check.passes(whole, a, b) == (growth < 10.0) }
  }
}

test "it agrees with refitting, from the finest links to the coarsest" (seed: Int) {
  var rng = random.new(seed)
  expect_same_as_refitting(samples.count, samples.uneven_links(edit rng, 1e6))
}

test "it agrees with refitting when many fine links lean on a few coarser ones" (seed: Int) {
  var rng = random.new(seed), links = List<Link>()
  for pair in samples.all_pairs(0, 16) {
    if pair.second == pair.first + 1 {
      links.push(Link { ..pair, uncertainty: F64(rng.between(1, 5)) })
    } else if rng.chance(0.1) {
      links.push(Link { ..pair, uncertainty: F64(rng.between(10, 90)) })
    }
  }

  expect_same_as_refitting(16, links)
}

// Without the fine link, the variance between 0 and 2 is that of the coarse way round.
test "the limit is kept to, though a link is a million times finer than its loop" {
  coarse: List<Link> = [
    link(2, 3, 0, 1_000_000),
    link(3, 4, 0, 1_000_000),
    link(4, 0, 0, 1_000_000),
  ]
  (middling, is_enough) = each((174_000, false), (174_200, true))
  links = [link(0, 1, 0, 1), link(1, 2, 0, middling)] + coarse
  fitted = Fit(5, links)
  cross_check = CrossCheck(links, fitted, network.loop_groups(5, links))
  expect cross_check.passes(fitted, 0, 2) == is_enough
  expect not cross_check.passes(fitted, 0, 1)
}

test "in a ring of over a hundred equal links, neighbors are too far apart the other way" {
  (count, is_enough) = each((99, true), (101, false))
  ring = List.filled_by(count, at => link(at, (at + 1) % count))
  fitted = Fit(count, ring)
  cross_check = CrossCheck(ring, fitted, network.loop_groups(count, ring))
  expect cross_check.passes(fitted, 0, 1) == is_enough
  expect cross_check.passes(fitted, 0, 2)
}

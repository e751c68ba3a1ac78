import random
import ../samples { all_pairs, are_joined, link }

fn squares(count: Size, links: [Link]) -> F64 {
  fitted = Fit(count, links)
  links.sum(one => (fitted.residual(one) / one.uncertainty).powi(2))
}

// Sets the swaps beside a new fit without each link. The plain model's matrix inverse would lose
// too many digits here, so these fits are the program's own.
fn expect_same_as_refitting(count: Size, links: [Link], blamed: Link) {
  swaps = Blame(count, links, List.filled(links.size, false)).swaps(blamed)
  for at, rival in links {
    found = swaps.first_where(one => one.rival == at)?.rise
    others = links.filter(one => one != rival)
    refit = Fit(count, others)
    if not refit.joins(blamed.first, blamed.second) {
      expect found == 0.0
      continue
    }

    variance = blamed.variance() + refit.variance(blamed.first, blamed.second)
    deviations = refit.residual(blamed).abs() / variance.sqrt()
    if (deviations - 5.0).abs() < 0.001 { continue }
    expect (found is not none) == (deviations < 5.0)
    if found is some(rise) {
      expect (squares(count, others + [blamed]) - squares(count, links) - rise).abs() < 0.005
    }
  }
}

test "it agrees with refitting, from the finest links to the coarsest" (seed: Int) {
  var rng = random.new(seed), links = samples.uneven_links(edit rng, each(10.0, 1e6))
  for edit one in links {
    one.delay = (2.0 * rng.normal() * one.uncertainty).round().to_int() else panic("it's small")
  }

  for blamed in links {
    others = links.filter(one => one != blamed)
    if not are_joined(others, blamed.first, blamed.second) { continue }

    // The link is moved until the others contradict it.
    fitted = Fit(samples.count, others)
    deviation = (blamed.variance() + fitted.variance(blamed.first, blamed.second)).sqrt()
    miss = (5.01 + 10.0 * rng.float().powi(2)) * deviation
    shift = (miss - fitted.residual(blamed)).ceil().to_int() else panic("it's small")
    expect_same_as_refitting(samples.count, others, Link { ..blamed, delay: blamed.delay + shift })
  }
}

test "a link on no loop can take the blame only for one that closes a loop through it" {
  links = all_pairs(0, 4) + all_pairs(4, 8) + [link(3, 4), link(7, 8)]
  blame = Blame(9, links, List.filled(links.size, false))
  expect blame.swaps(link(0, 5, 900)) == [Swap { rival: 12, rise: 0.0 }]
}

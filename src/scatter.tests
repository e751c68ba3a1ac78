import ./samples { all_pairs, link }

fn scatter_of(count: Size, links: [Link]) -> Scatter {
  Scatter(links, Fit(count, links), network.chain_groups(count, links))
}

test "loops are counted in every group, and an antenna with no links adds none" {
  expect scatter_of(9, all_pairs(0, 4) + all_pairs(5, 8)) == Scatter { loops: 4, misfit: 0.0 }
}

test "with no loops there's no misfit, and no warning" {
  found = each(scatter_of(0, []), scatter_of(5, [link(0, 1, 900), link(1, 2), link(3, 4)]))
  expect found == Scatter { loops: 0, misfit: none }
  expect not found.is_noisy()
}

test "the limit falls as the loops grow in number, but not below 1.5" {
  (loops, limit): (Size, F64) = each((1, 4.0), (9, 2.0), (25, 1.6), (36, 1.5), (32_385, 1.5))
  expect not Scatter { loops, misfit: limit - 2e-6 }.is_noisy()
  expect Scatter { loops, misfit: limit + 2e-6 }.is_noisy()
}

// A lone loop's misfit is what it fails by, in its own standard deviations.
test "the misfit keeps its digits, though a link is a million times finer than its loop" {
  var ring = List.filled_by(5, at => link(at, (at + 1) % 5, 250_000_000_000, 1_000_000))
  ring[4].delay = -1_000_000_000_000 + 7_000_000
  ring[each(0..5)].uncertainty = 1.0
  expect scatter_of(5, ring).misfit is some(misfit) and (misfit - 3.5).abs() < 1e-9
}

import ../samples { Drawn, all_pairs, are_joined, link, links_of }

test "a triangle may fail by five standard deviations and no more" {
  // Three links of 10 ps give 5 * sqrt(300) = 86.6 ps.
  expect not find_suspects(3, [link(0, 1), link(1, 2), link(2, 0, 86)]).has(true)
  expect find_suspects(3, [link(0, 1), link(1, 2), link(2, 0, 87)]).count(flag => flag) == 1
}

test "a triangle that fails by exactly five standard deviations has no suspect" {
  branches: List<Link> = [link(1, 6, 0, 29), link(6, 4, 0, 3), link(6, 0, 0, 13)]
  triangle: List<Link> = [link(3, 6, 3, 2), link(2, 6, 572, 3), link(3, 2, -604, 6)]
  expect not find_suspects(7, branches + triangle).has(true)
}

test "a triangle closes for each of its links, whichever way they point" {
  (error, closed) = each((86, 1), (87, 0))
  last = each(link(0, 2, 3_000 + error), link(2, 0, -3_000 + error))
  links = [link(0, 1, 1_000), link(1, 2, 2_000), last, link(2, 3)]
  expect closed_triangles(4, links) == [closed, closed, closed, 0]
}

test "one bad link is found, however precise it says that it is" {
  bad = each(0..6)
  var links = all_pairs(0, 4).map(one => Link { ..one, uncertainty: 1e6 })
  links[bad].delay = each(10_000_000, -1_000_000_000_000)
  links[bad].uncertainty = each(1.0, 1e3, 1e6)
  expect find_suspects(4, links) == List.filled_by(6, at => at == bad)
}

// The two faults pull the same way, so at first a good link looks worse than either of them.
test "a good link that looked bad beside two faults gets a second chance" {
  good = [link(0, 1, 0, 5), link(0, 2, 0, 20), link(1, 3, 0, 5), link(2, 3)]
  is_suspect = find_suspects(4, good + [link(0, 3, -400), link(1, 2, -900, 20)])
  expect is_suspect == [false, false, false, false, true, true]
}

test "a batch takes no good link that a fault is dragging" {
  good = [link(0, 2), link(0, 3, 0, 1), link(1, 3), link(1, 4, 0, 20), link(2, 3), link(2, 4)]
  expect find_suspects(5, [link(0, 1, 100)] + good) == [true] + List.filled(6, false)
}

test "a batch takes no link that's far less bad than the worst" {
  good = [
    link(0, 1),
    link(0, 2, 0, 20),
    link(0, 3),
    link(0, 4, 0, 20),
    link(1, 2),
    link(1, 4, 0, 20),
    link(2, 3),
  ]
  is_suspect = find_suspects(5, good + [link(2, 4, 850, 20), link(3, 4, 250)])
  expect is_suspect == List.filled(7, false) + [true, true]
}

test "the links that are left agree, and still join all that were joined" (drawn: List<Drawn>) {
  links = links_of(drawn)
  is_suspect = find_suspects(samples.count, links)
  var kept = List<Link>()
  for at, one in links {
    if not is_suspect[at] { kept.push(one) }
  }

  for one in links { expect are_joined(kept, one.first, one.second) }
  for one in kept {
    others = kept.filter(other => other != one)
    if are_joined(others, one.first, one.second) {
      // Rounding can put a link that's exactly five deviations out just past the limit.
      fitted = Fit(samples.count, others)
      deviation = (one.variance() + fitted.variance(one.first, one.second)).sqrt()
      expect fitted.residual(one).abs() / deviation < 5.0 + 1e-12
    }
  }
}

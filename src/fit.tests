import ./samples { Drawn, Node, are_joined, link, links_of }

test "what a loop fails by is shared out by variance" {
  fitted = Fit(3, [link(0, 1, 100, 10), link(1, 2, 200, 10), link(2, 0, -240, 20)])
  expect fitted.offset(0) - fitted.offset(1) == 90
  expect fitted.offset(1) - fitted.offset(2) == 190
  expect (fitted.variance(0, 2) - 400.0 / 3.0).abs() < 1e-9
}

test "at each antenna, the weighted residuals cancel" (drawn: List<Drawn>) {
  links = links_of(drawn)
  fitted = Fit(samples.count, links)
  var forces = [0.0; 7]
  for one in links {
    forces[one.first] += fitted.residual(one) / one.variance()
    forces[one.second] -= fitted.residual(one) / one.variance()
  }

  expect forces.all(force => force.abs() < 1e-9)
}

test "a variance is the sum of what each link adds to it" (drawn: List<Drawn>, a: Node, b: Node) {
  links = links_of(drawn)
  if not are_joined(links, a, b) { return }

  nudge = 1_000_000_000_000
  expected = links.sum(nudged => {
    alone = links.map(one => Link { ..one, delay: if one == nudged { nudge } else { 0 } })
    moved = Fit(samples.count, alone)
    (F64(moved.offset(a) - moved.offset(b)) / F64(nudge)).powi(2) * nudged.variance()
  })

  expect (Fit(samples.count, links).variance(a, b) - expected).abs() < 1e-6
}

test "a long chain of the largest delays, by turns fine and coarse, loses no picosecond" {
  second = 1_000_000_000_000
  links = List.filled_by(255, at => {
    link(at + 1, at, second - 1, if at % 2 == 0 { 1 } else { 1_000_000 })
  })

  fitted = Fit(256, links)
  expect fitted.offset(255) - fitted.offset(0) == 255 * (second - 1)
  expect fitted.variance(255, 254) == 1.0
}

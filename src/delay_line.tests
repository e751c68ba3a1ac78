test "a time goes to the nearest step, and a half goes up on both sides of zero" {
  expect [-251, -250, 249, 250].map(time => to_nearest_step(time, 0.5).units) == [-500, 0, 0, 500]
  expect [-2, -1, 1, 2].map(time => to_nearest_step(time, 0.003).units) == [-3, 0, 0, 3]
}

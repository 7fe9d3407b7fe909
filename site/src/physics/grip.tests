test "paint runs just past the point where pull and grip balance" {
  // (138 - 28) × 100 × 100² is exactly the grip.
  expect not overcomes_grip(138, 100, 100)
  expect overcomes_grip(139, 100, 100)
  expect overcomes_grip(138, 101, 100)
  expect overcomes_grip(138, 100, 101)
  expect overcomes_grip(138, 100, -101)
}

test "distance is measured from the spindle, in whole cells" {
  expect distance_of(Point { x: -30.0, y: 40.5 }) == 50
}

import ./geometry { middle_of }

test "a disc covers about its area, and is deepest in the middle" {
  spots = disc(Point { x: 100.0, y: -50.0 }, 10.0, 4.0)
  expect 305 <= spots.size <= 323
  for spot in spots {
    distance = middle_of(spot.cell).distance_to(Point { x: 100.0, y: -50.0 })
    expect distance < 10.0 and spot.depth > 0.0
    expect (spot.depth == 1.0) == (distance <= 6.0)
  }
}

test "a streak is a band with round ends" {
  // The band is 40 by 4 cells, and the two ends make a disc of 12.
  expect streak(Point { x: 0.0, y: 0.0 }, Point { x: 40.0, y: 0.0 }, 2.0, 1.0).size == 172
}

test "a shape stops at the card's rim" {
  spots = disc(Point { x: 390.0, y: 0.0 }, 30.0, 4.0)
  expect not spots.is_empty() and spots.all(spot => middle_of(spot.cell).is_on_card())
  expect disc(Point { x: 900.0, y: 900.0 }, 30.0, 4.0).is_empty()
}

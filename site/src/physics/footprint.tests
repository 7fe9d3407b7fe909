import ./geometry { middle_of }

test "a disc covers about its area, and is deepest in the middle" {
  spots = disc(Point { x: 100.0, y: -50.0 }, 10.0, 4.0)
  expect 305 <= spots.size <= 323
  for spot in spots {
    distance = middle_of(spot.cell).distance_to(Point { x: 100.0, y: -50.0 })
    expect distance < 10.0 and spot.depth > 0.0
    expect (spot.depth == 1.0) == (distance <= 6.0)
  }
}

test "the steps of a run cover a band, and each cell just once" {
  var cells = List<Cell>()
  for step in 0..16 {
    from = Point { x: 100.0 + 2.5 * F64(step) }
    cells.extend(swath(from, from + Point { x: 2.5 }, 2.0, 1.0).map(spot => spot.cell))
  }

  expect cells.size == 40 * 4 and Set.of(cells).size == cells.size
}

test "a shape stops at the card's rim" {
  spots = disc(Point { x: 390.0, y: 0.0 }, 30.0, 4.0)
  expect not spots.is_empty() and spots.all(spot => middle_of(spot.cell).is_on_card())
  expect disc(Point { x: 900.0, y: 900.0 }, 30.0, 4.0).is_empty()
}

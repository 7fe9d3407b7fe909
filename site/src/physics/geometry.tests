test "a cell's middle lies in that cell" (cell: Cell) { expect middle_of(cell).cell() == cell }

test "the spindle is where the four middle cells meet" {
  expect middle_of(Point { x: 0.1, y: -0.1 }.cell()) == Point { x: 0.5, y: -0.5 }
}

test "a quarter turn takes three o'clock to six o'clock" {
  six_o_clock = Point { x: 0.0, y: 10.0 }
  expect Point { x: 10.0, y: 0.0 }.turned(pi / 2.0).distance_to(six_o_clock) < 0.000001
  expect polar(10.0, pi / 2.0).distance_to(six_o_clock) < 0.000001
}

test "the card is round" {
  expect Point { x: 391.0, y: 0.0 }.is_on_card()
  expect not Point { x: 300.0, y: 300.0 }.is_on_card()
}

test "the card's cells are just those whose middles are within 392 of the spindle" {
  for cell in 0..cell_count {
    (x, y) = (cell % 800 * 2 - 799, cell / 800 * 2 - 799)
    expect is_inside_rim(cell) == (x * x + y * y <= 784 * 784)
  }
}

test "a point at the edge gets its own cell, or else a neighbor that's inside the rim" {
  for step in 0..5000 {
    point = polar(391.999, F64(step))
    found = point.cell_inside_rim()
    expect middle_of(found).distance_to(point) < 1.5
    expect (found == point.cell()) == is_inside_rim(point.cell())
  }
}

type Coordinate = Int where -480 <= it <= 480

test "a point that's kept on the card stays on it as the card turns, and is moved little" (
  x: Coordinate,
  y: Coordinate,
) {
  point = Point { x: F64(x), y: F64(y) }
  kept = point.kept_on_card()
  expect kept.distance_to(point) <= max(point.length() - 389.0, 0.0)
  for degrees in 0..360 { expect kept.turned(F64(degrees).to_radians()).is_on_card() }
}

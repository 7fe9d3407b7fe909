test "a cell's middle lies in that cell" (cell: Cell) { expect middle_of(cell).cell() == cell }

test "the spindle is where the four middle cells meet" {
  expect middle_of(Point { x: 0.1, y: -0.1 }.cell()) == Point { x: 0.5, y: -0.5 }
}

test "a quarter turn takes three o'clock to six o'clock" {
  six_o_clock = Point { x: 0.0, y: 10.0 }
  expect Point { x: 10.0, y: 0.0 }.turned(pi / 2.0).distance_to(six_o_clock) < 0.000001
  expect polar(10.0, pi / 2.0).distance_to(six_o_clock) < 0.000001
}

test "the card is round" {
  expect Point { x: 391.0, y: 0.0 }.is_on_card()
  expect not Point { x: 300.0, y: 300.0 }.is_on_card()
}

// Places on the card. Lengths are in cells, the origin is the spindle, and y points down.
import math { pi, tau }

// The card is a disc that lies on a square grid of cells, with a margin all round.
pub const grid_size = 800
pub const cell_count = grid_size * grid_size
pub const card_radius = 392.0

// Cells are numbered row by row from the top left corner.
pub type Cell = Int where 0 <= it < cell_count

pub data Point { x: F64 = 0.0, y: F64 = 0.0 }
pub Point is vector

// Angles are in radians, and grow clockwise from three o'clock.
pub fn polar(distance: F64, angle: F64) -> Point {
  Point { x: distance * angle.cos(), y: distance * angle.sin() }
}

// The smallest turn from one angle to another. It's negative if that's counterclockwise.
pub fn turn_between(from: F64, to: F64) -> F64 { (to - from + pi).floor_mod(tau) - pi }

pub fn Point.squared_length(self) -> F64 { @x * @x + @y * @y }
pub fn Point.length(self) -> F64 { @squared_length().sqrt() }
pub fn Point.angle(self) -> F64 { @y.atan2(@x) }
pub fn Point.distance_to(self, other: Point) -> F64 { (other - self).length() }
pub fn Point.toward(self, other: Point, share: F64) -> Point { self + (other - self) * share }
pub fn Point.is_on_card(self) -> Bool { @length() <= card_radius }

pub fn Point.is_within(self, reach: F64, places: [Point]) -> Bool {
  places.any(place => @distance_to(place) <= reach)
}

pub fn Point.turned(self, angle: F64) -> Point {
  (cos, sin) = (angle.cos(), angle.sin())
  Point { x: @x * cos - @y * sin, y: @x * sin + @y * cos }
}

// Brings a point in to just short of the rim. On the rim itself, rounding could put it outside.
pub fn Point.kept_on_card(self) -> Point {
  self * min((card_radius - 2.0) / max(@length(), 1.0), 1.0)
}

// The column that an x falls in, or the row that a y does. Past the grid, it's the outermost one.
pub fn grid_line(coordinate: F64) -> Int {
  claim 0 <= result < grid_size

  (coordinate + F64(grid_size / 2)).to_int_clamped(0, grid_size - 1)
}

// The x of the middle of a column, or the y of the middle of a row.
pub fn line_middle(line: Int) -> F64 { F64(line) - F64(grid_size / 2) + 0.5 }

pub fn Point.cell(self) -> Cell { grid_line(@y) * grid_size + grid_line(@x) }

pub fn middle_of(cell: Cell) -> Point {
  Point { x: line_middle(cell % grid_size), y: line_middle(cell / grid_size) }
}

// The cells whose middles are at most `reach` from the point.
pub fn Point.cells_within(self, reach: F64) -> List<Cell> {
  claim every cell in result { middle_of(cell).distance_to(self) <= reach }

  var cells = List<Cell>()
  for row in grid_line(@y - reach)..=grid_line(@y + reach) {
    for column in grid_line(@x - reach)..=grid_line(@x + reach) {
      cell = row * grid_size + column
      if middle_of(cell).distance_to(self) <= reach { cells.push(cell) }
    }
  }

  cells
}

// A cell belongs to the card if its middle does.
pub fn is_inside_rim(cell: Cell) -> Bool { middle_of(cell).is_on_card() }

// A point at the very edge can fall in a cell that isn't the card's, so this looks inward from it.
pub fn Point.cell_inside_rim(self) -> Cell {
  proved require @is_on_card()
  claim is_inside_rim(result)

  var place = self
  while not is_inside_rim(place.cell()) { place *= 0.999 }
  place.cell()
}

// The cells that a puddle or a running drop covers.
import ./geometry { Cell, Point, grid_line, grid_size, is_inside_rim, line_middle }

// `depth` is 1 in the body of a shape, and falls smoothly to 0 at its edge.
pub type Spot { pub readonly cell: Cell, pub readonly depth: F64 }
  claim is_inside_rim(@cell)

// The cells of the card within `radius` of a point. The edge slopes over the outer `bevel` cells.
pub fn disc(center: Point, radius: F64, bevel: F64) -> List<Spot> {
  spots_near(center, radius, bevel, (x, y) => {
    (off_x, off_y) = (x - center.x, y - center.y)
    radius - (off_x * off_x + off_y * off_y).sqrt()
  })
}

// The cells of the card that a drop passes over in one step outward. They're cut off at the step's
// two distances from the spindle, so the steps of a run fit together with no gap or overlap.
pub fn swath(from: Point, to: Point, radius: F64, bevel: F64) -> List<Spot> {
  length = from.distance_to(to)
  (inner, outer) = (from.squared_length(), to.squared_length())
  heading = (to - from) / length
  spots_near(from.toward(to, 0.5), radius * 1.5 + length, bevel, (x, y) => {
    if not (inner < x * x + y * y <= outer) { return 0.0 }
    radius - ((x - from.x) * heading.y - (y - from.y) * heading.x).abs()
  })
}

// `inset` says how far inside a shape a place is. The shape lies within `reach` of `center`.
fn spots_near(center: Point, reach: F64, bevel: F64, inset: fn(F64, F64) -> F64) -> List<Spot> {
  var spots = List<Spot>()
  for row in grid_line(center.y - reach)..=grid_line(center.y + reach) {
    for column in grid_line(center.x - reach)..=grid_line(center.x + reach) {
      place = Point { x: line_middle(column), y: line_middle(row) }
      inside = inset(place.x, place.y)
      if inside > 0.0 and place.is_on_card() {
        cell = row * grid_size + column

        // The proof is several times as slow without this.
        prove cell % grid_size == column and cell / grid_size == row
        spots.push(Spot { cell, depth: eased(inside / bevel) })
      }
    }
  }

  spots
}

fn eased(share: F64) -> F64 {
  if share >= 1.0 { 1.0 } else { share * share * (3.0 - 2.0 * share) }
}

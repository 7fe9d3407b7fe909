// The cells that a blob or a streak of paint covers.
import ./geometry { Cell, Point, card_radius, grid_line, grid_size, line_middle }

// `depth` is 1 in the body of a shape, and falls smoothly to 0 at its edge.
pub data Spot { cell: Cell, depth: F64 }

// The cells of the card within `radius` of the line between two points. The shape's edge slopes
// over the outer `bevel` cells.
pub fn streak(from: Point, to: Point, radius: F64, bevel: F64) -> List<Spot> {
  (run_x, run_y) = (to.x - from.x, to.y - from.y)
  run_squared = max(run_x * run_x + run_y * run_y, 0.000001)
  (left, right) = (grid_line(min(from.x, to.x) - radius), grid_line(max(from.x, to.x) + radius))
  (top, bottom) = (grid_line(min(from.y, to.y) - radius), grid_line(max(from.y, to.y) + radius))

  // This runs for every drop on every tick, so it works on plain numbers and not on Points.
  var spots = List<Spot>()
  for row in top..=bottom {
    for column in left..=right {
      (x, y) = (line_middle(column), line_middle(row))
      along = (((x - from.x) * run_x + (y - from.y) * run_y) / run_squared).clamp(0.0, 1.0)
      (off_x, off_y) = (x - from.x - run_x * along, y - from.y - run_y * along)
      inset = radius - (off_x * off_x + off_y * off_y).sqrt()
      if inset > 0.0 and x * x + y * y <= card_radius * card_radius {
        spots.push(Spot { cell: row * grid_size + column, depth: eased(inset / bevel) })
      }
    }
  }

  spots
}

pub fn disc(center: Point, radius: F64, bevel: F64) -> List<Spot> {
  streak(center, center, radius, bevel)
}

fn eased(share: F64) -> F64 {
  if share >= 1.0 { 1.0 } else { share * share * (3.0 - 2.0 * share) }
}

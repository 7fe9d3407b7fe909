// Sketches of any shape, whose paint has to end up where the preview shows it.
import ../physics/footprint { disc }
import ../physics/geometry { Point, cell_count, polar }
import ./planner { plan_for }
import ./sketch { Sketch, Stroke }
import ./sunbursts { painted, previewed, ray, sketch_of }

fn stroke_through(points: [Point]) -> Stroke {
  var stroke = Stroke { color: :red, points: [points[0]] }
  for point in points { stroke.extend_to(point) }
  stroke
}

fn circle(center: Point, radius: F64) -> Stroke {
  stroke_through(List.filled_by(73, step => center + polar(radius, F64(step * 5).to_radians())))
}

// How many cells get paint, though they're 20 cells or more from every line of the preview.
fn stray_cells(sketch: Sketch) -> Int {
  var wet = copy painted(sketch).film.wet
  for drip in plan_for(sketch).drips {
    for point in previewed(drip).points + drip.path() {
      for spot in disc(point, 20.0, 1.0) { wet[spot.cell] = 0 }
    }
  }

  wet.count(units => units > 0)
}

test "a ring with the usual eight copies doesn't grow long rays" {
  expect stray_cells(sketch_of(8, [circle(Point {}, 130.0)])) == 0
}

test "nor does a dash that's drawn four times" {
  expect stray_cells(sketch_of(1, List.filled(4, ray(:red, 0.0, from: 120.0, to: 152.0)))) == 0
}

test "nor does a row of dashes" {
  dashes = [90.0, 110.0, 130.0, 150.0, 170.0].map(from => ray(:red, 0.0, from, from + 16.0))
  expect stray_cells(sketch_of(8, dashes)) == 0
}

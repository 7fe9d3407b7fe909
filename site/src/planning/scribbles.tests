// Sketches of any shape, whose paint has to end up where the preview shows it.
import ../physics/film { Film }
import ../physics/footprint { disc }
import ../physics/geometry { Point, polar }
import ./helpers {
  StrokeCount, line, only_pass, painted, previewed, ray, sketch_of, tangle, together,
}
import ./passes { PassCount, plan_for }
import ./planner { Pass }
import ./sketch { Sketch, Stroke }

fn circle(center: Point, radius: F64) -> Stroke {
  line(List.filled_by(73, step => center + polar(radius, F64(step * 5).to_radians())))
}

// How many cells get paint, though they're 20 cells or more from every line of the preview.
fn stray_cells(sketch: Sketch) -> Int {
  pass = only_pass(sketch)
  strays_from(pass, painted([pass]).card.film)
}

fn strays_from(pass: Pass, film: Film) -> Int {
  var wet = copy film.wet
  for drip in pass.drips {
    for point in previewed(drip).points + drip.path() {
      for spot in disc(point, 20.0, 1.0) { wet[spot.cell] = 0 }
    }
  }

  wet.count(units => units > 0)
}

test "a ring with the usual eight copies doesn't grow long rays" {
  expect stray_cells(sketch_of(8, [circle(Point {}, 130.0)])) == 0
}

test "a dash that's drawn four times doesn't grow long rays" {
  expect stray_cells(sketch_of(1, List.filled(4, ray(:red, 0.0, from: 120.0, to: 152.0)))) == 0
}

test "a row of dashes doesn't grow long rays" {
  dashes = [90.0, 110.0, 130.0, 150.0, 170.0].map(from => ray(:red, 0.0, from, from + 16.0))
  expect stray_cells(sketch_of(8, dashes)) == 0
}

type Coordinate = Int where -300 <= it <= 300
type Copies = Int where 1 <= it <= 12

test "whatever is sketched, with any number of copies, paint only goes where the preview shows" (
  copies: Copies,
  first: (Coordinate, Coordinate),
  corners: [(Coordinate, Coordinate)],
) {
  set_time_limit(120s)
  var sketch = Sketch(), from = Point { x: F64(first.0), y: F64(first.1) }
  for (x, y) in corners {
    to = Point { x: F64(x), y: F64(y) }
    _ = sketch.add(line([from, to]), copies) catch _ {}
    from = to
  }

  expect stray_cells(sketch) == 0
}

type Radius = Int where 10 <= it <= 390

test "wherever a circle is sketched, its paint only goes where the preview shows" (
  copies: Copies,
  off_center: Coordinate,
  radius: Radius,
) {
  set_time_limit(120s)
  var sketch = Sketch()
  sketch.add(circle(Point { x: F64(off_center) }, F64(radius)), copies) catch _ { return }
  expect stray_cells(sketch) == 0
}

test "each of several passes paints only where its preview shows, and not in another's layer" (
  count: StrokeCount,
  most_passes: PassCount,
  seed: u32,
) {
  set_time_limit(120s)
  plan = plan_for(together(tangle(count, seed)), most_passes)
  layers = painted(plan).layers
  expect layers.size == plan.size
  for index, pass in plan {
    expect strays_from(pass, layers[index]) == 0
    expect 0 < layers[index].wet_total <= pass.drips.sum(drip => Int(drip.units))
  }
}

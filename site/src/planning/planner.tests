import ../physics/card { Card }
import ../physics/geometry { polar }
import ../physics/machine { Machine }
import ./sketch { line }

fn sketch_of(stroke: Stroke, times: Size = 1) -> Sketch {
  var sketch = Sketch()
  sketch.add(stroke, times) catch _ { panic("the stroke was refused") }
  sketch
}

// A ray that swings round by `swing` radians on its way from 60 cells out to 340.
fn curl(swing: F64) -> Stroke {
  var stroke = Stroke { color: :blue, points: [polar(60.0, 3.0)] }
  for step in 1..=28 {
    stroke.extend_to(polar(60.0 + 10.0 * F64(step), 3.0 + swing * (F64(step) / 28.0).pow(0.7)))
  }

  stroke
}

fn carried_out(plan: Plan) -> Card {
  var machine = Machine {}
  for drip in plan.drips { machine.card.drip(drip.drop()) }
  for _ in 0..500 { _ = machine.tick(plan.spin, none) }
  machine.card
}

// How far a point is from the line that the drip's drop is to follow.
fn gap_to_path(point: Point, drip: Drip) -> F64 {
  var gap = point.distance_to(drip.track.point_at(drip.end)), distance = drip.start
  while distance < drip.end {
    gap = min(gap, point.distance_to(drip.track.point_at(distance)))
    distance += 1.0
  }

  gap
}

fn tip_of(ray: Stroke) -> Point {
  ray.points.max_by(point => point.length()) else panic("a ray has points")
}

test "an empty sketch needs no drips" { expect plan_for(Sketch()).drips.is_empty() }

test "a straight ray gets one drip at its inner end, whichever way it was drawn" {
  (inner, outer) = (Point { x: -80.0 }, Point { x: -280.0 })
  for stroke in [line(inner, outer, color: :green), line(outer, inner, color: :green)] {
    plan = plan_for(sketch_of(stroke))
    [drip] = plan.drips else panic("there should be one drip")
    expect plan.spin == 100 and drip.color == :green
    expect drip.position().distance_to(inner) < 1.0 and drip.end.is_near(280.0, 1.0)
    expect drip.path().first() == drip.position()
      and drip.path().any(point => point.distance_to(outer) < 1.0)
  }
}

test "a curl to one side chooses a fast spin to the other" {
  expect plan_for(sketch_of(curl(0.7))).spin <= -160
  expect plan_for(sketch_of(curl(-0.7))).spin >= 160
  expect 110 < plan_for(sketch_of(curl(-0.2))).spin < 160
}

test "carrying out a plan paints the rays, and nothing far from them" {
  for stroke in [line(polar(50.0, 1.0), polar(360.0, 1.0)), curl(0.7), curl(-0.3)] {
    sketch = sketch_of(stroke, times: 8)
    card = carried_out(plan_for(sketch))
    expect sketch.percent_painted(card) >= 95 and card.flung == 0
    for step in 0..3000 {
      point = polar(F64(step) * 0.13, F64(step))
      if card.film.wet[point.cell()] == 0 { continue }
      expect sketch.rays.any(ray => ray.points.any(near => near.distance_to(point) < 22.0))
    }
  }
}

test "a line that no drop could follow is made from many short runs" {
  sketch = sketch_of(line(Point { x: -250.0, y: 200.0 }, Point { x: 250.0, y: 200.0 }))
  plan = plan_for(sketch)
  expect plan.drips.size >= 10 and sketch.percent_painted(carried_out(plan)) >= 70
}

test "lines that are made from short runs keep all their drips where they cross" {
  chord = line(Point { x: -250.0, y: 200.0 }, Point { x: 250.0, y: 200.0 })
  alone = plan_for(sketch_of(chord)).drips.size
  expect plan_for(sketch_of(chord, times: 12)).drips.size == 12 * alone
}

test "a stroke that goes out and back along one line gets one drip" {
  var stroke = line(Point {}, Point { x: 395.0 })
  stroke.extend_to(Point {})
  sketch = sketch_of(stroke)
  expect sketch.rays.size == 2 and plan_for(sketch).drips.size == 1
}

// The second ray's tip is 25 cells from the first one's path, so it has to get a drip.
fn expect_kept(first: Stroke, second: Stroke) {
  var sketch = sketch_of(first)
  sketch.add(second, 1) catch _ { panic("the stroke was refused") }
  drips = plan_for(sketch).drips
  expect gap_to_path(tip_of(second), drips[0]) >= 25.0
  expect drips.map(drip => drip.color) == [first.color, second.color]
}

test "a short stroke beside a large drip isn't left out, if its tip has room" {
  across = line(Point { x: 62.0, y: 8.0 }, Point { x: 60.0, y: 30.0 }, color: :blue)
  expect_kept(line(Point { x: 60.0 }, Point { x: 376.0 }), across)
}

// A ray from 60 cells out that follows a track at top speed.
fn spiral(color: Color, phase: F64, end: F64) -> Stroke {
  track = Track { phase, twist: twist_at(top_speed) }
  Stroke {
    color,
    points: List.filled_by(65, step => track.point_at(60.0 + (end - 60.0) * F64(step) / 64.0)),
  }
}

test "nor is a curl that runs beside another, and only has room at the rim" {
  expect_kept(spiral(:red, 0.0, 374.0), spiral(:blue, -0.029, 391.9))
}

type Coordinate = Int where -480 <= it <= 480

test "any scribble gets drips that lie on the card and run outward" (
  corners: [(Coordinate, Coordinate)],
) {
  var sketch = Sketch(), stroke = Stroke { color: :red, points: [Point {}] }
  for (x, y) in corners { stroke.extend_to(Point { x: F64(x), y: F64(y) }) }
  sketch.add(stroke, 1) catch _ { return }
  plan = plan_for(sketch)

  // A ray only goes without a drip if another's is in its way. A path's points can be 40 apart.
  paths = plan.drips.flat_map(drip => drip.path())
  for ray in sketch.rays {
    expect ray.points.any(point => paths.any(near => near.distance_to(point) < 30.0))
  }

  for drip in plan.drips {
    expect drip.position().is_on_card() and drip.drop().can_run(plan.spin)
    expect drip.start < drip.end <= card_radius
  }
}

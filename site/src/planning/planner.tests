import random
import ../physics/geometry { polar }
import ./helpers { line, only_pass, painted_by_plain_ticks, sketch_of, swung_ray }
import ./passes { plan_for }

// How far a point is from the line that the drip's drop is to follow.
fn gap_to_path(point: Point, drip: Drip) -> F64 {
  var gap = point.distance_to(drip.track.point_at(drip.end)), distance = drip.start
  while distance < drip.end {
    gap = min(gap, point.distance_to(drip.track.point_at(distance)))
    distance += 1.0
  }

  gap
}

fn tip_of(ray: Stroke) -> Point {
  ray.points.max_by(point => point.length()) else panic("a ray has points")
}

// README.md's rule for a stroke that's served. No other stroke in the pass may have its color.
pub fn serves(pass: Pass, alone: Sketch) -> Bool {
  rays = alone.rays.map(sampled)
  pieces = attempt(rays, pass.spin).pieces
  pieces.size <= attempt(rays, only_pass(alone).spin).pieces.size
    and pass.drips.filter(drip => drip.color == rays[0].color) == spaced_drips(pieces, pass.spin)
}

test "an empty sketch needs no drips" { expect plan_for(Sketch(), 3).is_empty() }

test "a straight ray gets one drip at its inner end, whichever way it was drawn" {
  (inner, outer) = (Point { x: -80.0 }, Point { x: -280.0 })
  for stroke in [line([inner, outer], :green), line([outer, inner], :green)] {
    plan = only_pass(sketch_of(1, [stroke]))
    [drip] = plan.drips else panic("there should be one drip")
    expect plan.spin == 100 and drip.color == :green
    expect drip.position().distance_to(inner) < 1.0 and drip.end.is_near(280.0, 1.0)
    expect drip.path().first() == drip.position()
      and drip.path().any(point => point.distance_to(outer) < 1.0)
  }
}

test "a curl to one side chooses a fast spin to the other" {
  expect only_pass(sketch_of(1, [swung_ray(0.7)])).spin <= -160
  expect only_pass(sketch_of(1, [swung_ray(-0.7)])).spin >= 160
  expect 110 < only_pass(sketch_of(1, [swung_ray(-0.2)])).spin < 160
}

test "carrying out a plan paints the rays, and nothing far from them" {
  for stroke in [line([polar(50.0, 1.0), polar(360.0, 1.0)]), swung_ray(0.7), swung_ray(-0.3)] {
    sketch = sketch_of(8, [stroke])
    card = painted_by_plain_ticks(only_pass(sketch))
    expect sketch.percent_painted([card.film]) >= 95 and card.flung == 0
    for step in 0..3000 {
      point = polar(F64(step) * 0.13, F64(step))
      if card.film.wet[point.cell()] == 0 { continue }
      expect sketch.rays.any(ray => ray.points.any(near => near.distance_to(point) < 22.0))
    }
  }
}

test "a line that no drop could follow is made from many short runs" {
  sketch = sketch_of(1, [line([Point { x: -250.0, y: 200.0 }, Point { x: 250.0, y: 200.0 }])])
  plan = only_pass(sketch)
  expect plan.drips.size >= 10 and sketch.percent_painted([painted_by_plain_ticks(plan).film]) >= 70
}

test "lines that are made from short runs are still painted where they cross" {
  chord = line([Point { x: -250.0, y: 200.0 }, Point { x: 250.0, y: 200.0 }])
  alone = sketch_of(1, [chord])
  crossing = sketch_of(12, [chord])
  expect crossing.percent_painted([painted_by_plain_ticks(only_pass(crossing)).film])
    >= alone.percent_painted([painted_by_plain_ticks(only_pass(alone)).film])
}

test "a stroke that goes out and back along one line gets one drip" {
  sketch = sketch_of(1, [line([Point {}, Point { x: 395.0 }, Point {}])])
  expect sketch.rays.size == 2 and only_pass(sketch).drips.size == 1
}

// The second ray's tip is 25 cells from the first one's path, so it has to get a drip.
fn expect_kept(first: Stroke, second: Stroke) {
  drips = only_pass(sketch_of(1, [first, second])).drips
  expect gap_to_path(tip_of(second), drips[0]) >= 25.0
  expect drips.map(drip => drip.color) == [first.color, second.color]
}

test "a short stroke beside a large drip isn't left out, if its tip has room" {
  across = line([Point { x: 62.0, y: 8.0 }, Point { x: 60.0, y: 30.0 }], :blue)
  expect_kept(line([Point { x: 60.0 }, Point { x: 376.0 }]), across)
}

// A ray from 60 cells out that follows a track at top speed.
fn spiral(color: Color, phase: F64, end: F64) -> Stroke {
  track = Track { phase, twist: twist_at(top_speed) }
  Stroke {
    color,
    points: List.filled_by(65, step => track.point_at(60.0 + (end - 60.0) * F64(step) / 64.0)),
  }
}

test "a curl that runs beside another isn't left out, though it only has room at the rim" {
  expect_kept(spiral(:red, 0.0, 374.0), spiral(:blue, -0.029, 391.9))
}

test "a long ray from the center is dripped about as far in as the limit of 6.5 times allows" {
  for end in [200.0, 260.0, 325.0, 390.0] {
    [drip] =
      only_pass(sketch_of(1, [line([Point {}, Point { x: end }])])).drips else panic("one drip")

    // A drip moves out 2 cells at a time. Near the center it's larger, and runs a little too far.
    expect end - 1.0 < drip.end < end + 5.0
    expect drip.end / 6.5 <= drip.start < drip.end / 6.5 + 2.0
  }
}

// Whether a second ray is dripped where it begins, which is `aside` cells from the first one's
// line.
fn has_room(first: (F64, F64), second: (F64, F64), aside: F64) -> Bool {
  angle = (aside / second.0).asin()
  sketch = sketch_of(1, [
    line([Point { x: first.0 }, Point { x: first.1 }]),
    line([polar(second.0, angle), polar(second.1, angle)], :blue),
  ])

  only_pass(sketch).drips.any(drip => drip.color == :blue and drip.start.is_near(second.0, 0.01))
}

test "room is 14 cells from another drip for the shortest runs, and 21 for the longest" {
  short = (340.0, 381.0)
  long = (61.0, 392.0)
  expect has_room(short, short, 14.0) and not has_room(short, short, 13.0)
  expect has_room(long, long, 21.0) and not has_room(long, long, 19.0)
}

test "room is about 5 cells from the path of a short run, and up to 18 from a long one's" {
  short = (300.0, 341.0)
  long = (61.0, 392.0)
  expect has_room(short, (340.0, 381.0), 5.5) and not has_room(short, (340.0, 381.0), 4.5)
  expect has_room(long, (80.0, 392.0), 18.0) and not has_room(long, (80.0, 392.0), 16.0)
}

// Up to ten pieces, each in its own color, and close enough to crowd each other.
fn huddle(spin: Spin, seed: u32) -> List<Piece> {
  var rng = random.new(seed), pieces = List<Piece>()
  width = 0.4 * rng.float()
  for color in Color.all[..rng.between(2, Color.all.size)] {
    track = Track { phase: width * rng.float(), twist: twist_at(spin) }
    inner = 24.0 + 330.0 * rng.float().powi(3)
    outer = inner + (392.0 - inner) * rng.float()
    var piece = Piece { color, track, inner, outer }
    _ = piece.aim(spin)
    pieces.push(piece)
  }

  pieces
}

type Speed = Int where 100 <= it <= 180

// This holds the planner to README.md's figures, before they're rounded, by plain distances.
test "each drip has room, and none is moved or left out from a place that had plenty" (
  speed: Speed,
  is_clockwise: Bool,
  seed: u32,
) {
  spin = if is_clockwise { speed } else { -speed }
  pieces = huddle(spin, seed)
  drips = spaced_drips(pieces, spin)
  for piece in pieces {
    own = drips.first_where(drip => drip.color == piece.color)
    others = drips.filter(drip => drip.color != piece.color)
    if own is some(drip) {
      expect others.all(other => drip.position().distance_to(other.position()) >= 13.5)
      expect others.all(other => gap_to_path(drip.position(), other) >= 4.5)
    }

    var distance = piece.inner
    while distance < (own?.start else min(piece.outer, 382.0)) - 0.01 {
      expect others.any(other => could_crowd(other, piece.track.point_at(distance)))
      distance += 2.0
    }
  }
}

fn could_crowd(drip: Drip, place: Point) -> Bool {
  place.distance_to(drip.position()) < 21.0
    or gap_to_path(place, drip) < (if place.length() <= drip.end { 18.5 } else { 28.5 })
}

fn expect_planned(sketch: Sketch) {
  plan = only_pass(sketch)
  for ray in sketch.rays {
    // Whether it's the ray's own drop or one that crowded it out, a drop passes each ray's tip.
    expect plan.drips.any(drip => gap_to_path(tip_of(ray), drip) < 25.0)

    // So does one at each point that's far enough out to aim from. A point may be 10 cells from
    // its track, and that may be crowded by a drip that's 21 away.
    for point in ray.points.filter(point => point.length() >= 62.0) {
      expect plan.drips.any(drip => gap_to_path(point, drip) < 31.0)
    }
  }

  for drip in plan.drips {
    expect drip.position().is_on_card() and drip.drop().can_run(plan.spin)
    expect drip.start < drip.end <= card_radius
  }
}

type Coordinate = Int where -480 <= it <= 480

test "any scribble gets drips all along it, which lie on the card and run outward" (
  corners: [(Coordinate, Coordinate)],
) {
  set_time_limit(120s)
  stroke = line([Point {}] + corners.map(((x, y)) => Point { x: F64(x), y: F64(y) }))
  var sketch = Sketch()
  sketch.add(stroke, 1) catch _ { return }
  expect_planned(sketch)
}

type Offset = Int where -40 <= it <= 40

test "small strokes that are heaped in one place get drips all along them" (
  distance: Coordinate,
  strokes: [(Offset, Offset, Offset, Offset)],
) {
  set_time_limit(120s)
  var sketch = Sketch()
  for (x, y, end_x, end_y) in strokes {
    from = Point { x: F64(distance + x), y: F64(y) }
    _ = sketch.add(line([from, Point { x: F64(distance + end_x), y: F64(end_y) }]), 1) catch _ {}
  }

  expect_planned(sketch)
}

import random
import ../physics/color { Color }
import ../physics/geometry { Point, polar }
import ../physics/grip { top_speed }
import ./forecast { Track, twist_at }
import ./helpers { gap_to_path, line, only_pass, sketch_of, tip_of }
import ./sketch { Stroke }

test "a stroke that goes out and back along one line gets one drip" {
  sketch = sketch_of(1, [line([Point {}, Point { x: 395.0 }, Point {}])])
  expect sketch.rays.size == 2 and only_pass(sketch).drips.size == 1
}

// The second ray's tip is 25 cells from the first one's path, so it has to get a drip.
fn expect_kept(first: Stroke, second: Stroke) {
  drips = only_pass(sketch_of(1, [first, second])).drips
  expect gap_to_path(tip_of(second), drips[0]) >= 25.0
  expect drips.map(drip => drip.color) == [first.color, second.color]
}

test "a short stroke beside a large drip isn't left out, if its tip has room" {
  across = line([Point { x: 62.0, y: 8.0 }, Point { x: 60.0, y: 30.0 }], :blue)
  expect_kept(line([Point { x: 60.0 }, Point { x: 376.0 }]), across)
}

// A ray from 60 cells out that follows a track at top speed.
fn spiral(color: Color, phase: F64, end: F64) -> Stroke {
  track = Track { phase, twist: twist_at(top_speed) }
  Stroke {
    color,
    points: List.filled_by(65, step => track.point_at(60.0 + (end - 60.0) * F64(step) / 64.0)),
  }
}

test "a curl that runs beside another isn't left out, though it only has room at the rim" {
  expect_kept(spiral(:red, 0.0, 374.0), spiral(:blue, -0.029, 391.9))
}

// Whether a second ray is dripped where it begins, which is `aside` cells from the first one's
// line.
fn has_room(first: (F64, F64), second: (F64, F64), aside: F64) -> Bool {
  angle = (aside / second.0).asin()
  sketch = sketch_of(1, [
    line([Point { x: first.0 }, Point { x: first.1 }]),
    line([polar(second.0, angle), polar(second.1, angle)], :blue),
  ])

  only_pass(sketch).drips.any(drip => drip.color == :blue and drip.start.is_near(second.0, 0.01))
}

test "room is 14 cells from another drip for the shortest runs, and 21 for the longest" {
  short = (340.0, 381.0)
  long = (61.0, 392.0)
  expect has_room(short, short, 14.0) and not has_room(short, short, 13.0)
  expect has_room(long, long, 21.0) and not has_room(long, long, 19.0)
}

test "room is about 5 cells from the path of a short run, and up to 18 from a long one's" {
  short = (300.0, 341.0)
  long = (61.0, 392.0)
  expect has_room(short, (340.0, 381.0), 5.5) and not has_room(short, (340.0, 381.0), 4.5)
  expect has_room(long, (80.0, 392.0), 18.0) and not has_room(long, (80.0, 392.0), 16.0)
}

// Up to ten pieces, each in its own color, and close enough to crowd each other.
fn huddle(spin: Spin, seed: u32) -> List<Piece> {
  var rng = random.new(seed), pieces = List<Piece>()
  width = 0.4 * rng.float()
  for color in Color.all[..rng.between(2, Color.all.size)] {
    track = Track { phase: width * rng.float(), twist: twist_at(spin) }
    inner = 24.0 + 330.0 * rng.float().powi(3)
    outer = inner + (392.0 - inner) * rng.float()
    var piece = Piece { color, track, inner, outer }
    _ = piece.aim(spin)
    pieces.push(piece)
  }

  pieces
}

type Speed = Int where 100 <= it <= 180

// This holds the planner to README.md's figures, before they're rounded, by plain distances.
test "each drip has room, and none is moved or left out from a place that had plenty" (
  speed: Speed,
  is_clockwise: Bool,
  seed: u32,
) {
  spin = if is_clockwise { speed } else { -speed }
  pieces = huddle(spin, seed)
  drips = spaced_drips(pieces, spin)
  for piece in pieces {
    own = drips.first_where(drip => drip.color == piece.color)
    others = drips.filter(drip => drip.color != piece.color)
    if own is some(drip) {
      expect others.all(other => drip.position().distance_to(other.position()) >= 13.5)
      expect others.all(other => gap_to_path(drip.position(), other) >= 4.5)
    }

    var distance = piece.inner
    while distance < (own?.start else min(piece.outer, 382.0)) - 0.01 {
      expect others.any(other => could_crowd(other, piece.track.point_at(distance)))
      distance += 2.0
    }
  }
}

fn could_crowd(drip: Drip, place: Point) -> Bool {
  place.distance_to(drip.position()) < 21.0
    or gap_to_path(place, drip) < (if place.length() <= drip.end { 18.5 } else { 28.5 })
}

// What the planner's tests share: strokes and sketches to plan, and ways to paint a plan.
import random
import ../physics/card { Card }
import ../physics/color { Color }
import ../physics/film { Film }
import ../physics/geometry { Point, polar }
import ../physics/machine { Machine }
import ./drip { Drip }
import ./passes { PassCount, plan_for }
import ./planner { Pass }
import ./routine { Routine, routine_for }
import ./sketch { Sketch, Stroke }

// The stroke that a hand draws by going straight from each of the points to the next.
pub fn line(points: [Point], color: Color = :red) -> Stroke {
  var stroke = Stroke { color, points: [points[0]] }
  for point in points[1..] { stroke.extend_to(point) }
  stroke
}

// Its angle grows evenly with its distance, by `curl` degrees in all.
pub fn ray(
  color: Color,
  degrees: F64,
  from: F64 = 0.0,
  to: F64 = 370.0,
  curl: F64 = 0.0,
) -> Stroke {
  points = List.filled_by(41, step => {
    share = F64(step) / 40.0
    polar(from + (to - from) * share, (degrees + curl * share).to_radians())
  })

  line(points, color)
}

// A ray that swings round by `swing` radians from 60 cells out to 340, most of it early on, as a
// drop's track does.
pub fn swung_ray(swing: F64) -> Stroke {
  points = List.filled_by(29, step => {
    polar(60.0 + 10.0 * F64(step), 3.0 + swing * (F64(step) / 28.0).pow(0.7))
  })

  line(points, :blue)
}

// The line that the preview shows for a drip.
pub fn previewed(drip: Drip) -> Stroke { line([drip.position()] + drip.path(), drip.color) }

pub fn tip_of(ray: Stroke) -> Point {
  ray.points.max_by(point => point.length()) else panic("a ray has points")
}

// How far a point is from the line that the drip's drop is to follow.
pub fn gap_to_path(point: Point, drip: Drip) -> F64 {
  var gap = point.distance_to(drip.track.point_at(drip.end)), distance = drip.start
  while distance < drip.end {
    gap = min(gap, point.distance_to(drip.track.point_at(distance)))
    distance += 1.0
  }

  gap
}

pub fn sketch_of(copies: Size, strokes: [Stroke]) -> Sketch {
  var sketch = Sketch()
  for stroke in strokes {
    sketch.add(stroke, copies) catch _ { panic("a stroke was refused") }
  }

  sketch
}

pub type StrokeCount = Int where 1 <= it <= 10

// Each stroke has a color of its own, so its drips can be told from the others'.
pub fn tangle(count: Size, seed: u32) -> List<Sketch> {
  var rng = random.new(seed)
  width = 30.0 + 330.0 * rng.float()
  List.filled_by(count, index => {
    from = 220.0 * rng.float().powi(2)
    to = from + 60.0 + (330.0 - from) * rng.float().sqrt() - 5.0
    curl = if rng.chance(0.9) { F64(rng.between(-2, 2) * 10) } else { 200.0 * rng.float() }
    stroke = ray(Color.all[index], width * rng.float(), from, to, curl)
    sketch_of(if rng.chance(0.7) { 1 } else { 5 }, [stroke])
  })
}

pub fn together(strokes: [Sketch]) -> Sketch {
  var sketch = Sketch()
  for alone in strokes {
    sketch.add(alone.rays[0], alone.rays.size) catch _ { panic("a stroke was refused") }
  }

  sketch
}

// The plan at Passes 1.
pub fn only_pass(sketch: Sketch) -> Pass {
  plan_for(sketch, 1).first() else Pass { spin: 100, drips: [] }
}

// Each pass's colors, with how many drips there are of each.
pub fn drips_in(plan: [Pass]) -> List<Text> {
  plan.map(pass => {
    var counts = Map<Color, Int>()
    for drip in pass.drips { counts.get_or_insert(drip.color, 0) += 1 }
    counts.map((color, count) => "{count} {color.name}").join(", ")
  })
}

// Returns how many ticks it took.
pub fn play(edit routine: Routine, edit machine: Machine) -> Int {
  for ticks in 0..3000 {
    if routine.is_finished() { return ticks }
    _ = routine.tick(edit machine)
  }

  panic("the routine didn't finish")
}

// The card at the end of a plan, and its film as each pass left it.
pub data Painted { card: Card, layers: List<Film> }

// Paints a plan on a blank card by its routine, as the page does.
pub fn painted(plan: [Pass]) -> Painted {
  var machine = Machine {}, routine = routine_for(plan, 0.0)
  _ = play(edit routine, edit machine)
  Painted { card: machine.card, layers: routine.layers }
}

// What a pass leaves on a blank card. The routine is checked against this, so it mustn't use one.
pub fn painted_by_plain_ticks(pass: Pass) -> Card {
  var machine = Machine {}
  for drip in pass.drips { machine.card.drip(drip.drop()) }
  for _ in 0..500 { _ = machine.tick(pass.spin, none) }
  machine.card
}

pub fn score_at(most_passes: PassCount, sketch: Sketch) -> Int {
  sketch.percent_painted(painted(plan_for(sketch, most_passes)).layers)
}

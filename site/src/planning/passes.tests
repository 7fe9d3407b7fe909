import random
import ../physics/card { Card }
import ../physics/color { Color }
import ../physics/machine { Machine }
import ./planner { serves }
import ./routine { play, routine_for }
import ./sketch { Stroke }
import ./sunbursts { only_pass, ray, sketch_of }

pub data Outcome { card: Card, percent_painted: Int, percent_astray: Int }

pub fn outcome_of(sketch: Sketch, most_passes: PassCount) -> Outcome {
  var machine = Machine {}, routine = routine_for(plan_for(sketch, most_passes), 0.0)
  _ = play(edit routine, edit machine)
  Outcome {
    card: machine.card,
    percent_painted: sketch.percent_painted(routine.layers),
    percent_astray: sketch.percent_astray(routine.layers),
  }
}

// Each pass's colors, with how many drips there are of each.
pub fn drips_in(plan: [Pass]) -> List<Text> {
  plan.map(pass => {
    var counts = Map<Color, Int>()
    for drip in pass.drips { counts.get_or_insert(drip.color, 0) += 1 }
    counts.map((color, count) => "{count} {color.name}").join(", ")
  })
}

test "curls and the rays that cross them get a pass each, in the order that they were drawn" {
  (curl, straight) = (ray(:blue, 0.0, 90.0, 350.0, curl: 20.0), ray(:orange, 10.0, 60.0, 340.0))
  sketch = sketch_of(8, [curl, straight])
  plan = plan_for(sketch, 3)
  expect drips_in(plan) == ["8 blue", "8 orange"]
  expect -170 <= plan[0].spin <= -150 and plan[1].spin == 100
  expect plan_for(sketch_of(8, [straight, curl]), 2) == plan.reversed()

  outcome = outcome_of(sketch, 3)
  expect outcome.percent_painted >= 95 and outcome.percent_astray == 0
  expect outcome_of(sketch, 1).percent_painted < 85
}

test "rays that one pass serves have the same plan at every setting" {
  sketch = sketch_of(8, [ray(:red, 0.0, from: 90.0), ray(:blue, 22.5, from: 90.0)])
  expect drips_in(plan_for(sketch, 1)) == ["8 red, 8 blue"]
  expect plan_for(sketch, each(2, 3, 4)) == plan_for(sketch, 1)
}

test "a stroke that goes right across the card has both its halves in one pass" {
  sketch = sketch_of(1, [ray(:red, 0.0, 90.0, 350.0), ray(:blue, 0.0, -350.0, 350.0)])
  expect drips_in(plan_for(sketch, 4)) == ["1 red", "2 blue"]
}

test "a short ray that either spin would serve goes with the straight one" {
  strokes = [
    ray(:red, 0.0, 90.0, 350.0, curl: 20.0),
    ray(:green, 120.0, 200.0, 240.0),
    ray(:blue, 240.0, 90.0, 350.0),
  ]

  expect drips_in(plan_for(sketch_of(1, strokes), 3)) == ["1 red", "1 green, 1 blue"]
}

// Each stroke has a color of its own, so its drips can be told from the others'.
pub fn tangle(count: Size, seed: u32) -> List<Sketch> {
  var rng = random.new(seed)
  width = 30.0 + 330.0 * rng.float()
  List.filled_by(count, index => {
    from = 220.0 * rng.float().powi(2)
    to = from + 60.0 + (330.0 - from) * rng.float().sqrt() - 5.0
    curl = if rng.chance(0.9) { F64(rng.between(-2, 2) * 10) } else { 200.0 * rng.float() }
    stroke = ray(Color.all[index], width * rng.float(), from, to, curl)
    sketch_of(if rng.chance(0.7) { 1 } else { 5 }, [stroke])
  })
}

pub fn together(strokes: [Sketch]) -> Sketch {
  var sketch = Sketch()
  for alone in strokes {
    sketch.add(alone.rays[0], alone.rays.size) catch _ { panic("a stroke was refused") }
  }

  sketch
}

fn strokes_in(pass: Pass, strokes: [Sketch]) -> List<Sketch> {
  strokes.filter(stroke => pass.drips.any(drip => drip.color == stroke.rays[0].color))
}

fn one_pass_serves(strokes: [Sketch]) -> Bool {
  pass = only_pass(together(strokes))
  strokes.all(stroke => serves(pass, stroke))
}

test "any strokes are shared out by README.md's rules" (most_passes: PassCount, seed: u32) {
  set_time_limit(120s)
  strokes = tangle(1 + Size(seed) % most_passes, seed)
  plan = plan_for(together(strokes), most_passes)
  expect 1 <= plan.size <= most_passes and plan.all(pass => not pass.drips.is_empty())
  if one_pass_serves(strokes) { expect plan == plan_for(together(strokes), 1) }
  for stroke in strokes {
    expect plan.count(pass => not strokes_in(pass, [stroke]).is_empty()) == 1
    expect plan.any(pass => serves(pass, stroke))
  }

  earliest = plan.map(pass => Int(strokes_in(pass, strokes)[0].rays[0].color))
  expect earliest == earliest.sorted()
  for second in 0..plan.size {
    for first in 0..second {
      both = Pass { spin: 0, drips: plan[first].drips + plan[second].drips }
      expect not one_pass_serves(strokes_in(both, strokes))
    }
  }
}

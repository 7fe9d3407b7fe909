import ./gears { spins }
import ./helpers { StrokeCount, drips_in, only_pass, ray, score_at, sketch_of, tangle, together }
import ./spacing { spaced_drips }

test "curls and the rays that cross them get a pass each, in the order that they were drawn" {
  (curl, straight) = (ray(:blue, 0.0, 90.0, 350.0, curl: 20.0), ray(:orange, 10.0, 60.0, 340.0))
  sketch = sketch_of(8, [curl, straight])
  plan = plan_for(sketch, 3)
  expect drips_in(plan) == ["8 blue", "8 orange"]
  expect -170 <= plan[0].spin <= -150 and plan[1].spin == 100
  expect plan_for(sketch_of(8, [straight, curl]), 2) == plan.reversed()

  expect score_at(3, sketch) >= 95 and score_at(1, sketch) < 85
}

test "rays that one pass serves have the same plan at every setting" {
  sketch = sketch_of(8, [ray(:red, 0.0, from: 90.0), ray(:blue, 22.5, from: 90.0)])
  expect drips_in(plan_for(sketch, 1)) == ["8 red, 8 blue"]
  expect plan_for(sketch, each(2, 3, 4)) == plan_for(sketch, 1)
}

test "a stroke that goes right across the card has both its halves in one pass" {
  sketch = sketch_of(1, [ray(:red, 0.0, 90.0, 350.0), ray(:blue, 0.0, -350.0, 350.0)])
  expect drips_in(plan_for(sketch, 4)) == ["1 red", "2 blue"]
}

test "a short ray that either spin would serve goes with the straight one" {
  strokes = [
    ray(:red, 0.0, 90.0, 350.0, curl: 20.0),
    ray(:green, 120.0, 200.0, 240.0),
    ray(:blue, 240.0, 90.0, 350.0),
  ]

  expect drips_in(plan_for(sketch_of(1, strokes), 3)) == ["1 red", "1 green, 1 blue"]
}

fn gear_of(pass: Pass) -> Gear {
  spins.find(pass.spin) else panic("a pass's spin is a gear's")
}

// README.md's rule for a stroke that's served. No other stroke in the pass may have its color.
fn serves(pass: Pass, alone: Sketch) -> Bool {
  fit = fit_strokes(alone)[0]
  pieces = fit.pieces(gear_of(pass))
  own_drips = pass.drips.filter(drip => drip.color == alone.rays[0].color)
  pieces.size <= fit.pieces(gear_of(only_pass(alone))).size
    and own_drips == spaced_drips(pieces, pass.spin)
}

fn one_pass_serves(strokes: [Sketch]) -> Bool {
  pass = only_pass(together(strokes))
  strokes.all(stroke => serves(pass, stroke))
}

test "any strokes are shared out by README.md's rules" (
  count: StrokeCount,
  most_passes: PassCount,
  seed: u32,
) {
  set_time_limit(120s)
  strokes = tangle(count, seed)
  plan = plan_for(together(strokes), most_passes)
  expect 1 <= plan.size <= most_passes and plan.all(pass => not pass.drips.is_empty())
  if one_pass_serves(strokes) { expect plan == plan_for(together(strokes), 1) }
  if count <= most_passes or plan.size < most_passes {
    for stroke in strokes { expect plan.any(pass => serves(pass, stroke)) }
  }

  if most_passes == 1 { return }

  // A stroke that's left out has no drips to show which pass it's in.
  groups = shared_out(fit_strokes(together(strokes)), most_passes)
    .map(group => { group.map(fit => fit.number) })

  expect groups.flat_map(group => group).sorted() == List.filled_by(count, number => Size(number))
  expect groups == groups.map(group => group.sorted()).sorted()
  for index, group in groups {
    expect plan[index].drips.all(drip => group.has(Size(Int(drip.color))))
    for other in groups[..index] {
      expect not one_pass_serves((group + other).sorted().map(number => strokes[number]))
    }
  }
}

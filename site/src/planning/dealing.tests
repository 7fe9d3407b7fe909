import random
import ../physics/color { Color }
import ./fitting { fit_strokes }
import ./helpers { drips_in, ray, score_at, sketch_of }
import ./passes { plan_for }
import ./sketch { Stroke }

// Straight red rays, yellow curls and blue ones that curl the other way, by turns.
fn three_kinds() -> List<Stroke> {
  List.filled_by(12, index => {
    (color, curl) = [(Color.red, 0.0), (:yellow, 20.0), (:blue, -20.0)][index % 3]
    ray(color, 30.0 * F64(index), 90.0, 350.0, curl)
  })
}

test "strokes that want a like spin share a pass" {
  sketch = sketch_of(1, three_kinds())
  expect drips_in(plan_for(sketch, 3)) == ["4 red", "4 yellow", "4 blue"]
  expect plan_for(sketch, 4) == plan_for(sketch, 3) and score_at(3, sketch) >= 95
  expect plan_for(sketch, 1)[0].drips.size == 36
}

test "a pass that's left over parts strokes that crowd each other, but spins come first" {
  sketch = sketch_of(1, three_kinds() + [ray(:green, 31.0, 90.0, 350.0, curl: 20.0)])
  expect drips_in(plan_for(sketch, 4)) == ["4 red", "4 yellow", "4 blue", "1 green"]
  expect drips_in(plan_for(sketch, 3)) == ["4 red", "4 yellow, 1 green", "4 blue"]
}

fn six_close_colors() -> List<Stroke> {
  List.filled_by(6, index => ray(Color.all[index], 5.0 * F64(index), 40.0, 370.0))
}

test "close colors are parted as far as the passes go, in whatever order they're drawn" {
  set_time_limit(120s)
  var strokes = six_close_colors(), rng = random.new(1)
  expect score_at(1, sketch_of(12, strokes)) == 74
  for _ in 0..6 {
    for (passes, least) in [(2, 85), (3, 90), (4, 90)] {
      expect score_at(passes, sketch_of(12, strokes)) >= least
    }

    rng.shuffle(edit strokes)
  }
}

type RayCount = Int where 3 <= it <= 40

test "a fan whose rays only crowd their neighbors takes two passes, however it's drawn" (
  count: RayCount,
  seed: u32,
) {
  set_time_limit(120s)
  var strokes = List.filled_by(count, index => ray(:red, 8.0 * F64(index), from: 100.0))
  var rng = random.new(seed)
  rng.shuffle(edit strokes)
  plan = plan_for(sketch_of(1, strokes), 2 + Int(seed % 3))
  expect plan.size == 2 and plan.sum(pass => pass.drips.size) == count
  expect plan.all(pass => pass.drips.all(drip => drip.start.is_near(100.0, 0.01)))
}

test "a stroke is parted from one that was dealt in an earlier batch" {
  dashes = List.filled_by(batch_size, index => ray(:red, 3.0 * F64(index), 330.0, 360.0))
  sketch = sketch_of(1, dashes + [ray(:blue, 0.0, 330.0, 360.0), ray(:green, 90.0, 100.0, 130.0)])
  expect drips_in(plan_for(sketch, 4)) == ["120 red, 1 green", "1 blue"]
}

test "a sketch of as many strokes as it can hold has each in just one pass" {
  set_time_limit(120s)
  var rng = random.new(1)
  dashes = List.filled_by(3000, _ => {
    from = 30.0 + 340.0 * rng.float().sqrt()
    ray(:red, 360.0 * rng.float(), from, from + 11.0)
  })

  groups = deal(fit_strokes(sketch_of(1, dashes)), 4)
  numbers = groups.flat_map(group => group.map(fit => Int(fit.number)))
  expect groups.size == 4 and numbers.sorted() == List.filled_by(3000, number => number)
  drips = plan_for(sketch_of(1, dashes), 4).sum(pass => pass.drips.size)
  expect drips > 2 * plan_for(sketch_of(1, dashes), 1)[0].drips.size
}

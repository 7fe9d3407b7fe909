// Sketches of rays from the middle, which are judged by the paint that the machine really leaves.
import math { tau }
import random
import ../physics/card { Card }
import ../physics/color { Color, Tint, rgb_of }
import ../physics/film { Film }
import ../physics/footprint { disc }
import ../physics/geometry { Cell, cell_count, polar }
import ./helpers { only_pass, painted, previewed, ray, sketch_of, tip_of }
import ./passes { plan_for }
import ./planner { Pass }
import ./sketch { Sketch, Stroke }

fn tint_on_top(layers: [Film], cell: Cell) -> Tint? {
  for layer in reverse layers {
    if layer.wet[cell] >= 5 { return layer.wet_tint[cell] }
  }

  none
}

// This is none for bare paper, and for a mixture.
fn color_in(layers: [Film], cell: Cell) -> Color? {
  seen = rgb_of(try tint_on_top(layers, cell))
  Color.all.first_where(color => {
    pure = rgb_of(color.tint)
    (Int(seen.red) - pure.red).abs()
        + (Int(seen.green) - pure.green).abs()
        + (Int(seen.blue) - pure.blue).abs()
      < 30
  })
}

// How much of the ray, from 150 cells outward, has paint of its own color near it.
fn percent_in_color(ray: Stroke, layers: [Film], within: F64 = 8.0) -> Int {
  outer = ray.points.filter(point => point.length() >= 150.0)
  followed = outer.count(point => {
    disc(point, within, 1.0).any(spot => color_in(layers, spot.cell) == ray.color)
  })

  followed * 100 / outer.size
}

// How much of the sketch has paint within 8 cells, whatever its color.
fn percent_covered(sketch: Sketch, layers: [Film]) -> Int {
  points = sketch.rays.flat_map(ray => ray.points)
  covered = points.count(
    point => disc(point, 8.0, 1.0).any(spot => tint_on_top(layers, spot.cell) is not none)
  )
  covered * 100 / points.size
}

// This goes for every setting of Passes.
fn expect_followed(sketch: Sketch, least_score: Int, least_covered: Int) {
  var last_plan = List<Pass>()
  for most_passes in 1..=4 {
    plan = plan_for(sketch, most_passes)
    if plan == last_plan { continue }
    layers = painted(plan).layers
    expect sketch.rays.count(ray => percent_in_color(ray, layers) >= 90) == sketch.rays.size
    expect sketch.percent_painted(layers) >= least_score
    expect percent_covered(sketch, layers) >= least_covered
    last_plan = plan
  }
}

// The color of each trail that a circle crosses, going clockwise from an angle.
fn trails_round(card: Card, distance: F64, degrees: F64) -> List<Color?> {
  layers = [card.film]
  var trails = List<Color?>(), last_step = -100
  for step in 0..3000 {
    cell = polar(distance, degrees.to_radians() + tau * F64(step) / 3000.0).cell()
    if card.film.wet[cell] < 5 { continue }

    // A trail's edge is ragged.
    if step - last_step > 5 { trails.push(color_in(layers, cell)) }
    last_step = step
  }

  trails
}

test "sixteen rays from the center come out red and blue by turns" {
  expect_followed(sketch_of(8, [ray(:red, 0.0), ray(:blue, 22.5)]), 90, 90)
}

test "sixteen shorter rays come out red and blue by turns, with blue drawn first" {
  expect_followed(sketch_of(8, [ray(:blue, 22.5, to: 250.0), ray(:red, 0.0, to: 250.0)]), 90, 90)
}

test "twelve copies of a ray from the center stay on their lines" {
  expect_followed(sketch_of(12, [ray(:red, 6.0)]), 90, 90)
}

test "a lone ray from the center stays on its line" {
  expect_followed(sketch_of(1, [ray(:red, 0.0)]), 90, 90)
}

test "36 rays from the center keep their three colors" {
  expect_followed(sketch_of(12, [ray(:red, 0.0), ray(:yellow, 10.0), ray(:blue, 20.0)]), 80, 80)
}

test "curls from the center come out red and blue by turns" {
  curls = [ray(:red, 0.0, to: 350.0, curl: 20.0), ray(:blue, 22.5, to: 350.0, curl: 20.0)]
  by_turns = List.filled_by(16, index => some([Color.red, Color.blue][index % 2]))
  expect trails_round(painted([only_pass(sketch_of(8, curls))]).card, 250.0, 3.0) == by_turns
}

test "sixteen rays that begin 90 cells out are dripped where they begin" {
  sketch = sketch_of(8, [ray(:red, 0.0, from: 90.0), ray(:blue, 22.5, from: 90.0)])
  drips = only_pass(sketch).drips
  expect drips.size == 16
  for index, drip in drips {
    expect drip.position().distance_to(sketch.rays[index].points[0]) < 0.01
  }

  expect_followed(sketch, 100, 100)
}

test "72 rays from the center each get a trail of their own color" {
  sketch = sketch_of(12, List.filled_by(6, index => ray(Color.all[index], 5.0 * F64(index))))
  plan = only_pass(sketch)
  card = painted([plan]).card
  expect plan.drips.size == 72
  expect trails_round(card, 250.0, -2.5) == List.filled_by(72, index => some(Color.all[index % 6]))
  expect card.poured == plan.drips.sum(drip => Int(drip.units))
  expect card.wet_units() + card.film.dry_total + card.flung == card.poured
}

test "a ray that's drawn over another is left out, or begins where the other ends" {
  hidden = sketch_of(8, [ray(:blue, 0.0), ray(:red, 0.0)])
  expect only_pass(hidden).drips.map(drip => drip.color) == List.filled(8, Color.blue)

  longer = sketch_of(1, [ray(:red, 0.0, from: 100.0), ray(:blue, 0.0, from: 90.0, to: 250.0)])
  layers = [painted([only_pass(longer)]).card.film]
  expect percent_in_color(ray(:blue, 0.0, to: 250.0), layers) == 100
  expect percent_in_color(ray(:red, 0.0, from: 260.0), layers) == 100
}

test "rays to near the rim all get drips at 2 degrees apart, but not at 1" {
  for (gap, has_room) in [(2.0, true), (1.0, false)] {
    sketch = sketch_of(1, List.filled_by(40, index => ray(:red, gap * F64(index))))
    expect (only_pass(sketch).drips.size == 40) == has_room
  }
}

test "short rays in the middle keep their colors, by themselves or beside long ones" {
  for end in [60.0, 370.0] {
    sketch = sketch_of(12, [ray(:red, 0.0, to: end), ray(:blue, 15.0, to: 60.0)])
    expect only_pass(sketch).drips.size == 24
      and percent_mixed(painted([only_pass(sketch)]).card) == 0
  }
}

type RayCount = Int where 1 <= it <= 36
type Degrees = Int where 0 <= it < 360

// Half the rays begin at the center, half the gaps are as narrow as `least_gap`, and half the rays
// are as long or as short as they may be. They're drawn in any order, and some from the rim inward.
fn fan(count: RayCount, first: Degrees, least_gap: F64, most_gap: F64, seed: u32) -> Sketch {
  var rng = random.new(seed), strokes = List<Stroke>(), degrees = F64(first) + rng.float()
  for _ in 0..count {
    color = Color.all[rng.below(Color.all.size)]
    inner = if rng.chance(0.5) { 0.0 } else { 200.0 * rng.float().powi(2) }
    outer = 250.0 + 145.0 * (2.0 * rng.float() - 0.5).clamp(0.0, 1.0)
    (from, to) = if rng.chance(0.25) { (outer, inner) } else { (inner, outer) }
    strokes.push(ray(color, degrees, from, to))
    degrees += least_gap
      + (if rng.chance(0.5) { 0.0 } else { (most_gap - least_gap) * rng.float() })
  }

  rng.shuffle(edit strokes)
  sketch_of(1, strokes)
}

test "any straight rays that are 10 degrees apart come out on their lines and in their colors" (
  count: RayCount,
  first: Degrees,
  seed: u32,
) {
  set_time_limit(120s)
  sketch = fan(count, first, 10.0, 360.0 / F64(count), seed)
  expect_followed(sketch, 80, if count <= 16 { 90 } else { 80 })
}

type FewRays = Int where 1 <= it <= 16

test "up to 16 straight rays score 90%, if they're 20 degrees apart" (
  count: FewRays,
  first: Degrees,
  seed: u32,
) {
  set_time_limit(120s)
  expect_followed(fan(count, first, 20.0, 360.0 / F64(count), seed), 90, 90)
}

fn percent_mixed(card: Card) -> Int {
  layers = [card.film]
  var covered = 0, mixed = 0
  for cell in 0..cell_count {
    if card.film.wet[cell] < 5 { continue }
    covered += 1
    if color_in(layers, cell) is none { mixed += 1 }
  }

  mixed * 100 / covered
}

type Curl = Int where -120 <= it <= 120
type Copies = Int where 1 <= it <= 12

test "any curls from the center keep their own colors" (
  copies: Copies,
  first: Degrees,
  curl: Curl,
) {
  set_time_limit(120s)
  colors = [Color.red, Color.yellow, Color.blue]
  sketch = sketch_of(copies, List.filled_by(3, index => {
    ray(colors[index], F64(first + 10 * index), to: 350.0, curl: F64(curl))
  }))

  card = painted([only_pass(sketch)]).card
  expect percent_mixed(card) == 0
  layers = [card.film]

  // A curl may be 10 cells from its track, and on a fast card a drop may drift as far again.
  for sketched in sketch.rays {
    expect percent_in_color(sketched, layers, within: 20.0) >= 90
  }
}

fn expect_as_previewed(sketch: Sketch) {
  pass = only_pass(sketch)
  (drips, layers) = (pass.drips, [painted([pass]).card.film])
  for drip in drips { expect percent_in_color(previewed(drip), layers) >= 90 }

  // Whether its own or one that crowded it out, a drop passes within 25 cells of each ray's tip.
  paths = drips.flat_map(drip => previewed(drip).points + drip.path())
  for sketched in sketch.rays {
    tip = tip_of(sketched)
    expect paths.any(point => point.distance_to(tip) < 25.0)
  }
}

test "however crowded the rays are, each drip paints the line that the preview shows" (
  count: RayCount,
  first: Degrees,
  seed: u32,
) {
  set_time_limit(120s)
  expect_as_previewed(fan(count, first, 0.0, 8.0, seed))
}

test "a long run that drifts from its track doesn't pick up its neighbor's drip" {
  expect_as_previewed(fan(30, 2, 0.0, 8.0, 64))
}

import ../physics/color { rgb_of }

pub fn line(from: Point, to: Point, color: Color = :red) -> Stroke {
  var stroke = Stroke { color, points: [from] }
  stroke.extend_to(to)
  stroke
}

test "a stroke has evenly spaced points, however the hand moves" {
  var stroke = line(Point { x: 100.0 }, Point { x: 102.0 })
  stroke.extend_to(Point { x: 117.0 })
  expect stroke.points.map(point => point.x.round()) == [100.0, 105.0, 110.0, 115.0]
}

test "a line right across the card is two rays, which end at the rim" {
  var sketch = Sketch()
  sketch.add(line(Point { x: -450.0 }, Point { x: 450.0 }), 1)
  ends = sketch.rays.map(ray => (ray.points[0].x.round(), ray.points.last()?.x.round() else 0.0))
  expect ends == [(-390.0, -25.0), (25.0, 390.0)]
}

test "copies are spaced evenly round the card" {
  var sketch = Sketch()
  sketch.add(line(Point { x: 100.0 }, Point { x: 200.0 }), 4)
  starts = sketch.rays.map(ray => (ray.points[0].x.round(), ray.points[0].y.round()))
  expect starts == [(100.0, 0.0), (0.0, 100.0), (-100.0, 0.0), (0.0, -100.0)]
}

test "a click, or a stroke beside the card, is refused" {
  var sketch = Sketch()
  expect sketch.add(line(Point { x: 100.0 }, Point { x: 101.0 }), 6) fails Refusal.too_short
  expect sketch.add(line(Point { x: 400.0 }, Point { x: 450.0 }), 6) fails Refusal.too_short
}

test "a full sketch refuses more" {
  var sketch = Sketch()
  fifty_points = line(Point { x: 100.0 }, Point { x: 346.0 })
  sketch.add(fifty_points, 180)
  expect sketch.add(fifty_points, 1) fails Refusal.full
}

test "only the part of a sketch that's near wet paint counts as painted" {
  var sketch = Sketch(), card = Card()
  sketch.add(line(Point { x: 100.0 }, Point { x: 121.0 }), 4)
  expect sketch.percent_painted(card) == 0
  card.pour(Point { x: 110.0 }, 20.0, 200.0, 200_000, Color.red.tint)
  expect sketch.percent_painted(card) == 25
  card.blow_dry()
  expect sketch.percent_painted(card) == 0
}

test "only the part of a stroke that's within 24 cells of the center is left out" {
  for (from, first_kept) in [(23.9, 28.9), (24.0, 24.0)] {
    var sketch = Sketch()
    sketch.add(line(Point { x: from }, Point { x: 100.0 }), 1)
    expect sketch.rays[0].points[0].x.is_near(first_kept, 0.01)
  }
}

test "paint counts toward the score within 8 cells, which is a hundredth of the card's width" {
  var sketch = Sketch()
  sketch.add(line(Point { x: 100.5 }, Point { x: 116.0 }), 1)
  for (y, percent) in [(7.5, 100), (8.5, 0)] {
    var card = Card()
    for point in sketch.rays[0].points {
      card.pour(Point { x: point.x, y }, 0.5, 200.0, 100, Color.red.tint)
    }

    expect sketch.percent_painted(card) == percent
  }
}

// A red stroke of three points, in the middles of their cells.
fn dash() -> Sketch {
  var sketch = Sketch()
  points = [100.5, 105.5, 110.5].map(x => Point { x, y: 0.5 })
  sketch.add(Stroke { color: :red, points }, 1) catch _ { panic("the stroke was refused") }
  sketch
}

// Pours into one cell, which is `aside` cells from the dash's first point.
fn speck(edit card: Card, aside: F64, units: u32, color: Color) {
  card.pour(Point { x: 100.5, y: 0.5 + aside }, 0.5, 200.0, units, color.tint)
}

test "paint is astray past 16 cells, whatever its color, and the share rounds down" {
  var card = Card()
  expect dash().percent_astray(card) == 0
  speck(edit card, 16.0, 5, :blue)
  expect dash().percent_astray(card) == 0
  for aside in [17.0, -17.0] { speck(edit card, aside, 5, :red) }
  expect dash().percent_astray(card) == 66
}

test "both figures ignore a cell with fewer than 5 units" {
  for (units, painted, astray) in [(4, 0, 0), (5, 33, 50)] {
    var card = Card()
    for aside in [8.0, 30.0] { speck(edit card, aside, u32(units), :red) }
    expect dash().percent_painted(card) == painted and dash().percent_astray(card) == astray
  }
}

test "dry paint plays no part, even where it shows through" {
  for (dry, wet, percent) in [(Color.red, Color.white, 0), (:black, :red, 66)] {
    var card = Card()
    for aside in [0.0, 30.0] { speck(edit card, aside, 100, dry) }
    card.blow_dry()
    speck(edit card, 0.0, 5, wet)
    expect dash().percent_painted(card) == percent and dash().percent_astray(card) == 0
  }
}

// README.md's rule for a cell's color, worked out apart from the code's.
fn plain_color_in(card: Card, cell: Int) -> Color? {
  seen = rgb_of(card.film.wet_tint[cell])
  Color.all.min_by(color => {
    pure = rgb_of(color.tint)
    [(seen.red, pure.red), (seen.green, pure.green), (seen.blue, pure.blue)].sum(
      ((a, b)) => (Int(a) - b).pow(2)
    )
  })
}

fn plain_wet_cells(card: Card) -> List<Int> {
  var wet = List<Int>()
  for cell, units in card.film.wet {
    if units >= 5 { wet.push(cell) }
  }

  wet
}

// README.md's rule for the score, which measures from every wet cell to every point.
fn plain_percent_followed(sketch: Sketch, card: Card) -> Int {
  wet = plain_wet_cells(card)
  var points = 0, followed = 0
  for ray in sketch.rays {
    for point in ray.points {
      near = wet.filter(cell => middle_of(cell).distance_to(point) <= 8.0)
      if near.any(cell => plain_color_in(card, cell) == ray.color) { followed += 1 }
      points += 1
    }
  }

  if points == 0 { 0 } else { followed * 100 / points }
}

fn plain_percent_astray(sketch: Sketch, card: Card) -> Int {
  wet = plain_wet_cells(card)
  points = sketch.rays.flat_map(ray => ray.points)
  astray = wet.count(cell => points.all(point => middle_of(cell).distance_to(point) > 16.0))
  if wet.is_empty() { 0 } else { astray * 100 / wet.size }
}

type Offset = Int where -30 <= it <= 30
type Shade = Int where 0 <= it < 4
type Units = u32 where it <= 20_000
type Mark = stroke(Offset, Offset, Shade) | puddle(Offset, Offset, Shade, Units) | blow_dry

// Puddles run together, so the colors between these come up too. Some marks go over the rim.
const shades: List<Color> = [:red, :yellow, :blue, :green]

test "the score of any strokes and puddles is the one that README.md gives" (marks: List<Mark>) {
  set_time_limit(120s)
  var sketch = Sketch(), card = Card()
  for mark in marks {
    match mark {
      :stroke(x, y, shade) => {
        from = Point { x: 360.5 + F64(x), y: 0.5 + F64(y) }
        _ = sketch.add(line(from, Point { x: 330.0 }, color: shades[shade]), 1) catch _ {}
      }
      :puddle(x, y, shade, units) => {
        card.pour(Point { x: 360.0 + F64(x), y: F64(y) }, 12.0, 50.0, units, shades[shade].tint)
      }
      :blow_dry => card.blow_dry()
    }
  }

  expect sketch.percent_painted(card) == plain_percent_followed(sketch, card)
  expect sketch.percent_astray(card) == plain_percent_astray(sketch, card)
}

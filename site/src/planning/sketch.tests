import ../physics/card { Card }
import ../physics/color { rgb_of }
import ./helpers { line, sketch_of }

test "a stroke has evenly spaced points, however the hand moves" {
  var stroke = line([Point { x: 100.0 }, Point { x: 102.0 }])
  stroke.extend_to(Point { x: 117.0 })
  expect stroke.points.map(point => point.x.round()) == [100.0, 105.0, 110.0, 115.0]
}

test "a line right across the card is two rays, which end at the rim" {
  var sketch = Sketch()
  sketch.add(line([Point { x: -450.0 }, Point { x: 450.0 }]), 1)
  ends = sketch.rays.map(ray => (ray.points[0].x.round(), ray.points.last()?.x.round() else 0.0))
  expect ends == [(-390.0, -25.0), (25.0, 390.0)]
}

test "copies are spaced evenly round the card" {
  var sketch = Sketch()
  sketch.add(line([Point { x: 100.0 }, Point { x: 200.0 }]), 4)
  starts = sketch.rays.map(ray => (ray.points[0].x.round(), ray.points[0].y.round()))
  expect starts == [(100.0, 0.0), (0.0, 100.0), (-100.0, 0.0), (0.0, -100.0)]
}

test "a click, or a stroke beside the card, is refused" {
  var sketch = Sketch()
  expect sketch.add(line([Point { x: 100.0 }, Point { x: 101.0 }]), 6) fails Refusal.too_short
  expect sketch.add(line([Point { x: 400.0 }, Point { x: 450.0 }]), 6) fails Refusal.too_short
}

test "a full sketch refuses more" {
  var sketch = Sketch()
  fifty_points = line([Point { x: 100.0 }, Point { x: 346.0 }])
  sketch.add(fifty_points, 180)
  expect sketch.add(fifty_points, 1) fails Refusal.full
}

test "only the part of a sketch that's near wet paint counts as painted" {
  var sketch = Sketch(), card = Card()
  sketch.add(line([Point { x: 100.0 }, Point { x: 121.0 }]), 4)
  expect sketch.percent_painted([card.film]) == 0
  card.pour(Point { x: 110.0 }, 20.0, 200.0, 200_000, Color.red.tint)
  expect sketch.percent_painted([card.film]) == 25
  card.blow_dry()
  expect sketch.percent_painted([card.film]) == 0
}

test "only the part of a stroke that's within 24 cells of the center is left out" {
  for (from, first_kept) in [(23.9, 28.9), (24.0, 24.0)] {
    var sketch = Sketch()
    sketch.add(line([Point { x: from }, Point { x: 100.0 }]), 1)
    expect sketch.rays[0].points[0].x.is_near(first_kept, 0.01)
  }
}

test "paint counts toward the score within 8 cells, which is a hundredth of the card's width" {
  var sketch = Sketch()
  sketch.add(line([Point { x: 100.5 }, Point { x: 116.0 }]), 1)
  for (y, percent) in [(7.5, 100), (8.5, 0)] {
    var card = Card()
    for point in sketch.rays[0].points {
      card.pour(Point { x: point.x, y }, 0.5, 200.0, 100, Color.red.tint)
    }

    expect sketch.percent_painted([card.film]) == percent
  }
}

// A red stroke of three points, in the middles of their cells.
fn dash() -> Sketch {
  points = [100.5, 105.5, 110.5].map(x => Point { x, y: 0.5 })
  sketch_of(1, [Stroke { color: :red, points }])
}

// Pours into one cell, which is `aside` cells from the dash's first point.
fn speck(edit card: Card, aside: F64, units: u32, color: Color) {
  card.pour(Point { x: 100.5, y: 0.5 + aside }, 0.5, 200.0, units, color.tint)
}

test "paint is astray past 16 cells, whatever its color, and the share rounds down" {
  var card = Card()
  expect dash().percent_astray([card.film]) == 0
  speck(edit card, 16.0, 5, :blue)
  expect dash().percent_astray([card.film]) == 0
  for aside in [17.0, -17.0] { speck(edit card, aside, 5, :red) }
  expect dash().percent_astray([card.film]) == 66
}

test "both figures of the score ignore a cell with fewer than 5 units" {
  for (units, painted, astray) in [(4, 0, 0), (5, 33, 50)] {
    var card = Card()
    for aside in [8.0, 30.0] { speck(edit card, aside, u32(units), :red) }
    expect dash().percent_painted([card.film]) == painted
      and dash().percent_astray([card.film]) == astray
  }
}

test "dry paint plays no part in the score, even where it shows through" {
  for (dry, wet, percent) in [(Color.red, Color.white, 0), (:black, :red, 66)] {
    var card = Card()
    for aside in [0.0, 30.0] { speck(edit card, aside, 100, dry) }
    card.blow_dry()
    speck(edit card, 0.0, 5, wet)
    expect dash().percent_painted([card.film]) == percent
      and dash().percent_astray([card.film]) == 0
  }
}

// Each speck is a pass of its own, in the same cell.
fn layers_of(specks: [(u32, Color)], aside: F64) -> List<Film> {
  var card = Card(), layers = List<Film>()
  for (units, color) in specks {
    card.blow_dry()
    speck(edit card, aside, units, color)
    layers.push(card.film)
  }

  layers
}

test "a cell is the paint of the last pass that left 5 units there, though that has dried" {
  expect dash().percent_painted(layers_of([(100, :red), (5, :blue)], 8.0)) == 0
  expect dash().percent_painted(layers_of([(5, :red), (4, :blue), (4, :blue)], 8.0)) == 33
  expect dash().percent_painted(layers_of([(100, :blue), (5, :red)], 8.0)) == 33
  expect dash().percent_painted(layers_of([(4, :red), (4, :red)], 8.0)) == 0
}

test "a cell is astray whichever pass painted it, but thin coats don't add up" {
  expect dash().percent_astray(layers_of([(5, :red), (0, :blue)], 17.0)) == 100
  expect dash().percent_astray(layers_of([(4, :red), (4, :red)], 17.0)) == 0
}

// README.md's rule for a cell's color, worked out apart from the code's.
fn plain_color_in(film: Film, cell: Int) -> Color? {
  seen = rgb_of(film.wet_tint[cell])
  Color.all.min_by(color => {
    pure = rgb_of(color.tint)
    [(seen.red, pure.red), (seen.green, pure.green), (seen.blue, pure.blue)].sum(
      ((a, b)) => (Int(a) - b).pow(2)
    )
  })
}

// The color of each cell that counts.
type Coat = Map<Int, Color?>

fn end_pass(edit coat: Coat, film: Film) {
  for cell, units in film.wet {
    if units >= 5 { coat[cell] = plain_color_in(film, cell) }
  }
}

// README.md's rule for the score, which measures from every cell that counts to every point.
fn plain_percent_followed(sketch: Sketch, coat: Coat) -> Int {
  var points = 0, followed = 0
  for ray in sketch.rays {
    for point in ray.points {
      if coat.any(
        (cell, color) => color == ray.color and middle_of(cell).distance_to(point) <= 8.0
      ) {
        followed += 1
      }

      points += 1
    }
  }

  if points == 0 { 0 } else { followed * 100 / points }
}

fn plain_percent_astray(sketch: Sketch, coat: Coat) -> Int {
  points = sketch.rays.flat_map(ray => ray.points)
  astray = coat.count((cell, _) => points.all(point => middle_of(cell).distance_to(point) > 16.0))
  if coat.size == 0 { 0 } else { astray * 100 / coat.size }
}

type Offset = Int where -30 <= it <= 30
type Shade = Int where 0 <= it < 4
type Units = u32 where it <= 20_000

type Mark =
  | stroke(Offset, Offset, Shade)
  | puddle(Offset, Offset, Shade, Units)
  | blow_dry
  | next_pass

// Puddles run together, so the colors between these come up too. Some marks go over the rim.
const shades: List<Color> = [:red, :yellow, :blue, :green]

test "the score of any strokes, puddles and passes is the one that README.md gives" (
  marks: List<Mark>,
) {
  set_time_limit(120s)
  var sketch = Sketch(), card = Card(), layers = List<Film>(), coat: Coat = Map()
  for mark in marks + [Mark.next_pass] {
    match mark {
      :stroke(x, y, shade) => {
        from = Point { x: 360.5 + F64(x), y: 0.5 + F64(y) }
        _ = sketch.add(line([from, Point { x: 330.0 }], shades[shade]), 1) catch _ {}
      }
      :puddle(x, y, shade, units) => {
        card.pour(Point { x: 360.0 + F64(x), y: F64(y) }, 12.0, 50.0, units, shades[shade].tint)
      }
      :blow_dry => card.blow_dry()
      :next_pass => {
        layers.push(card.film)
        end_pass(edit coat, card.film)
        card.blow_dry()
      }
    }
  }

  expect sketch.percent_painted(layers) == plain_percent_followed(sketch, coat)
  expect sketch.percent_astray(layers) == plain_percent_astray(sketch, coat)
}

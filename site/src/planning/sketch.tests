pub fn line(from: Point, to: Point, color: Color = :red) -> Stroke {
  var stroke = Stroke { color, points: [from] }
  stroke.extend_to(to)
  stroke
}

test "a stroke has evenly spaced points, however the hand moves" {
  var stroke = line(Point { x: 100.0 }, Point { x: 102.0 })
  stroke.extend_to(Point { x: 117.0 })
  expect stroke.points.map(point => point.x.round()) == [100.0, 105.0, 110.0, 115.0]
}

test "a line right across the card is two rays, which end at the rim" {
  var sketch = Sketch()
  sketch.add(line(Point { x: -450.0 }, Point { x: 450.0 }), 1)
  ends = sketch.rays.map(ray => (ray.points[0].x.round(), ray.points.last()?.x.round() else 0.0))
  expect ends == [(-390.0, -25.0), (25.0, 390.0)]
}

test "copies are spaced evenly round the card" {
  var sketch = Sketch()
  sketch.add(line(Point { x: 100.0 }, Point { x: 200.0 }), 4)
  starts = sketch.rays.map(ray => (ray.points[0].x.round(), ray.points[0].y.round()))
  expect starts == [(100.0, 0.0), (0.0, 100.0), (-100.0, 0.0), (0.0, -100.0)]
}

test "a click, or a stroke beside the card, is refused" {
  var sketch = Sketch()
  expect sketch.add(line(Point { x: 100.0 }, Point { x: 101.0 }), 6) fails Refusal.too_short
  expect sketch.add(line(Point { x: 400.0 }, Point { x: 450.0 }), 6) fails Refusal.too_short
}

test "a full sketch refuses more" {
  var sketch = Sketch()
  fifty_points = line(Point { x: 100.0 }, Point { x: 346.0 })
  sketch.add(fifty_points, 180)
  expect sketch.add(fifty_points, 1) fails Refusal.full
}

test "only the part of a sketch that's near wet paint counts as painted" {
  var sketch = Sketch(), card = Card()
  sketch.add(line(Point { x: 100.0 }, Point { x: 121.0 }), 4)
  expect sketch.percent_painted(card) == 0
  card.pour(Point { x: 110.0 }, 20.0, 200.0, 200_000, Color.red.tint)
  expect sketch.percent_painted(card) == 25
  card.blow_dry()
  expect sketch.percent_painted(card) == 0
}

test "only the part of a stroke that's within 24 cells of the center is left out" {
  for (from, first_kept) in [(23.9, 28.9), (24.0, 24.0)] {
    var sketch = Sketch()
    sketch.add(line(Point { x: from }, Point { x: 100.0 }), 1)
    expect sketch.rays[0].points[0].x.is_near(first_kept, 0.01)
  }
}

test "paint counts toward the score within 8 cells, which is a hundredth of the card's width" {
  var sketch = Sketch()
  sketch.add(line(Point { x: 100.5 }, Point { x: 116.0 }), 1)
  for (y, percent) in [(7.5, 100), (8.5, 0)] {
    var card = Card()
    for point in sketch.rays[0].points {
      card.pour(Point { x: point.x, y }, 0.5, 200.0, 100, Color.red.tint)
    }

    expect sketch.percent_painted(card) == percent
  }
}

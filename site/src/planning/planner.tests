import ../physics/geometry { Point, card_radius, polar }
import ./helpers {
  gap_to_path, line, only_pass, painted_by_plain_ticks, sketch_of, swung_ray, tip_of,
}
import ./passes { plan_for }
import ./sketch { Sketch }

test "an empty sketch needs no drips" { expect plan_for(Sketch(), 3).is_empty() }

test "a straight ray gets one drip at its inner end, whichever way it was drawn" {
  (inner, outer) = (Point { x: -80.0 }, Point { x: -280.0 })
  for stroke in [line([inner, outer], :green), line([outer, inner], :green)] {
    plan = only_pass(sketch_of(1, [stroke]))
    [drip] = plan.drips else panic("there should be one drip")
    expect plan.spin == 100 and drip.color == :green
    expect drip.position().distance_to(inner) < 1.0 and drip.end.is_near(280.0, 1.0)
    expect drip.path().first() == drip.position()
      and drip.path().any(point => point.distance_to(outer) < 1.0)
  }
}

test "a curl to one side chooses a fast spin to the other" {
  expect only_pass(sketch_of(1, [swung_ray(0.7)])).spin <= -160
  expect only_pass(sketch_of(1, [swung_ray(-0.7)])).spin >= 160
  expect 110 < only_pass(sketch_of(1, [swung_ray(-0.2)])).spin < 160
}

test "carrying out a plan paints the rays, and nothing far from them" {
  for stroke in [line([polar(50.0, 1.0), polar(360.0, 1.0)]), swung_ray(0.7), swung_ray(-0.3)] {
    sketch = sketch_of(8, [stroke])
    card = painted_by_plain_ticks(only_pass(sketch))
    expect sketch.percent_painted([card.film]) >= 95 and card.flung == 0
    for step in 0..3000 {
      point = polar(F64(step) * 0.13, F64(step))
      if card.film.wet[point.cell()] == 0 { continue }
      expect sketch.rays.any(ray => ray.points.any(near => near.distance_to(point) < 22.0))
    }
  }
}

test "a line that no drop could follow is made from many short runs" {
  sketch = sketch_of(1, [line([Point { x: -250.0, y: 200.0 }, Point { x: 250.0, y: 200.0 }])])
  plan = only_pass(sketch)
  expect plan.drips.size >= 10 and sketch.percent_painted([painted_by_plain_ticks(plan).film]) >= 70
}

test "lines that are made from short runs are still painted where they cross" {
  chord = line([Point { x: -250.0, y: 200.0 }, Point { x: 250.0, y: 200.0 }])
  alone = sketch_of(1, [chord])
  crossing = sketch_of(12, [chord])
  expect crossing.percent_painted([painted_by_plain_ticks(only_pass(crossing)).film])
    >= alone.percent_painted([painted_by_plain_ticks(only_pass(alone)).film])
}

test "a long ray from the center is dripped about as far in as the limit of 6.5 times allows" {
  for end in [200.0, 260.0, 325.0, 390.0] {
    [drip] =
      only_pass(sketch_of(1, [line([Point {}, Point { x: end }])])).drips else panic("one drip")

    // A drip moves out 2 cells at a time. Near the center it's larger, and runs a little too far.
    expect end - 1.0 < drip.end < end + 5.0
    expect drip.end / 6.5 <= drip.start < drip.end / 6.5 + 2.0
  }
}

fn expect_planned(sketch: Sketch) {
  plan = only_pass(sketch)
  for ray in sketch.rays {
    // Whether it's the ray's own drop or one that crowded it out, a drop passes each ray's tip.
    expect plan.drips.any(drip => gap_to_path(tip_of(ray), drip) < 25.0)

    // So does one at each point that's far enough out to aim from. A point may be 10 cells from
    // its track, and that may be crowded by a drip that's 21 away.
    for point in ray.points.filter(point => point.length() >= 62.0) {
      expect plan.drips.any(drip => gap_to_path(point, drip) < 31.0)
    }
  }

  for drip in plan.drips {
    expect drip.position().is_on_card() and drip.drop().can_run(plan.spin)
    expect drip.start < drip.end <= card_radius
  }
}

type Coordinate = Int where -480 <= it <= 480

test "any scribble gets drips all along it, which lie on the card and run outward" (
  corners: [(Coordinate, Coordinate)],
) {
  set_time_limit(120s)
  stroke = line([Point {}] + corners.map(((x, y)) => Point { x: F64(x), y: F64(y) }))
  var sketch = Sketch()
  sketch.add(stroke, 1) catch _ { return }
  expect_planned(sketch)
}

type Offset = Int where -40 <= it <= 40

test "small strokes that are heaped in one place get drips all along them" (
  distance: Coordinate,
  strokes: [(Offset, Offset, Offset, Offset)],
) {
  set_time_limit(120s)
  var sketch = Sketch()
  for (x, y, end_x, end_y) in strokes {
    from = Point { x: F64(distance + x), y: F64(y) }
    _ = sketch.add(line([from, Point { x: F64(distance + end_x), y: F64(end_y) }]), 1) catch _ {}
  }

  expect_planned(sketch)
}

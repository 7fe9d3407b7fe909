import ./color { Color, rgb_of }

// Runs a drop until it stops, or for 1,000 ticks.
fn run_out(edit drop: Drop, edit film: Film, spin: Spin) {
  for _ in 0..1000 {
    if not drop.run(edit film, spin) { return }
  }
}

fn drop_at(x: F64, units: u32, color: Color = :yellow) -> Drop {
  Drop(Point { x, y: 0.0 }, units, color.tint)
}

test "a drop needs thickness, distance and spin together" {
  // 8,500 units make a drop 3 cells in radius and 300 thick.
  expect drop_at(100.0, 8500).thickness() == 300
  expect drop_at(100.0, 8500).can_run(64)
  expect not drop_at(100.0, 8500).can_run(63)
  expect not drop_at(95.0, 8500).can_run(64)
  expect not drop_at(100.0, 7500).can_run(64)
}

test "a drop runs straight outward at a middling spin, and leaves a trail until it's too thin" {
  var film = Film(), drop = drop_at(100.0, 15_000)
  run_out(edit drop, edit film, 100)

  // The trail is 28 thick and 3.5 cells wide on average, so it's about 150 long.
  expect 240.0 < drop.position.x < 260.0 and drop.position.y.abs() < 5.0
  expect 0 < drop.units < 1000
  expect film.tint_at(Point { x: 150.0, y: 0.0 }.cell()) == Color.yellow.tint
  expect film.wet[Point { x: 80.0, y: 0.0 }.cell()] == 0
}

test "on a fast card a drop falls behind the turn" {
  for spin in [180, -180] {
    var film = Film(), drop = drop_at(100.0, 15_000)
    run_out(edit drop, edit film, spin)
    expect drop.position.y * F64(spin).sign() < -50.0
  }
}

fn film_with_blue_puddle() -> Film {
  var film = Film()
  center = Point { x: 140.0, y: 0.0 }
  film.spread(center, disc(center, 15.0, 4.0), 100.0, 50_000, Color.blue.tint)
  film
}

test "a yellow drop that crosses wet blue comes out green" {
  var film = film_with_blue_puddle(), drop = drop_at(100.0, 15_000)
  run_out(edit drop, edit film, 100)
  trail = rgb_of(film.tint_at(Point { x: 180.0, y: 0.0 }.cell()))
  expect trail.green > trail.red + 40 and trail.green > trail.blue + 20
}

test "a yellow drop that crosses dry blue stays yellow" {
  var film = film_with_blue_puddle(), drop = drop_at(100.0, 15_000)
  film.set_all()
  run_out(edit drop, edit film, 100)
  expect drop.tint == Color.yellow.tint
}

test "the halves of a drop that splits go separate ways" {
  var film = Film(), drop = drop_at(100.0, 60_001)
  var half = drop.split()
  expect (drop.units, half.units) == (30_001, 30_000)
  run_out(edit drop, edit film, 100)
  run_out(edit half, edit film, 100)
  expect drop.position.y < -10.0 and half.position.y > 10.0
}

test "a drop that has settled can break away again, from where it lay" {
  var film = Film()
  drop_at(100.5, 30_000).settle(edit film)
  cell = Point { x: 103.0, y: 2.0 }.cell()
  expect break_away(edit film, cell, 40) is none
  drop = break_away(edit film, cell, 150) else panic("it should run")
  expect drop.position.distance_to(Point { x: 100.5, y: 0.0 }) < 1.0 and drop.units > 25_000
}

test "a speck that overcomes its grip stays put, if the drop that it would make couldn't run" {
  var film = Film()
  cell = Point { x: 100.5 }.cell()
  film.add(cell, 200, Color.red.tint, 1.0)
  expect overcomes_grip(200, 100, 100) and break_away(edit film, cell, 100) is none
  expect break_away(edit film, cell, 180) is not none
}

test "rays only curl above 100 rpm" (spin: Spin) {
  expect (bend_at(spin) != 0.0) == (spin.abs() > 100)
}

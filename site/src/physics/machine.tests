import ./color { Color }
import ./footprint { disc }
import ./geometry { Point, polar }

fn red_bottle_at(x: F64) -> Bottle {
  Bottle { position: Point { x, y: 0.0 }, color: :red, nozzle: :medium }
}

fn is_red(machine: Machine, at: Point) -> Bool {
  machine.card.film.tint_at(at.cell()) == Color.red.tint
}

test "a still hand over a turning card draws a ring" {
  var machine = Machine { spin: 40 }
  for _ in 0..90 { _ = machine.tick(40, red_bottle_at(200.0)) }
  expect machine.card.poured == 90 * 15_000 and machine.card.flung == 0
  for step in 0..100 {
    angle = tau * F64(step) / 100.0
    expect is_red(machine, polar(200.0, angle))
    expect not is_red(machine, polar(185.0, angle)) and not is_red(machine, polar(215.0, angle))
  }
}

test "a still hand over a stopped card makes a puddle that grows" {
  var machine = Machine {}
  for _ in 0..10 { _ = machine.tick(0, red_bottle_at(100.0)) }
  expect is_red(machine, Point { x: 110.0 }) and not is_red(machine, Point { x: 128.0 })
  for _ in 0..60 { _ = machine.tick(0, red_bottle_at(100.0)) }
  expect is_red(machine, Point { x: 128.0 })
}

test "a second puddle as big as the first leaves a rim of it showing" {
  var machine = Machine {}
  for color in [Color.red, Color.yellow] {
    for _ in 0..60 {
      _ = machine.tick(0, Bottle { position: Point {}, color, nozzle: :medium })
    }

    _ = machine.tick(0, none)
  }

  expect machine.card.film.tint_at(Point { x: 10.0 }.cell()) == Color.yellow.tint
  expect is_red(machine, Point { x: 25.0 })
}

test "lifting the bottle breaks the line" {
  var machine = Machine {}
  _ = machine.tick(0, red_bottle_at(100.0))
  _ = machine.tick(0, none)
  _ = machine.tick(0, red_bottle_at(200.0))
  expect is_red(machine, Point { x: 100.0 }) and is_red(machine, Point { x: 200.0 })
  expect not is_red(machine, Point { x: 150.0 })
}

test "the strobe changes what's seen, and not where the paint goes" {
  var plain = Machine { spin: 40 }, strobed = Machine { spin: 40, is_strobing: true }
  for _ in 0..30 {
    _ = plain.tick(40, red_bottle_at(200.0))
    _ = strobed.tick(40, red_bottle_at(200.0))
  }

  expect plain.angle.is_near(tau / 3.0, 0.001) and strobed.angle == 0.0
  expect plain.card.film.wet == strobed.card.film.wet
}

test "the motor takes a third of a second to reach top speed, and a second to stop" {
  var machine = Machine {}
  for _ in 0..20 { _ = machine.tick(-180, none) }
  expect machine.spin == -180
  for _ in 0..59 { _ = machine.tick(0, none) }
  expect machine.spin == -3
}

// The claims say nothing of one puddle while another runs, or that paint ever does run.
test "a puddle that holds isn't disturbed while another runs off the card" {
  var machine = Machine {}
  for x in [15.0, 330.0] {
    machine.card.pour(Point { x }, 10.0, 200.0, 50_000, Color.red.tint)
  }

  before = copy machine.card.film
  for _ in 0..300 { _ = machine.tick(100, none) }
  expect machine.card.flung > 25_000
  for spot in disc(Point {}, 300.0, 1.0) {
    expect machine.card.film.wet[spot.cell] == before.wet[spot.cell]
  }
}

test "a puddle starts to run at the very speed where its paint overcomes its grip" {
  var poured = Machine {}
  poured.card.pour(Point { y: -200.0 }, 25.0, 300.0, 450_000, Color.red.tint)
  pulls = disc(Point { y: -200.0 }, 30.0, 1.0).map(spot => {
    (x, y) = (F64(spot.cell % 800) - 399.5, F64(spot.cell / 800) - 399.5)
    (F64(poured.card.film.wet[spot.cell]) - 28.0) * (x * x + y * y).sqrt().floor()
  })

  fastest_held =
    (110_000_000.0 / (pulls.max_by(pull => pull) else 0.0)).sqrt().to_int_clamped(0, 179)
  for (spin, runs) in [(fastest_held, false), (fastest_held + 1, true)] {
    var machine = copy poured
    for _ in 0..150 { _ = machine.tick(spin, none) }
    expect (machine.card.film.wet != poured.card.film.wet) == runs
  }
}

test "the machine dries paint in about half a minute, counted from when it was last added to" {
  var machine = Machine {}
  for _ in 0..2 {
    machine.card.pour(Point { x: 100.0 }, 10.0, 200.0, 50_000, Color.red.tint)
    for _ in 0..30 * ticks_a_second { _ = machine.tick(0, none) }
    expect machine.card.film.dry[Point { x: 100.0 }.cell()] == 0
  }

  for _ in 0..3 * ticks_a_second { _ = machine.tick(0, none) }
  expect machine.card.film.dry_total == 100_000
}

test "paint lands under the bottle when the strobe is switched off in the middle of a pour" {
  var machine = Machine { spin: 40, is_strobing: true }
  for _ in 0..30 { _ = machine.tick(40, red_bottle_at(200.0)) }
  machine.is_strobing = false
  for _ in 0..30 { _ = machine.tick(0, red_bottle_at(200.0)) }
  for _ in 0..10 { _ = machine.tick(0, red_bottle_at(100.0)) }
  expect is_red(machine, Point { x: 100.0 }.turned(-machine.angle))
}

data Spell { spin: Spin, is_strobing: Bool, is_squeezed: Bool }

test "with the strobe off, the stream is seen to land under the bottle, whatever came before" (
  spells: [Spell],
) {
  var machine = Machine {}
  bottle = red_bottle_at(200.0)
  for spell in spells {
    machine.is_strobing = spell.is_strobing
    for _ in 0..3 {
      _ = machine.tick(spell.spin, if spell.is_squeezed { bottle } else { none })
    }

    if not spell.is_strobing and machine.stream_landing() is some(landing) {
      expect landing.turned(machine.angle).distance_to(bottle.position) < 0.001
    }
  }
}

test "however the strobe is switched, a line of paint stays as it would have been" (
  strobes: [Bool],
) {
  var plain = Machine { spin: 40 }, switched = Machine { spin: 40 }
  for is_strobing in strobes {
    switched.is_strobing = is_strobing
    _ = plain.tick(40, red_bottle_at(200.0))
    _ = switched.tick(40, red_bottle_at(200.0))
  }

  expect plain.card.film.wet == switched.card.film.wet
}

import math { tau }
import random
import ./color { Color }
import ./geometry { middle_of, polar }
import ./grip { Spin }
import ./helpers { coated_card, distance_to_line }
import ./machine { Machine, turn_at }

fn coated_machine(spin: Spin, is_strobing: Bool) -> Machine {
  Machine { card: coated_card(), spin, is_strobing, angle: 1.0 }
}

fn hold(edit machine: Machine, ticks: Int) {
  for _ in 0..ticks {
    _ = machine.tick(machine.spin, none)
    machine.wipe()
  }
}

// `distance` says how far a cell's middle is from the sponge's path.
fn expect_wiped(machine: Machine, distance: fn(Point) -> F64) {
  for cell, before in coated_card().film.wet {
    if before == 0 or machine.card.film.wet[cell] == 0 {
      expect before == 0 or distance(middle_of(cell)) <= 30.001
    } else {
      expect machine.card.film.wet[cell] == before and distance(middle_of(cell)) > 29.99
    }
  }
}

test "held still, the sponge wipes a ring 60 wide, at any speed and with the strobe on or off" {
  set_time_limit(120s)
  for (spin, distance) in [(40, 200.0), (180, 300.0), (-180, 410.0), (-90, 10.0)] {
    for is_strobing in [false, true] {
      var machine = coated_machine(spin, is_strobing)
      machine.press_sponge(polar(distance, 2.0))
      hold(edit machine, 3600 / spin.abs())
      expect_wiped(machine, point => (point.length() - distance).abs())
    }
  }
}

test "the sponge goes round every corner that the hand turned, with or without a tick" {
  set_time_limit(120s)
  corners = [(-300.0, 0.0), (300.0, 0.0), (900.0, 700.0), (0.0, 200.0), (-40.0, -333.0)].map(
    ((x, y)) => Point { x, y }
  )
  on_card = corners.map(corner => corner.turned(-1.0))
  for ticks in [0, 1] {
    var machine = coated_machine(0, false)
    machine.press_sponge(corners[0])
    for corner in corners[1..] { machine.move_sponge(corner) }
    hold(edit machine, ticks)
    machine.lift_sponge()
    expect_wiped(machine, point => {
      var nearest = 1000.0
      for leg in 1..on_card.size {
        nearest = min(nearest, distance_to_line(point, on_card[leg - 1], on_card[leg]))
      }

      nearest
    })
  }
}

// The hand and the card both move steadily through a tick. This follows them in 100 straight lines,
// which stray from the curve by less than 0.01.
fn expect_path_wiped(spin: Spin, is_strobing: Bool, start: Point, end: Point) {
  path = List.filled_by(101, step => {
    share = F64(step) / 100.0
    start.toward(end, share).turned(-1.0 - share * tau * F64(spin) / 3600.0)
  })

  var machine = coated_machine(spin, is_strobing)
  before = copy machine.card.film.wet
  machine.press_sponge(start)
  machine.move_sponge(end)
  hold(edit machine, 1)
  for cell in 0..before.size by 37 {
    if before[cell] == 0 { continue }
    var nearest = 1000.0
    for leg in 1..path.size {
      nearest = min(nearest, distance_to_line(middle_of(cell), path[leg - 1], path[leg]))
    }

    if nearest < 29.98 { expect machine.card.film.wet[cell] == 0 }
    if nearest > 30.02 { expect machine.card.film.wet[cell] == before[cell] }
  }
}

// A path takes a while to check, so 40 are drawn.
test "a moving hand over a turning card wipes its whole path, and nothing else" {
  set_time_limit(120s)
  var rng = random.new(1)
  for _ in 0..40 {
    start = polar(rng.float() * 480.0, rng.float() * tau)
    end = start + polar(rng.float().powi(2) * 900.0, rng.float() * tau)
    expect_path_wiped(rng.below(361) - 180, rng.below(2) == 0, start, end)
  }
}

test "drops that run in under the sponge are soaked up, and leave no smear there" {
  var machine = Machine {}
  machine.card.pour(Point { x: 150.0 }, 25.0, 300.0, 450_000, Color.red.tint)
  while machine.card.drops.size < 3 { _ = machine.tick(180, none) }

  // The hand goes round with the card, so as to stay on the drops' curled way out.
  spot = polar(215.0, -0.2)
  machine.press_sponge(spot.turned(machine.angle))
  var soaked = 0
  for _ in 0..120 {
    machine.move_sponge(spot.turned(machine.angle + turn_at(180)))
    _ = machine.tick(180, none)
    running = machine.card.drops.size
    machine.wipe()
    soaked += running - machine.card.drops.size
    expect machine.card.drops.all(drop => drop.position.distance_to(spot) > 29.999)
    expect spot.cells_within(29.999).all(cell => machine.card.film.wet[cell] == 0)
  }

  expect soaked >= 3
}

test "the sponge is seen under the hand when the strobe goes off in the middle of a wipe" {
  var machine = coated_machine(40, true)
  machine.press_sponge(Point { x: 200.0 })
  hold(edit machine, 30)
  expect machine.angle == 1.0
  machine.is_strobing = false
  hold(edit machine, 1)
  expect machine.angle.is_near(1.0 + tau * 31.0 / 90.0, 0.001)
  landing = machine.sponge_landing() else panic("the sponge should be down")
  expect landing.turned(machine.angle).distance_to(Point { x: 200.0 }) < 0.001
}

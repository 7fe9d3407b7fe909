// How long paint stays wet on a card that's left alone.
import random
import ./bottle { Bottle, Nozzle }
import ./color { Color }
import ./drop { Drop }
import ./geometry { Point }
import ./grip { Spin }
import ./machine { Machine }

fn poured_at(spin: Spin, nozzle: Nozzle, x: F64, ticks: Int) -> Machine {
  var machine = Machine { spin }
  bottle = Bottle { position: Point { x }, color: :red, nozzle }
  for _ in 0..ticks { _ = machine.tick(spin, bottle) }
  machine
}

fn leave_alone(edit machine: Machine, spin: Spin, seconds: Int) {
  for _ in 0..seconds * 60 { _ = machine.tick(spin, none) }
}

fn expect_dry_after_a_minute(edit machine: Machine, spin: Spin) {
  machine.leave_for_a_minute(spin)
  card = machine.card
  expect card.wet_units() == 0 and card.drops.is_empty()
  expect card.film.dry_total + card.flung == card.poured
}

test "six seconds of Thick at 40 rpm are dry a minute later" {
  set_time_limit(120s)
  var machine = poured_at(40, :thick, 100.0, 6 * 60)
  expect machine.card.poured == 12_960_000
  expect_dry_after_a_minute(edit machine, 40)
}

test "paint that keeps running at 40, 60 or 100 rpm is dry a minute later" {
  set_time_limit(240s)
  for (spin, nozzle, x) in [(40, Nozzle.medium, 100.0), (60, :thick, 60.0), (100, :thick, 0.0)] {
    var machine = poured_at(spin, nozzle, x, 4 * 60)
    expect_dry_after_a_minute(edit machine, spin)
  }
}

test "a puddle that's poured on the stopped card is dry a minute after Start" {
  set_time_limit(120s)
  var machine = poured_at(0, :thick, 100.0, 2 * 60)
  expect_dry_after_a_minute(edit machine, 40)
}

test "a dot is all wet after 25 seconds, and the rays that a whirl makes of it get their own time" {
  set_time_limit(120s)
  var machine = poured_at(0, :medium, 200.0, 12)
  leave_alone(edit machine, 0, 25)
  expect machine.card.wet_units() == 180_000
  leave_alone(edit machine, 140, 4)
  beyond_dot = Point { x: 300.0 }.cells_within(60.0)
  leave_alone(edit machine, 0, 27)
  expect beyond_dot.count(cell => machine.card.film.wet[cell] > 0) > 500
  expect beyond_dot.all(cell => machine.card.film.dry[cell] == 0)
  leave_alone(edit machine, 0, 33)
  expect machine.card.wet_units() == 0
}

test "a pour, a drip or another speed gives paint that has been running its half minute again" {
  set_time_limit(120s)
  var running = poured_at(40, :medium, 100.0, 4 * 60)
  leave_alone(edit running, 40, 55)
  expect running.card.wet_units() > 0
  for (touch, spin) in [("pour", 40), ("drip", 40), ("stop", 0)] {
    var machine = copy running
    place = Point { x: 10.0 }
    if touch == "pour" {
      machine.card.pour(place, 10.0, 200.0, 50_000, Color.red.tint)
    }

    if touch == "drip" { machine.card.drip(Drop(place, 20_000, Color.red.tint)) }
    leave_alone(edit machine, spin, 30)
    expect (touch, machine.card.wet_units() > 0) == (touch, true)
  }
}

// A minute of running paint takes a while, so 24 cards are drawn. Most are slow, since there thick
// paint creeps and isn't soon flung off.
test "whatever was poured, and at whatever speed it's left, a card is dry a minute later" {
  set_time_limit(240s)
  var rng = random.new(1)
  for _ in 0..24 {
    nozzle = Nozzle.all[rng.below(Nozzle.all.size)]
    var machine = poured_at(rng.below(121) - 60, nozzle, rng.float() * 250.0, rng.below(360))
    fastest = if rng.below(4) == 0 { 180 } else { 70 }
    expect_dry_after_a_minute(edit machine, rng.below(2 * fastest + 1) - fastest)
  }
}

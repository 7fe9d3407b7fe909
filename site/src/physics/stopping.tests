// Where the bottle and the sponge are seen to work, as the card starts, stops and reverses.
import math { tau }
import random
import ./bottle { Bottle }
import ./geometry { Point, middle_of, polar }
import ./grip { Spin }
import ./helpers { coated_card, distance_to_line }
import ./machine { Machine }

// Slowing from 60 by 3 a tick would pass through exactly 0 on the way to a reversal.
const spins: List<Spin> = [0, 0, 0, 5, 40, 60, -60, -180]

// In this tick, the hand went from one place to the other. Fine's puddles stay within 30 of it too.
fn expect_worked_under_hand(before: [u32], machine: Machine, from: Point, to: Point) {
  for cell, units in machine.card.film.wet {
    if units != before[cell] {
      expect distance_to_line(middle_of(cell).turned(machine.angle), from, to) < 30.01
    }
  }
}

// One press lasts through six spells, each with its own speed, strobe and place for the hand.
fn expect_press_seen_truly(has_sponge: Bool, seed: Size) {
  var rng = random.new(seed), machine = Machine { spin: 40, is_strobing: true }, hand = Point {}
  if has_sponge {
    machine.card = coated_card()
    machine.press_sponge(hand)
  }

  for _ in 0..6 {
    wanted = spins[rng.below(spins.size)]
    machine.is_strobing = rng.below(4) > 0
    place = polar(rng.float() * 380.0, rng.float() * tau)
    ticks = 1 + rng.below(40)
    move_tick = rng.below(ticks)
    for tick in 0..ticks {
      (from, angle, before) = (hand, machine.angle, copy machine.card.film.wet)
      if tick == move_tick { hand = place }
      if has_sponge {
        machine.move_sponge(hand)
        _ = machine.tick(wanted, none)
        machine.wipe()
      } else {
        _ = machine.tick(wanted, Bottle { position: hand, color: :red, nozzle: :fine })
      }

      if machine.spin == 0 {
        expect_worked_under_hand(before, machine, from, hand)
        expect (machine.card.film.wet[hand.turned(-machine.angle).cell()] == 0) == has_sponge
      }

      // The picture may only jump when the card comes to a stop, and not as it reverses.
      if machine.is_strobing and (machine.spin != 0 or wanted != 0) {
        expect machine.angle == angle
      }
    }
  }
}

test "at 0 rpm the bottle pours just where the hand is seen to go, whatever came before" {
  set_time_limit(240s)
  for seed in 0..30 { expect_press_seen_truly(false, seed) }
}

test "at 0 rpm the sponge wipes just where the hand is seen to go, whatever came before" {
  set_time_limit(240s)
  for seed in 0..30 { expect_press_seen_truly(true, seed) }
}

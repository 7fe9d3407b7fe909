// The machine with its card, and the mode that it's in. Either the hand or the autopilot works it.
import ./autopilot
import ./cards
import ./hand
import ./motor
import ./physics/card { Card }
import ./physics/drop { Drop }
import ./physics/geometry { Point }
import ./physics/machine { Machine }
import ./sketchpad { Pad }

pub table Mode | label: Str {
  pour         | "Pour paint"
  sketch       | "Sketch rays"
}

pub var mode = Mode.pour
pub var machine = Machine { is_strobing: Window.matches_media("(prefers-reduced-motion: reduce)") }

// This goes up whenever another card is put on the machine.
pub var card_number = 0

pub live is_blank = @machine.card.poured == 0
pub live is_bare = @machine.card.flung == @machine.card.poured
pub live is_wet = @machine.card.wet_units() > 0
pub live is_wiping = @machine.tool is :wiping(_, _)

// Returns the drops that flew off the card.
pub fn tick() -> List<Drop> {
  if autopilot.is_on { return autopilot.tick(edit @machine) }
  flown = @machine.tick(if @mode == :pour { motor.wanted_spin } else { 0 }, hand.tick())
  @machine.wipe()
  if not flown.is_empty() or not @machine.card.drops.is_empty() { cards.confirm_raise() }
  flown
}

pub fn choose_mode(chosen: Mode) {
  if chosen == @mode { return }
  if cards.is_sample { cards.start_new() }
  interrupt()
  @mode = chosen

  // This is no step, so Undo couldn't bring back paint that the motor threw.
  if chosen == :pour and @machine.card.would_run_at(motor.speed) { motor.stop() }
}

pub fn set_strobe(is_on: Bool) { @machine.is_strobing = is_on }

pub fn blow_dry() {
  cards.keep_before_drying()
  autopilot.yield_to_person()
  @machine.card.blow_dry()
}

pub fn clear_sketch() {
  cards.make_mine()
  sketchpad.replace_pad(Pad {})
}

// A plan is made for a dry card, and would set any wet paint running too.
pub fn clear_way_for_plan() {
  interrupt()
  @machine.card.blow_dry()
}

// The machine halts for this, and a whirl ends, so that neither throws the card's paint.
pub fn put_on(take card: Card, mode: Mode) {
  interrupt()
  halt()
  @machine.card = card
  @card_number += 1
  @mode = mode
}

// Ends whatever the hand or the machine was in the middle of.
fn interrupt() {
  autopilot.yield_to_person()
  hand.end_press(:interrupted)
  motor.end_whirl()
}

// The hand works the machine through these.
pub fn halt() { @machine.spin = 0 }
pub fn end_stream() { @machine.end_stream() }
pub fn press_sponge(position: Point) { @machine.press_sponge(position) }
pub fn move_sponge(position: Point) { @machine.move_sponge(position) }
pub fn lift_sponge() { @machine.lift_sponge() }

// The machine with its card, and everything that the person can do to it.
import extra/undo { History }
import ./hand
import ./motor
import ./physics/card { Card }
import ./physics/drop { Drop }
import ./physics/geometry { Point }
import ./physics/machine { Machine }

// A step can hold several megabytes.
const undo_steps = 15

pub var machine = Machine { is_strobing: Window.matches_media("(prefers-reduced-motion: reduce)") }

// This goes up whenever another card is put on the machine.
pub var card_number = 0
var history = History<Card>.new(max_steps: undo_steps)

pub live can_undo = @history.can_undo()
pub live can_redo = @history.can_redo()
pub live is_blank = @machine.card.poured == 0
pub live is_wet = @machine.card.wet_units() > 0

// Returns the drops that flew off the card.
pub fn tick() -> List<Drop> { @machine.tick(motor.wanted_spin, hand.tick()) }

pub fn press_at(position: Point) {
  remember()
  @machine.stream = none
  hand.move_to(position)
  hand.squeeze()
}

pub fn whirl() {
  if @is_wet and not motor.whirl.running { remember() }
  motor.whirl()
}

pub fn set_strobe(is_on: Bool) { @machine.is_strobing = is_on }

pub fn blow_dry() {
  remember()
  @machine.card.blow_dry()
}

pub fn start_new_card() {
  remember()
  put_on(Card())
}

pub fn undo() {
  var card = @machine.card
  if @history.undo(edit card) { put_on(card) }
}

pub fn redo() {
  var card = @machine.card
  if @history.redo(edit card) { put_on(card) }
}

fn remember() { @history.record(@machine.card) }

// The machine halts for this, or a whirl that was undone would throw the same paint again.
fn put_on(take card: Card) {
  hand.interrupt()
  motor.end_whirl()
  @machine.spin = 0
  @machine.card = card
  @card_number += 1
}

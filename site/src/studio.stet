// The machine and the person's hand, and everything that changes them.
import ./motor
import ./physics/bottle { Bottle, Nozzle }
import ./physics/color { Color }
import ./physics/drop { Drop }
import ./physics/geometry { Point }
import ./physics/machine { Machine }

// A press that ends before the next tick is `tapped`, so that it still pours.
type Press = up | just_down | down | tapped

pub var machine = Machine {}
pub var color = Color.pink
pub var nozzle = Nozzle.medium

// Where the hand is in the room, unless it has left.
var hand: Point? = none
var press = Press.up

pub live bottle = @hand.map(position => Bottle { position, color: @color, nozzle: @nozzle })

pub fn choose_color(chosen: Color) { @color = chosen }
pub fn choose_nozzle(chosen: Nozzle) { @nozzle = chosen }

pub fn press_at(position: Point) {
  @hand = position
  @press = :just_down
  @machine.stream = none
}

pub fn move_to(position: Point) { @hand = position }

pub fn release() {
  @press = if @press is :just_down | :tapped { :tapped } else { :up }
}

pub fn take_hand_away() {
  if @press == :up { @hand = none }
}

// Returns the drops that flew off the card.
pub fn tick() -> List<Drop> {
  squeezed = if @press == :up { none } else { @bottle }
  @press = if @press is :just_down | :down { :down } else { :up }
  @machine.tick(motor.wanted_spin, squeezed)
}

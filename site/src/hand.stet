// The person's hand above the card, and the bottle that it holds.
import ./physics/bottle { Bottle, Nozzle }
import ./physics/color { Color }
import ./physics/geometry { Point }

// A press that ends before the next tick is `tapped`, so that it still pours.
type Press = up | just_down | down | tapped

pub var color = Color.pink
pub var nozzle = Nozzle.medium

// Where the hand is in the room, unless it has left.
pub var position: Point? = none
var press = Press.up

pub live bottle = @position.map(position => Bottle { position, color: @color, nozzle: @nozzle })

pub fn choose_color(chosen: Color) { @color = chosen }
pub fn choose_nozzle(chosen: Nozzle) { @nozzle = chosen }

pub fn move_to(place: Point) { @position = place }
pub fn squeeze() { @press = :just_down }

pub fn release() {
  @press = if @press is :just_down | :tapped { :tapped } else { :up }
}

pub fn interrupt() { @press = :up }

pub fn leave() {
  if @press == :up { @position = none }
}

// Returns the bottle if it pours on this tick.
pub fn tick() -> Bottle? {
  was_squeezed = @press != :up
  @press = if @press is :just_down | :down { :down } else { :up }
  if was_squeezed { @bottle } else { none }
}

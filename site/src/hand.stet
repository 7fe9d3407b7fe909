// The person's hand above the card, and the bottle or the sponge that it holds.
import ./physics/bottle { Bottle, Nozzle }
import ./physics/color { Color }
import ./physics/geometry { Point }

// A press that ends before the next tick is `tapped`, so that it still pours where it was.
type Press = up | just_down | down | tapped(Bottle)

pub var color = Color.pink
pub var nozzle = Nozzle.medium

// The color and the nozzle are kept for when the sponge is put down.
pub var has_sponge = false

// Where the hand is in the room, unless it has left.
pub var position: Point? = none
var press = Press.up

pub live bottle = @position.map(position => Bottle { position, color: @color, nozzle: @nozzle })
pub live is_squeezing = @press is :just_down | :down
pub live has_tap_waiting = @press is :tapped(_)

pub fn choose_color(chosen: Color) {
  @color = chosen
  @has_sponge = false
}

pub fn choose_nozzle(chosen: Nozzle) {
  @nozzle = chosen
  @has_sponge = false
}

// This lets go of a bottle that's being squeezed.
pub fn choose_sponge() {
  release()
  @has_sponge = true
}

pub fn move_to(place: Point) { @position = place }

pub fn squeeze() { @press = :just_down }

pub fn interrupt() { @press = :up }

pub fn release() {
  if @press == :just_down and @bottle is some(bottle) {
    @press = :tapped(bottle)
  } else if @press == :down {
    @press = :up
  }
}

// The bottle pours for one more tick, so that its line gets as far as the hand did.
pub fn finish_line() {
  if @press == :down and @bottle is some(bottle) { @press = :tapped(bottle) }
}

pub fn leave() { @position = none }

// Returns the bottle if it pours on this tick.
pub fn tick() -> Bottle? {
  (next, pouring): (Press, Bottle?) = match @press {
    :up => (:up, none)
    :just_down | :down => (:down, @bottle)
    :tapped(bottle) => (:up, bottle)
  }

  @press = next
  pouring
}

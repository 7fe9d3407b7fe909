// What the page knows, and everything that changes it.
import ./physics/bottle { Bottle }
import ./physics/geometry { Point }
import ./physics/grip { Spin }
import ./physics/machine { Machine }
import ./physics/color { Color }

pub var machine = Machine {}
pub var speed: Spin = 40
pub var color = Color.red
var squeezed_at: Point? = none

pub fn set_speed(chosen: Spin) { @speed = chosen }
pub fn choose(chosen: Color) { @color = chosen }
pub fn squeeze(at: Point?) { @squeezed_at = at }

pub fn move_to(at: Point) {
  if @squeezed_at is not none { @squeezed_at = at }
}

pub fn tick() {
  bottle = @squeezed_at.map(position => Bottle { position, color: @color, nozzle: :medium })
  _ = @machine.tick(@speed, bottle)
}

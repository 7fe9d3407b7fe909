// The speed that the person has asked for.
import ./physics/grip { Spin, top_speed }

pub type Speed = Int where 0 <= it <= top_speed

// At this speed a line of paint mostly stays put.
const gentle_speed = 40
const whirl_speed = 140

pub var speed: Speed = gentle_speed
pub var is_clockwise = true

// Start goes back to this.
var speed_before_stop: Speed = gentle_speed

pub live is_stopped = @speed == 0 and not whirl.running
live size = if whirl.running { max(@speed, whirl_speed) } else { @speed }
pub live wanted_spin: Spin = if @is_clockwise { @size } else { -@size }

pub fn set_speed(chosen: Int) {
  whirl.stop()
  @speed = chosen.clamp(0, top_speed)
}

// Speeding up doesn't end a whirl, since that would slow the card.
pub fn change_speed(change: Int) {
  if change < 0 { whirl.stop() }
  @speed = (@speed + change).clamp(0, top_speed)
}

pub fn start() { set_speed(@speed_before_stop) }

pub fn stop() {
  if @speed > 0 { @speed_before_stop = @speed }
  set_speed(0)
}

pub fn turn_other_way() { @is_clockwise = not @is_clockwise }
pub fn turn_clockwise() { @is_clockwise = true }

pub fn end_whirl() { whirl.stop() }

// The card spins fast for as long as this runs.
pub action whirl() {
  restart if running

  await sleep(4s)
}

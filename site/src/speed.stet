// The motor's controls. Each of them takes over from a show.
import ./autopilot
import ./cards
import ./hand
import ./motor
import ./studio

// This is what the slider shows. During a show, it moves by itself.
pub live on_slider = if studio.mode == :pour and autopilot.is_on {
  studio.machine.spin.abs()
} else {
  motor.speed
}

pub live is_stopped = motor.is_stopped and not autopilot.is_on

pub fn set(speed: Int) { work_motor(() => motor.set_speed(speed)) }

pub fn change_by(change: Int) {
  take_over_at_same_speed()
  work_motor(() => motor.change_speed(change))
}

pub fn stop_or_start() {
  if @is_stopped { work_motor(() => motor.start()) } else { work_motor(() => motor.stop()) }
}

pub fn turn_other_way() {
  take_over_at_same_speed()
  motor.turn_other_way()
}

pub fn whirl() {
  hand.finish_tap()
  cards.keep_before_whirl()
  autopilot.yield_to_person()
  motor.whirl()
}

fn take_over_at_same_speed() {
  if autopilot.is_on { set(@on_slider) }
}

fn work_motor(control: fn()) {
  hand.finish_tap()
  speed_before = @on_slider
  autopilot.yield_to_person()
  control()
  if motor.speed > speed_before { cards.begin_raise(speed_before) }
}

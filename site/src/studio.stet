// The machine with its card, and everything that the person can do to it.
import ./cards
import ./hand
import ./motor
import ./physics/card { Card }
import ./physics/drop { Drop }
import ./physics/film { Film }
import ./physics/geometry { Point }
import ./physics/machine { Machine }
import ./planning/routine { Routine, routine_for }
import ./planning/shows { show_for }
import ./sketchpad { Pad, Score }

pub table Mode | label: Str {
  pour         | "Pour paint"
  sketch       | "Sketch rays"
}

pub var mode = Mode.pour
pub var machine = Machine { is_strobing: Window.matches_media("(prefers-reduced-motion: reduce)") }

// While there's a routine, the machine is working by itself.
pub var routine: Routine? = show_for(0)
var next_show: Size = 1 + Random.below(1_000_000)

// This goes up whenever another card is put on the machine.
pub var card_number = 0

pub live is_blank = @machine.card.poured == 0
pub live is_bare = @machine.card.flung == @machine.card.poured
pub live is_wet = @machine.card.wet_units() > 0
pub live is_wiping = @machine.tool is :wiping(_, _)
pub live is_stopped = motor.is_stopped and @routine is none
pub live is_painting_sketch = @mode == :sketch and @routine is not none
pub live pass_number = @routine?.pass_number() else 0
pub live is_showing = @mode == :pour and @routine?.is_resting() == false

// This is what the slider shows. During a show, it moves by itself.
pub live slider_speed = if @mode == :pour and @routine is not none {
  @machine.spin.abs()
} else {
  motor.speed
}

pub live can_paint_sketch =
  @mode == :sketch and @routine is none and not sketchpad.is_empty and not sketchpad.is_painted

// Returns the drops that flew off the card.
pub fn tick() -> List<Drop> {
  if edit @routine is some(routine) {
    flown = routine.tick(edit @machine)
    if routine.is_finished() { finish_routine(routine.layers) }
    return flown
  }

  flown = @machine.tick(if @mode == :pour { motor.wanted_spin } else { 0 }, hand.tick())
  @machine.wipe()
  if not flown.is_empty() or not @machine.card.drops.is_empty() { cards.confirm_raise() }
  flown
}

fn finish_routine(take layers: List<Film>) {
  @routine = none
  if @mode == :sketch {
    sketch = sketchpad.pad.sketch
    score = Score {
      percent_painted: sketch.percent_painted(layers),
      percent_astray: sketch.percent_astray(layers),
    }

    sketchpad.replace_pad(Pad { sketch, score })
  }
}

pub fn choose_mode(chosen: Mode) {
  if chosen == @mode { return }
  if cards.is_sample { cards.start_new() }
  interrupt()
  @mode = chosen

  // This is no step, so Undo couldn't bring back paint that the motor threw.
  if chosen == :pour and @machine.card.would_run_at(motor.speed) { motor.stop() }
}

// Ends whatever the hand or the machine was in the middle of.
fn interrupt() {
  @routine = none
  hand.end_press(:interrupted)
  motor.end_whirl()
}

pub fn take_over() { @routine = none }

// The hand works the machine through these.
pub fn halt() { @machine.spin = 0 }
pub fn end_stream() { @machine.end_stream() }
pub fn press_sponge(position: Point) { @machine.press_sponge(position) }
pub fn move_sponge(position: Point) { @machine.move_sponge(position) }
pub fn lift_sponge() { @machine.lift_sponge() }

pub fn clear_sketch() {
  cards.make_mine()
  sketchpad.replace_pad(Pad {})
}

// The plan is made for a dry card, and would set any wet paint running too.
pub fn paint_sketch() {
  cards.make_mine()
  interrupt()
  @machine.card.blow_dry()
  @routine = routine_for(sketchpad.plan, @machine.angle)
}

pub fn start_show() {
  cards.start_new_for_show()

  // Every show turns clockwise, and whoever takes over goes on from there.
  motor.turn_clockwise()
  @routine = show_for(@next_show)
  @next_show += 1
}

// Each of the motor's controls takes over from a show.
pub fn set_speed(speed: Int) { work_motor(() => motor.set_speed(speed)) }

pub fn change_speed(change: Int) {
  take_over_at_same_speed()
  work_motor(() => motor.change_speed(change))
}

fn take_over_at_same_speed() {
  if @routine is not none { set_speed(@slider_speed) }
}

pub fn stop_or_start() {
  if @is_stopped { work_motor(() => motor.start()) } else { work_motor(() => motor.stop()) }
}

fn work_motor(control: fn()) {
  hand.finish_tap()
  speed_before = @slider_speed
  @routine = none
  control()
  if motor.speed > speed_before { cards.begin_raise(speed_before) }
}

pub fn turn_other_way() {
  take_over_at_same_speed()
  motor.turn_other_way()
}

pub fn whirl() {
  hand.finish_tap()
  cards.keep_before_whirl()
  @routine = none
  motor.whirl()
}

pub fn set_strobe(is_on: Bool) { @machine.is_strobing = is_on }

pub fn blow_dry() {
  cards.keep_before_drying()
  @routine = none
  @machine.card.blow_dry()
}

// The machine halts for this, and a whirl ends, so that neither throws the card's paint.
pub fn put_on(take card: Card, mode: Mode) {
  interrupt()
  halt()
  @machine.card = card
  @card_number += 1
  @mode = mode
}

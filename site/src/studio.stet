// The machine with its card, and everything that the person can do to it.
import router
import widgets/toasts
import ./hand
import ./history { History, Step }
import ./motor
import ./physics/bottle { Nozzle }
import ./physics/card { Card }
import ./physics/color { Color }
import ./physics/drop { Drop }
import ./physics/film { Film }
import ./physics/geometry { Point }
import ./physics/machine { Machine }
import ./planning/routine { Routine, routine_for }
import ./planning/shows { show_for }
import ./sketchpad { Pad, Score }

pub table Mode | label: Str {
  pour         | "Pour paint"
  sketch       | "Sketch rays"
}

// This is what Undo brings back, and the speed that the card had when it was put aside.
data Work { card: Card, pad: Pad, mode: Mode, speed: Int, is_machines: Bool = false }

Work is Step {
  fn is_machines(self) -> Bool { @is_machines }
}

pub var mode = Mode.pour
pub var machine = Machine { is_strobing: Window.matches_media("(prefers-reduced-motion: reduce)") }

// While there's a routine, the machine is working by itself.
pub var routine: Routine? = show_for(0)

// The page opens with a show, whose card is put aside when the person starts to paint.
pub var has_sample_card = true

// A show's card is the machine's until the person presses on it, changes the sketch or has it
// painted.
var is_machines_card = true
var next_show: Size = 1 + Random.below(1_000_000)

// This goes up whenever another card is put on the machine.
pub var card_number = 0
var history = History<Work>.new()

// The machine's shows don't count, since the person loses nothing with them.
var has_own_work = false

pub live can_undo = @history.can_undo()
pub live can_redo = @history.can_redo()
pub live is_blank = @machine.card.poured == 0
pub live is_bare = @machine.card.flung == @machine.card.poured
pub live is_wet = @machine.card.wet_units() > 0
pub live is_wiping = @machine.tool is :wiping(_, _)
pub live is_stopped = motor.is_stopped and @routine is none
pub live is_painting_sketch = @mode == :sketch and @routine is not none
pub live pass_number = @routine?.pass_number() else 0
pub live is_showing = @mode == :pour and @routine?.is_resting() == false

// This is what the slider shows. During a show, it moves by itself.
pub live slider_speed = if @mode == :pour and @routine is not none {
  @machine.spin.abs()
} else {
  motor.speed
}

pub live can_paint_sketch =
  @mode == :sketch and @routine is none and not sketchpad.is_empty and not sketchpad.is_painted

// Nothing is kept after a reload. Save doesn't end this, as it leaves out the sketch and the steps.
task warn_of_loss {
  run while @has_own_work

  await router.ask_before_leaving("Leave, and lose your painting?")
}

// Returns the drops that flew off the card.
pub fn tick() -> List<Drop> {
  if edit @routine is some(routine) {
    flown = routine.tick(edit @machine)
    if routine.is_finished() { finish_routine(routine.layers) }
    return flown
  }

  flown = @machine.tick(if @mode == :pour { motor.wanted_spin } else { 0 }, hand.tick())
  @machine.wipe()
  if not flown.is_empty() or not @machine.card.drops.is_empty() { @history.confirm_raise() }
  flown
}

// On a slow page, the last tap may not have had its tick yet, and the next step would leave it out.
fn finish_tap() {
  if hand.has_tap_waiting { _ = tick() }
}

fn finish_routine(take layers: List<Film>) {
  @routine = none
  if @mode == :sketch {
    sketch = sketchpad.pad.sketch
    score = Score {
      percent_painted: sketch.percent_painted(layers),
      percent_astray: sketch.percent_astray(layers),
    }

    sketchpad.replace_pad(Pad { sketch, score })
  }
}

pub fn choose_mode(chosen: Mode) {
  if chosen == @mode { return }
  if @has_sample_card { start_new_card() }
  interrupt()
  @mode = chosen

  // This is no step, so Undo couldn't bring back paint that the motor threw.
  if chosen == :pour and @machine.card.would_run_at(motor.speed) { motor.stop() }
}

// Putting the sponge down ends its press, which would otherwise go on as a pour.
pub fn choose_color(chosen: Color) {
  lift_sponge()
  hand.choose_color(chosen)
}

pub fn choose_nozzle(chosen: Nozzle) {
  lift_sponge()
  hand.choose_nozzle(chosen)
}

fn lift_sponge() { @machine.lift_sponge() }

// Ends whatever the hand or the machine was in the middle of.
fn interrupt() {
  @routine = none
  lift_sponge()
  hand.interrupt()
  motor.end_whirl()
  sketchpad.drop_stroke()
}

pub fn press_at(position: Point) {
  hand.move_to(position)
  match @mode {
    :pour => start_pouring_or_wiping(position)
    :sketch => if @routine is none { start_stroke(position) }
  }
}

pub fn move_to(position: Point) {
  hand.move_to(position)
  @machine.move_sponge(position)
  sketchpad.extend_stroke(position.turned(-@machine.angle))
}

pub fn release() {
  lift_sponge()
  hand.release()
  finish_stroke()
}

fn start_pouring_or_wiping(position: Point) {
  finish_tap()
  remember()
  if @has_sample_card { put_on_blank_card() }
  @routine = none
  @machine.end_stream()
  @has_own_work = true
  @is_machines_card = false
  if hand.has_sponge { @machine.press_sponge(position) } else { hand.squeeze() }
}

// A touch stops a card that's still slowing down.
fn start_stroke(position: Point) {
  @machine.spin = 0
  sketchpad.begin_stroke(position.turned(-@machine.angle), hand.color)
}

fn finish_stroke() {
  stroke = sketchpad.stroke else return
  sketchpad.drop_stroke()
  pad = sketchpad.pad_with(stroke) catch refusal {
    toasts.show(match refusal {
      :too_short => "Drag across the card to sketch a ray."
      :full => "That's more than one sketch can hold. Try a shorter line, or fewer copies."
    })

    return
  }

  remember()
  @has_own_work = true
  @is_machines_card = false
  sketchpad.replace_pad(pad)
}

pub fn clear_sketch() {
  remember()
  @is_machines_card = false
  sketchpad.replace_pad(Pad {})
}

// The plan is made for a dry card, and would set any wet paint running too.
pub fn paint_sketch() {
  remember()
  @is_machines_card = false
  interrupt()
  @machine.card.blow_dry()
  @routine = routine_for(sketchpad.plan, @machine.angle)
}

pub fn start_show() {
  start_new_card()
  @mode = :pour
  @is_machines_card = true

  // Every show turns clockwise, and whoever takes over goes on from there.
  motor.turn_clockwise()
  @routine = show_for(@next_show)
  @next_show += 1
}

// Each of the motor's controls takes over from a show.
pub fn set_speed(speed: Int) { work_motor(() => motor.set_speed(speed)) }

pub fn change_speed(change: Int) {
  take_over_at_same_speed()
  work_motor(() => motor.change_speed(change))
}

fn take_over_at_same_speed() {
  if @routine is not none { set_speed(@slider_speed) }
}

pub fn stop_or_start() {
  if @is_stopped { work_motor(() => motor.start()) } else { work_motor(() => motor.stop()) }
}

// A higher speed begins a step, unless it's part of a press or of an earlier raise.
fn work_motor(control: fn()) {
  finish_tap()
  speed_before = @slider_speed
  @routine = none
  control()
  is_pressing = hand.is_squeezing or @is_wiping
  if motor.speed > speed_before and @is_wet and not is_pressing and not @history.has_raise() {
    @history.begin_raise(Work { ..current_work(), speed: speed_before })
  }
}

pub fn turn_other_way() {
  take_over_at_same_speed()
  motor.turn_other_way()
}

pub fn whirl() {
  finish_tap()
  if @is_wet and not motor.whirl.running { remember_unless_wiping() }
  @routine = none
  motor.whirl()
}

pub fn set_strobe(is_on: Bool) { @machine.is_strobing = is_on }

pub fn blow_dry() {
  remember_unless_wiping()
  @routine = none
  @machine.card.blow_dry()
}

pub fn start_new_card() {
  has_own_sketch = not @is_machines_card and not sketchpad.is_empty
  if not @is_blank or has_own_sketch { remember() }
  put_on_blank_card()
}

// The sketch is kept, so that it can be painted again.
fn put_on_blank_card() {
  pad = Pad { sketch: sketchpad.pad.sketch }
  restore(Work { card: Card(), pad, mode: @mode, speed: @slider_speed })
}

pub fn undo() {
  if @history.undo(current_work()) is some(work) { restore(work) }
}

pub fn redo() {
  if @history.redo(current_work()) is some(work) { restore(work) }
}

fn current_work() -> Work {
  Work {
    card: @machine.card,
    pad: sketchpad.pad,
    mode: @mode,
    speed: speed_to_come_back_at(),
    is_machines: @is_machines_card,
  }
}

// A raise that's about to throw the paint doesn't count, since it will never become a step now.
fn speed_to_come_back_at() -> Int {
  before = @history.before_waiting_raise() else return @slider_speed
  if @machine.card.would_run_at(motor.speed) { min(motor.speed, before.speed) } else { motor.speed }
}

fn remember() { @history.record(current_work()) }

// A step in the middle of a wipe would keep one Undo from giving back all that the sponge took.
fn remember_unless_wiping() {
  if not @is_wiping { remember() }
}

// The machine halts for this, and then turns a wet card no faster than before. Otherwise a whirl or
// a higher speed would throw its paint, and there'd be no step to bring that back.
fn restore(take work: Work) {
  interrupt()
  @machine.spin = 0
  if work.card.wet_units() > 0 { motor.set_speed(min(motor.speed, work.speed)) }
  @machine.card = work.card
  @card_number += 1
  @has_sample_card = false
  @is_machines_card = work.is_machines
  @mode = work.mode
  sketchpad.replace_pad(work.pad)
}

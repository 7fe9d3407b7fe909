// Whose card is on the machine, and when a card is kept for Undo.
import router
import ./hand
import ./history { History, Step }
import ./motor
import ./physics/card { Card }
import ./sketchpad { Pad }
import ./speed
import ./studio { Mode }

// A show's card is the machine's until the person presses on it, changes the sketch or has it
// painted. The opening show's is only a sample, which is put aside when they begin. If Undo brings
// it back, it's like any other show's.
type Owner = opening_show | show | person

// This is what Undo brings back, and the speed that the card had when it was put aside.
data Work { card: Card, pad: Pad, mode: Mode, speed: Int, is_machines: Bool }

Work is Step {
  fn is_machines(self) -> Bool { @is_machines }
}

var owner = Owner.opening_show
var history = History<Work>.new()

// This stays true whichever card is on the machine, since Undo may still reach the person's work.
var has_work_to_lose = false

pub live is_sample = @owner == :opening_show
pub live can_undo = @history.can_undo()
pub live can_redo = @history.can_redo()

// Nothing is kept after a reload. Save doesn't end this, as it leaves out the sketch and the steps.
task warn_of_loss {
  run while @has_work_to_lose

  await router.ask_before_leaving("Leave, and lose your painting?")
}

// The person is about to pour, sponge, change the sketch or have it painted. That's a step, and
// makes the card theirs.
pub fn make_mine() {
  keep()
  if @is_sample { put_on_blank(studio.mode, is_machines: false) }
  @owner = :person
  @has_work_to_lose = true
}

pub fn start_new() {
  keep_unless_empty()
  put_on_blank(studio.mode, is_machines: false)
}

pub fn start_new_for_show() {
  keep_unless_empty()
  put_on_blank(:pour, is_machines: true)
}

// Blow dry, a whirl and a raise of the speed can be steps too, but don't change whose card it is.
pub fn keep_before_drying() { keep_unless_wiping() }

pub fn keep_before_whirl() {
  if studio.is_wet and not motor.whirl.running { keep_unless_wiping() }
}

// A higher speed begins a step, unless it's part of a press or of an earlier raise.
pub fn begin_raise(speed_before: Int) {
  is_pressing = hand.is_squeezing or studio.is_wiping
  if studio.is_wet and not is_pressing and not @history.has_raise() {
    @history.begin_raise(Work { ..current_work(), speed: speed_before })
  }
}

// A drop has run, so a raise that was waiting becomes a step.
pub fn confirm_raise() { @history.confirm_raise() }

pub fn undo() {
  if @history.undo(current_work()) is some(work) { restore(work) }
}

pub fn redo() {
  if @history.redo(current_work()) is some(work) { restore(work) }
}

fn keep() { @history.record(current_work()) }

// A step in the middle of a wipe would keep one Undo from giving back all that the sponge took.
fn keep_unless_wiping() {
  if not studio.is_wiping { keep() }
}

// A sketch only counts on the person's card, since on a show's it's left over from an earlier one.
fn keep_unless_empty() {
  if not studio.is_blank or (@owner == :person and not sketchpad.is_empty) { keep() }
}

fn current_work() -> Work {
  Work {
    card: studio.machine.card,
    pad: sketchpad.pad,
    mode: studio.mode,
    speed: speed_to_come_back_at(),
    is_machines: @owner != :person,
  }
}

// A raise that's about to throw the paint doesn't count, since it will never become a step now.
fn speed_to_come_back_at() -> Int {
  before = @history.before_waiting_raise() else return speed.on_slider
  would_throw = studio.machine.card.would_run_at(motor.speed)
  if would_throw { min(motor.speed, before.speed) } else { motor.speed }
}

// The sketch is kept, so that it can be painted again.
fn put_on_blank(mode: Mode, is_machines: Bool) {
  pad = Pad { sketch: sketchpad.pad.sketch }
  restore(Work { card: Card(), pad, mode, speed: speed.on_slider, is_machines })
}

// A wet card turns no faster than before. Otherwise a higher speed would throw its paint, and
// there'd be no step to bring that back.
fn restore(take work: Work) {
  if work.card.wet_units() > 0 { motor.set_speed(min(motor.speed, work.speed)) }
  studio.put_on(work.card, work.mode)
  sketchpad.replace_pad(work.pad)
  @owner = if work.is_machines { :show } else { :person }
}

// The steps that Undo and Redo go through.

// A step can hold several megabytes.
const most_steps = 15

pub trait Step {
  // Whether this is a show's card, with none of the person's work on it.
  is_machines(self) -> Bool
}

// The raises of the speed since the last other step, Undo or Redo. Together they're one step, which
// waits until a drop runs.
type Raise<T> = absent | waiting(before: T) | recorded

// In each list, the step that comes back first is the last.
pub type History<T: Step + Copy> {
  earlier: List<T> = [],
  later: List<T> = [],
  raise: Raise<T> = :absent,
}
  claim @earlier.size + @later.size <= 15  // README.md gives this figure.
  // The machine's cards never follow one another, so a run of shows takes up one step.
  claim every i in 1..@earlier.size {
    not (@earlier[i - 1].is_machines() and @earlier[i].is_machines())
  }

pub fn History.new<T: Step + Copy>() -> History<T> { History {} }

pub fn History.can_undo(self) -> Bool { not @earlier.is_empty() }
pub fn History.can_redo(self) -> Bool { not @later.is_empty() }
pub fn History.has_raise(self) -> Bool { @raise is not :absent }

// What Undo would bring back, if a drop ran now.
pub fn History.before_waiting_raise(self) -> read T? {
  if @raise is :waiting(before) { before } else { none }
}

spec fn latest_own<T: Step>(steps: [T]) -> T? { steps.last_where(step => not step.is_machines()) }

// Adds a step. `before` is what Undo will bring back.
pub fn History.record(edit self, take before: T) {
  claim identical(@earlier.last(), some(before)) and @later.is_empty() and not @has_raise()

  // However many shows are watched, the person's own card isn't pushed out.
  claim if before.is_machines() { identical(latest_own(@earlier), latest_own(old @earlier)) }

  @raise = :absent
  @later.clear()
  @put_aside(before)
}

pub fn History.begin_raise(edit self, take before: T) {
  require not @has_raise()
  claim identical(self, History { ..old self, raise: :waiting(before) })

  @raise = :waiting(before)
}

// A drop has run, so a raise that was waiting becomes a step.
pub fn History.confirm_raise(edit self) {
  claim match old @raise {
    :waiting(before) => identical(@earlier.last(), some(before)) and @raise is :recorded
    else => identical(self, old self)
  }

  :waiting(before) = @raise else return
  @record(before)
  @raise = :recorded
}

// Returns the step to go back to, and keeps `current` for Redo.
pub fn History.undo(edit self, take current: T) -> T? {
  claim identical(result, (old @earlier).last())

  step = try @earlier.pop()
  @raise = :absent
  @later.push(current)
  step
}

pub fn History.redo(edit self, take current: T) -> T? {
  claim identical(result, (old @later).last())
  claim if current.is_machines() { identical(latest_own(@earlier), latest_own(old @earlier)) }

  step = try @later.pop()
  @raise = :absent
  @put_aside(current)
  step
}

fn History.put_aside(edit self, take step: T) {
  proved require @later.is_empty() or @earlier.size + @later.size < most_steps

  if step.is_machines() and @earlier.last()?.is_machines() == true {
    _ = @earlier.pop()
  } else if @earlier.size == most_steps {
    _ = @earlier.remove(0)
  }

  @earlier.push(step)
}

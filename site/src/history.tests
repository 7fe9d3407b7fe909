data Numbered { number: Int, is_machines: Bool }

Numbered is Step {
  fn is_machines(self) -> Bool { @is_machines }
}

// A show that begins on a blank card takes its place, and makes no step.
type Action = paint | paint_ten_times | show | show_on_blank_card | raise | run | undo | redo

// README.md's rule: the last 15, once each of the machine's that another follows is left out.
fn kept(steps: [Numbered]) -> List<Numbered> {
  var left = List<Numbered>()
  for index, step in steps {
    if not (step.is_machines and steps.get(index + 1)?.is_machines == true) { left.push(step) }
  }

  left[max(left.size - 15, 0)..]
}

test "Undo and Redo agree with two plain lists" (actions: List<Action>) {
  var history = History<Numbered>.new(), current = Numbered { number: 0, is_machines: true }
  var earlier = List<Numbered>(), later = List<Numbered>(), made = 0
  var has_raised = false, before_raise: Numbered? = none
  for action in actions {
    for _ in 0..(if action == :paint_ten_times { 10 } else { 1 }) {
      made += 1
      match action {
        :paint | :paint_ten_times | :show => {
          history.record(current)
          earlier = kept(earlier + [current])
          later = []
          current = Numbered { number: made, is_machines: action == :show }
          has_raised = false
        }
        :raise => if not has_raised {
          history.begin_raise(current)
          has_raised = true
          before_raise = current
        }
        :run => {
          history.confirm_raise()
          if has_raised and before_raise.take() is some(step) {
            earlier = kept(earlier + [step])
            later = []
          }

          current.number = made
        }
        :show_on_blank_card => current = Numbered { number: made, is_machines: true }
        :undo => {
          expect history.undo(current) == earlier.last()
          if earlier.pop() is some(step) {
            later.push(replace(edit current, step))
            has_raised = false
          }
        }
        :redo => {
          expect history.redo(current) == later.last()
          if later.pop() is some(step) {
            earlier = kept(earlier + [replace(edit current, step)])
            has_raised = false
          }
        }
      }
    }

    expect history.earlier == earlier and history.later == later
    expect history.has_raise() == has_raised
    expect history.can_undo() == (earlier.size > 0) and history.can_redo() == (later.size > 0)
  }
}

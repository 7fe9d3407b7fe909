// The machine working by itself, on a show or on a sketch's plan, until the person takes over.
import ./cards
import ./motor
import ./physics/drop { Drop }
import ./physics/machine { Machine }
import ./planning/routine { Routine, routine_for }
import ./planning/shows { show_for }
import ./sketchpad
import ./studio

// The page opens with a show.
var routine: Routine? = show_for(0)
var next_show: Size = 1 + Random.below(1_000_000)

pub live is_on = @routine is not none
pub live is_showing = studio.mode == :pour and @routine?.is_resting() == false
pub live is_painting_sketch = studio.mode == :sketch and @is_on
pub live pass_number = @routine?.pass_number() else 0

// The bottle that the machine is holding.
pub live bottle = @routine?.bottle

pub live can_paint_sketch =
  studio.mode == :sketch and not @is_on and not sketchpad.is_empty and not sketchpad.is_painted

pub fn start_show() {
  cards.start_new_for_show()

  // Every show turns clockwise, and whoever takes over goes on from there.
  motor.turn_clockwise()
  @routine = show_for(@next_show)
  @next_show += 1
}

pub fn paint_sketch() {
  cards.make_mine()
  studio.clear_way_for_plan()
  @routine = routine_for(sketchpad.plan, studio.machine.angle)
}

// The person is taking over, so the rest of the show or the plan is dropped.
pub fn yield_to_person() { @routine = none }

// Returns the drops that flew off the card.
pub fn tick(edit machine: Machine) -> List<Drop> {
  edit running = @routine else panic("the autopilot is off")
  flown = running.tick(edit machine)

  // Only a plan finishes, since a show ends in a rest that goes on for ever.
  if running.is_finished() {
    sketchpad.score(running.layers)
    @routine = none
  }

  flown
}

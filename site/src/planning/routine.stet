// A list of moves that the machine carries out by itself, under the same rules as a person.
import math { tau }
import ../physics/bottle { Bottle, Nozzle }
import ../physics/color { Color }
import ../physics/drop { Drop }
import ../physics/geometry { polar, turn_between }
import ../physics/grip { Spin }
import ../physics/machine { Machine, turn_at }
import ./planner { Drip, Plan }

// All the paint that's going to break away has done so by this tick.
const ticks_to_break_away = 140

const ticks_a_drip = 6
const most_drip_moves = 30

// For one turn of the card, the hand rocks in and out by `sway`, once for each petal.
pub data Gesture { color: Color, nozzle: Nozzle, distance: F64, sway: F64, petals: Int }

pub type Move =
  | reach(Spin)  // Lasts until the motor is at this speed.
  | drip(List<Drip>)
  | pour(Gesture, Spin)
  | run_out(Spin)  // Lasts until the paint has stopped running.
  | park(angle: F64)
  | rest(Spin)  // Never ends.

pub type Routine {
  moves: List<Move>,
  index: Size = 0,
  ticks_in_move: Size = 0,

  // The bottle that the machine is holding, to be drawn.
  pub readonly bottle: Bottle? = none,
}

pub fn Routine.new(take moves: List<Move>) -> Routine { Routine { moves } }

// Drips on the stopped card, spins it until the paint has run, and stops it again at `angle`.
// A large plan sets down several drips at a time, so that none takes long.
pub fn routine_for(plan: Plan, angle: F64) -> Routine {
  at_a_time = max(plan.drips.size.ceil_div(most_drip_moves), 1)
  var moves: List<Move> = [:reach(0)]
  for drips in plan.drips.chunks(at_a_time) { moves.push(:drip(drips)) }
  Routine(moves + [Move.run_out(plan.spin), Move.reach(0), Move.park(angle)])
}

pub fn Routine.is_finished(self) -> Bool { @index >= @moves.size }
pub fn Routine.is_resting(self) -> Bool { @moves.get(@index) is some(:rest(_)) }

// Runs the machine for one tick, and returns the drops that flew off.
pub fn Routine.tick(edit self, edit machine: Machine) -> List<Drop> {
  move = @moves.get(@index) else return machine.tick(0, none)
  @bottle = none
  flown = match move {
    :reach(spin) | :run_out(spin) | :rest(spin) => machine.tick(spin, none)
    :pour(gesture, spin) => {
      if @ticks_in_move == 0 { machine.stream = none }
      @bottle = gesture.bottle_after(turn_at(spin) * F64(@ticks_in_move))
      machine.tick(spin, @bottle)
    }
    :park(angle) => machine.tick(creep_toward(angle, machine), none)
    :drip(drips) => {
      for drip in drips {
        if @ticks_in_move == 0 { machine.card.drip(drip.drop()) }
        position = drip.position().turned(machine.angle)
        @bottle = Bottle { position, color: drip.color, nozzle: :fine }
      }

      machine.tick(0, none)
    }
  }

  @ticks_in_move += 1
  if is_over(move, @ticks_in_move, machine) {
    @index += 1
    @ticks_in_move = 0
  }

  flown
}

fn Gesture.bottle_after(self, turn: F64) -> Bottle {
  distance = @distance + @sway * (turn * F64(@petals)).cos()
  Bottle { position: polar(distance, -0.4), color: @color, nozzle: @nozzle }
}

fn is_over(move: Move, ticks: Size, machine: Machine) -> Bool {
  match move {
    :reach(spin) => machine.spin == spin
    :drip(_) => ticks >= ticks_a_drip
    :pour(_, spin) => turn_at(spin).abs() * F64(ticks) >= tau
    :rest(_) => false
    :run_out(_) => ticks >= ticks_to_break_away and machine.card.drops.is_empty()
    :park(angle) => machine.spin == 0 and creep_toward(angle, machine) == 0
  }
}

// Under the strobe the card is never seen to turn, so it has arrived wherever it is.
fn creep_toward(angle: F64, machine: Machine) -> Spin {
  left = turn_between(machine.angle, angle)
  if machine.is_strobing or left.abs() < 0.002 { return 0 }
  ((left.abs() * 60.0).ceil() * left.sign()).to_int_clamped(-40, 40)
}

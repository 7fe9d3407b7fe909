// A list of moves that the machine carries out by itself, under the same rules as a person.
import math { tau }
import ../physics/bottle { Bottle, Nozzle }
import ../physics/card { Card, stayed_put, units_in }
import ../physics/color { Color }
import ../physics/drop { Drop }
import ../physics/film { Film, keeps_dry_paint, none_taken, same_dry_paint }
import ../physics/geometry { polar, turn_between }
import ../physics/grip { Spin }
import ../physics/machine { Machine, turn_at }
import ./drip { Drip }
import ./planner { Pass }

// All the paint that's going to break away has done so by this tick.
const ticks_to_break_away = 140

const ticks_a_drip = 6
const most_drip_moves = 30

// For one turn of the card, the hand rocks in and out by `sway`, once for each petal.
pub data Gesture { color: Color, nozzle: Nozzle, distance: F64, sway: F64, petals: Int }

pub type Move =
  | reach(Spin)  // Lasts until the motor is at this speed.
  | begin_pass   // Stops the card, and blow-dries it.
  | drip(List<Drip>)
  | pour(Gesture, Spin)
  | run_out(Spin)  // Lasts until the paint has stopped running.
  | end_pass       // Stops the card, and keeps its film for the score.
  | park(angle: F64)
  | rest(Spin)  // Never ends.

pub type Routine {
  moves: List<Move>,
  index: Size = 0,
  ticks_in_move: Size = 0,

  // The bottle that the machine is holding, to be drawn.
  pub readonly bottle: Bottle? = none,

  // The film as each pass has left it.
  pub readonly layers: List<Film> = [],
}

pub fn Routine.new(take moves: List<Move>) -> Routine { Routine { moves } }

spec fn units_of(drips: [Drip]) -> Int { drips.sum(drip => Int(drip.units)) }

spec fn units_dripped_by(move: Move) -> Int {
  if move is :drip(drips) { units_of(drips) } else { 0 }
}

// The paint in the drips that haven't been set down yet. A move sets its drips down as it begins.
spec fn Routine.units_to_drip(self) -> Int {
  first = if @ticks_in_move == 0 { @index } else { @index + 1 }
  @moves[min(first, @moves.size)..].sum(units_dripped_by)
}

// A move, or one of its drips, so that it doesn't matter how many are set down at a time.
type Act = drip(Drip) | other(Move)

spec fn acts_in(move: Move) -> [Act] {
  if move is :drip(drips) { drips.map(drip => Act.drip(drip)) } else { [Act.other(move)] }
}

// README.md's rule for a pass.
spec fn acts_for(pass: Pass) -> [Act] {
  [Act.other(:begin_pass)]
    + pass.drips.map(drip => Act.drip(drip))
    + [Act.other(:run_out(pass.spin)), Act.other(:end_pass)]
}

// Paints each pass in turn, and leaves the card stopped at `angle`.
pub fn routine_for(plan: [Pass], angle: F64) -> Routine {
  claim identical(
    result.moves.flat_map(acts_in),
    plan.flat_map(acts_for) + [Act.other(:park(angle))],
  )
  claim result.units_to_drip() == plan.sum(pass => units_of(pass.drips))
  claim result.index == 0 and result.ticks_in_move == 0 and result.layers.is_empty()

  // A gesture would add paint that isn't in the plan.
  claim every move in result.moves { move is not :pour(_, _) }

  var moves = List<Move>()
  for pass in plan { moves.append(moves_for(pass)) }
  Routine(moves + [Move.park(angle)])
}

// A large pass sets down several drips at a time, so that none takes long.
fn moves_for(pass: Pass) -> List<Move> {
  claim identical(result.flat_map(acts_in), acts_for(pass))
  claim result.sum(units_dripped_by) == units_of(pass.drips)
  claim every move in result { move is not :pour(_, _) }

  at_a_time = max(pass.drips.size.ceil_div(most_drip_moves), 1)
  var moves: List<Move> = [:begin_pass]
  proof sum_by_pieces(pass.drips, pass.drips.chunks(at_a_time).remaining(), drip => Int(drip.units))
  for drips in pass.drips.chunks(at_a_time) {
    invariant moves.sum(units_dripped_by) + _rest.remaining().sum(units_of) == units_of(pass.drips)
    invariant identical(
      moves.flat_map(acts_in)
        + _rest.remaining().flat_map(rest => rest).map(drip => Act.drip(drip)),
      [Act.other(:begin_pass)] + pass.drips.map(drip => Act.drip(drip)),
    )

    moves.push(:drip(drips))
  }

  moves + [Move.run_out(pass.spin), Move.end_pass]
}

// The pass that's being painted, counting from 1.
pub fn Routine.pass_number(self) -> Int {
  @moves[..min(@index + 1, @moves.size)].count(move => move is :begin_pass)
}

pub fn Routine.is_finished(self) -> Bool {
  claim if result { @units_to_drip() == 0 }

  @index >= @moves.size
}

pub fn Routine.is_resting(self) -> Bool { @moves.get(@index) is some(:rest(_)) }

// Runs the machine for one tick, and returns the drops that flew off.
pub fn Routine.tick(edit self, edit machine: Machine) -> List<Drop> {
  spec current = (old @moves).get(old @index)
  spec adds_paint = current is some(:pour(_, _) | :drip(_))
  spec flow = if current is some(:pour(gesture, _)) { Int(gesture.nozzle.flow) } else { 0 }

  // No drip is skipped or made twice, and the only other paint is from a gesture's bottle.
  claim machine.card.poured + @units_to_drip()
    == old machine.card.poured + (old self).units_to_drip() + flow
  claim if not adds_paint { machine.card.poured == old machine.card.poured }
  claim before set_down(drips, _) {
    current is some(:drip(planned)) and identical(planned[..], drips)
  }

  // Paint obeys the same rules as it does for a person.
  claim every drop in result { not drop.position.is_on_card() }
  claim machine.card.flung >= old machine.card.flung + units_in(result)
  claim if not adds_paint {
    machine.card.flung == old machine.card.flung + units_in(result)
  }

  claim keeps_dry_paint(old machine.card.film, machine.card.film)
  claim if not adds_paint and (old machine.card).is_held(machine.spin) {
    stayed_put(old machine.card, machine.card)
  }

  claim if machine.spin == 0 {
    machine.card.drops.is_empty() and none_taken(old machine.card.film, machine.card.film)
  }

  // The moves are made in order, and none ends before it has done its job.
  claim identical(@moves, old @moves) and old @index <= @index <= old @index + 1
  claim if @index > old @index {
    match current {
      some(:reach(spin)) => machine.spin == spin
      some(:begin_pass) => machine.spin == 0 and machine.card.wet_units() == 0
      some(:run_out(spin)) => machine.spin == spin and machine.card.drops.is_empty()
      some(:end_pass | :park(_)) => machine.spin == 0
      some(:drip(_) | :pour(_, _)) => true
      some(:rest(_)) | none => false
    }
  }

  // The card stays stopped for the drips, and is never spun faster than their pass asks.
  claim if current is some(:drip(_)) and old machine.spin == 0 { machine.spin == 0 }
  claim if current is some(:run_out(wanted)) {
    min(old machine.spin, wanted) <= machine.spin <= max(old machine.spin, wanted)
  }

  // The score gets the film as each pass ends, and no other.
  claim if current is some(:end_pass) and @index > old @index {
    identical(@layers, old @layers + [machine.card.film])
  } else {
    identical(@layers, old @layers)
  }

  move = @moves.get(@index) else return machine.tick(0, none)
  @bottle = none
  flown = match move {
    :reach(spin) | :run_out(spin) | :rest(spin) => machine.tick(spin, none)
    :pour(gesture, spin) => {
      if @ticks_in_move == 0 { machine.end_stream() }
      @bottle = gesture.bottle_after(turn_at(spin) * F64(@ticks_in_move))
      machine.tick(spin, @bottle)
    }
    :begin_pass if machine.spin == 0 => {
      machine.card.blow_dry()
      []
    }
    :begin_pass | :end_pass => machine.tick(0, none)
    :park(angle) => machine.tick(creep_toward(angle, machine), none)
    :drip(drips) => {
      if @ticks_in_move == 0 { set_down(drips, edit machine.card) }
      if drips.last() is some(drip) {
        position = drip.position().turned(machine.angle)
        @bottle = Bottle { position, color: drip.color, nozzle: :fine }
      }

      machine.tick(0, none)
    }
  }

  @ticks_in_move += 1
  if is_over(move, @ticks_in_move, machine) {
    if move is :end_pass { @layers.push(machine.card.film) }
    @index += 1
    @ticks_in_move = 0
  }

  flown
}

fn set_down(drips: [Drip], edit card: Card) {
  claim card.poured == old card.poured + units_of(drips) and card.flung >= old card.flung
  claim same_dry_paint(old card.film, card.film) and none_taken(old card.film, card.film)

  for drip in drips { card.drip(drip.drop()) }
}

fn Gesture.bottle_after(self, turn: F64) -> Bottle {
  distance = @distance + @sway * (turn * F64(@petals)).cos()
  Bottle { position: polar(distance, -0.4), color: @color, nozzle: @nozzle }
}

fn is_over(move: Move, ticks: Size, machine: Machine) -> Bool {
  match move {
    :reach(spin) => machine.spin == spin
    :begin_pass => machine.spin == 0 and machine.card.wet_units() == 0
    :end_pass => machine.spin == 0
    :drip(_) => ticks >= ticks_a_drip
    :pour(_, spin) => turn_at(spin).abs() * F64(ticks) >= tau
    :rest(_) => false
    :run_out(spin) =>
      ticks >= ticks_to_break_away and machine.spin == spin and machine.card.drops.is_empty()
    :park(angle) => machine.spin == 0 and creep_toward(angle, machine) == 0
  }
}

// Under the strobe the card is never seen to turn, so it has arrived wherever it is.
fn creep_toward(angle: F64, machine: Machine) -> Spin {
  left = turn_between(machine.angle, angle)
  if machine.is_strobing or left.abs() < 0.002 { return 0 }
  ((left.abs() * 60.0).ceil() * left.sign()).to_int_clamped(-40, 40)
}

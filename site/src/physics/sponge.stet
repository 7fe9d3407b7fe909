// A sponge that's pressed down, and the path that it wipes on the turning card.
import math { tau }
import ./card { Card }
import ./film { same_dry_paint }
import ./geometry { Point }
import ./machine { Machine, turn_at }

// The sponge is dabbed along its path at most this many cells apart. The nicks that this leaves in
// a wipe's edge are less than a hundredth of a cell deep.
const dab_spacing = 1.0

// Positions are in the room, which doesn't turn with the card.
pub type Sponge {
  position: Point,

  // This goes on counting the card's turns while the strobe hides them.
  card_angle: F64,

  // The hand has been through these since the last wipe, and may turn several corners in a tick.
  route: List<Point> = [],
}

// Sets the sponge down, where it soaks up what's under it at once.
pub fn Sponge.press(edit machine: Machine, position: Point) -> Sponge {
  claim is_only_wiped(old machine.card, machine.card)

  sponge = Sponge { position, card_angle: machine.angle }
  machine.card.soak_up([sponge.landing()])
  sponge
}

// No paint has been added to the card or moved on it, and its dry paint is as it was.
spec fn is_only_wiped(before: Card, after: Card) -> Bool {
  after.poured == before.poured
    and same_dry_paint(before.film, after.film)
    and after.flung >= before.flung
    and after.drops.size <= before.drops.size
    and every cell, units in after.film.wet { units == 0 or units == before.film.wet[cell] }
}

// Where on the card the sponge is.
pub fn Sponge.landing(self) -> Point { @position.turned(-@card_angle) }

pub fn Sponge.move_to(edit self, position: Point) { @route.push(position) }

// Wipes the path of the tick that the machine has just made. Coming after the paint has run, it
// leaves nothing of a drop that has run in under the sponge.
pub fn Sponge.keep_up(edit self, edit machine: Machine) {
  claim is_only_wiped(old machine.card, machine.card)

  machine.card.soak_up(@travel(turn_at(machine.spin)))

  // If the strobe goes off or the card stops during a wipe, the card is seen where the sponge knows
  // it to be.
  if not machine.hides_turning() { machine.angle = @card_angle.floor_mod(tau) }
}

// Wipes what's left of the route, since there won't be another tick for it.
pub fn Sponge.lift(edit self, edit card: Card) {
  claim is_only_wiped(old card, card)

  card.soak_up(@travel(0.0))
}

// Follows the route while the card turns by `turn`, and returns the places on the card to dab.
fn Sponge.travel(edit self, turn: F64) -> List<Point> {
  if @route.is_empty() { @route.push(@position) }
  leg_turn = turn / F64(@route.size)
  var places = List<Point>()
  for corner in replace(edit @route, []) {
    // The path over the card is no longer than the hand's move and the card's turn together.
    length =
      @position.distance_to(corner) + leg_turn.abs() * max(@position.length(), corner.length())
    dabs = (length / dab_spacing + 1.0).to_int() else panic("the hand's position isn't a number")
    for dab in 1..=dabs {
      share = F64(dab) / F64(dabs)
      places.push(@position.toward(corner, share).turned(-(@card_angle + leg_turn * share)))
    }

    @position = corner
    @card_angle += leg_turn
  }

  places
}

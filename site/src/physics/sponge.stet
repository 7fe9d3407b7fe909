// A sponge that's pressed down, and the path that it wipes on the turning card.
import ./card { Card }
import ./contact { Contact }
import ./geometry { Point }

// The sponge is dabbed along its path at most this many cells apart. The nicks that this leaves in
// a wipe's edge are less than a hundredth of a cell deep.
const dab_spacing = 1.0

pub type Sponge {
  // The hand has been through these since the last tick, and may turn several corners in one.
  route: List<Point> = [],

  // The places on the card that the sponge has passed over, and has yet to soak up.
  dabs: List<Point>,
}

pub fn Sponge.new(contact: Contact) -> Sponge { Sponge { dabs: [contact.landing()] } }

pub fn Sponge.move_to(edit self, position: Point) { @route.push(position) }

// Takes the contact along the hand's route, while the card turns by `turn`.
pub fn Sponge.follow_route(edit self, edit contact: Contact, turn: F64) {
  if @route.is_empty() { @route.push(contact.position) }
  leg_turn = turn / F64(@route.size)
  for corner in replace(edit @route, []) {
    // The path over the card is no longer than the hand's move and the card's turn together.
    from = contact.position
    length = from.distance_to(corner) + leg_turn.abs() * max(from.length(), corner.length())
    count = (length / dab_spacing + 1.0).to_int() else panic("the hand's position isn't a number")
    for dab in 1..=count {
      @dabs.push(contact.landing_on_way(corner, leg_turn, F64(dab) / F64(count)))
    }

    contact.move_to(corner, leg_turn)
  }
}

pub fn Sponge.soak(edit self, edit card: Card) { card.soak_up(replace(edit @dabs, [])) }

// The place where the bottle's stream or the sponge meets the turning card.
import ./geometry { Point }

pub type Contact {
  // This is in the room, which doesn't turn with the card.
  pub readonly position: Point,

  // This goes on counting the card's turns while the strobe hides them.
  pub readonly card_angle: F64,
}

pub fn Contact.new(position: Point, card_angle: F64) -> Contact { Contact { position, card_angle } }

// Where on the card it is.
pub fn Contact.landing(self) -> Point { @position.turned(-@card_angle) }

// Where on the card it would be after a share of this move.
pub fn Contact.landing_on_way(self, destination: Point, turn: F64, share: F64) -> Point {
  @position.toward(destination, share).turned(-(@card_angle + turn * share))
}

// The hand moves to `destination` while the card turns by `turn`.
pub fn Contact.move_to(edit self, destination: Point, turn: F64) {
  @position = destination
  @card_angle += turn
}

// The spinner: a motor that turns the card under a bottle or a sponge, a tick at a time.
import math { tau }
import ./bottle { Bottle, Stream }
import ./card { Card, runners_among, stayed_put, ticks_to_dry_out, units_in }
import ./contact { Contact }
import ./drop { Drop }
import ./film { keeps_dry_paint, none_taken, same_dry_paint }
import ./geometry { Point }
import ./grip { Spin }
import ./sponge { Sponge }

pub const ticks_a_second = 60

// The speed changes by this many turns a minute on each tick.
const acceleration = 9
const braking = 3

// What's touching the card, if anything is.
pub type Tool = lifted | pouring(Contact, Stream) | wiping(Contact, Sponge)

pub data Machine {
  card: Card = Card(),
  spin: Spin = 0,

  // How far the card is seen to have turned. Under the strobe it seems to stand still.
  angle: F64 = 0.0,
  is_strobing: Bool = false,
  tool: Tool = :lifted,
}

// The angle that the card turns through in one tick.
pub fn turn_at(spin: Spin) -> F64 { tau * F64(spin) / 60.0 / F64(ticks_a_second) }

// `bottle` is none unless one is being squeezed. Returns the drops that flew off.
pub fn Machine.tick(edit self, wanted_spin: Spin, bottle: Bottle?) -> List<Drop> {
  claim @card.poured == old @card.poured + (bottle?.nozzle.flow else 0)

  // With no bottle to miss the card, the only paint that's flung is the drops that leave the rim.
  claim every drop in result { not drop.position.is_on_card() }
  claim @card.flung >= old @card.flung + units_in(result)
  claim if bottle is none { @card.flung == old @card.flung + units_in(result) }

  // Whatever is poured and however the card spins, dry paint keeps its place and its color.
  claim keeps_dry_paint(old @card.film, @card.film)

  // Paint stays put unless it overcomes its grip, at the speed that the card has really reached.
  claim if bottle is none and (old @card).is_held(@spin) { stayed_put(old @card, @card) }
  claim result.size <= runners_among(old @card.drops, @spin)
  claim min(old @spin, wanted_spin) <= @spin <= max(old @spin, wanted_spin)

  // On a stopped card, nothing runs and no paint leaves a cell, even under the bottle.
  claim if @spin == 0 {
    @card.drops.is_empty() and result.is_empty() and none_taken(old @card.film, @card.film)
  }

  // A card that's left alone gets a tick nearer to drying out, and is dry once it's there.
  claim @card.steady_spin == wanted_spin
  claim if bottle is none and wanted_spin == old @card.steady_spin {
    @card.ticks_left_alone == old @card.ticks_left_alone + 1
  }

  claim if @card.ticks_left_alone >= ticks_to_dry_out { @card.wet_units() == 0 }

  @spin = next_spin(@spin, wanted_spin)
  turn = turn_at(@spin)
  if bottle is some(squeezed) { @pour(squeezed, turn) } else { @end_stream() }
  if edit @tool is :wiping(contact, sponge) { sponge.follow_route(edit contact, turn) }
  @show_turn(turn)
  flown = @card.flow(@spin)
  @card.air()
  @card.age(wanted_spin)
  flown
}

// The strobe hides the turning, but a stopped card has none to hide. If the strobe goes off or the
// card stops during a press, the picture jumps to where the tool's contact knows the card to be.
fn Machine.show_turn(edit self, turn: F64) {
  if @is_strobing and @spin != 0 { return }
  angle = match @tool {
    :lifted => @angle + turn
    :pouring(contact, _) | :wiping(contact, _) => contact.card_angle
  }

  @angle = angle.floor_mod(tau)
}

fn Machine.pour(edit self, bottle: Bottle, turn: F64) {
  if @tool is not :pouring(_, _) { @tool = :pouring(Contact(bottle.position, @angle), Stream()) }
  if edit @tool is :pouring(contact, stream) { stream.pour(edit @card, edit contact, bottle, turn) }
}

// The next paint that's poured won't be joined to the last by a line.
pub fn Machine.end_stream(edit self) {
  if @tool is :pouring(_, _) { @tool = :lifted }
}

// Where on the card the stream lands, if there is one.
pub fn Machine.stream_landing(self) -> Point? {
  if @tool is :pouring(contact, _) { contact.landing() } else { none }
}

// Where on the card the sponge is, if it's down.
pub fn Machine.sponge_landing(self) -> Point? {
  if @tool is :wiping(contact, _) { contact.landing() } else { none }
}

// No paint has been added to the card or moved on it, and its dry paint is as it was.
spec fn is_only_wiped(before: Card, after: Card) -> Bool {
  after.poured == before.poured
    and same_dry_paint(before.film, after.film)
    and after.flung >= before.flung
    and after.drops.size <= before.drops.size
    and every cell, units in after.film.wet { units == 0 or units == before.film.wet[cell] }
}

// Sets the sponge down, where it soaks up what's under it at once.
pub fn Machine.press_sponge(edit self, position: Point) {
  claim is_only_wiped(old @card, @card)

  contact = Contact(position, @angle)
  @tool = :wiping(contact, Sponge(contact))
  @wipe()
}

pub fn Machine.move_sponge(edit self, position: Point) {
  if edit @tool is :wiping(_, sponge) { sponge.move_to(position) }
}

// Soaks up what the sponge has passed over. This follows each tick, so it comes after the paint has
// run, and leaves nothing of a drop that has run in under the sponge.
pub fn Machine.wipe(edit self) {
  claim is_only_wiped(old @card, @card)

  if edit @tool is :wiping(_, sponge) { sponge.soak(edit @card) }
}

// This wipes what's left of the route first, since there won't be another tick for it.
pub fn Machine.lift_sponge(edit self) {
  claim is_only_wiped(old @card, @card)

  if edit @tool is :wiping(contact, sponge) {
    sponge.follow_route(edit contact, 0.0)
    sponge.soak(edit @card)
    @tool = :lifted
  }
}

// The page ticks as its frames come, and doesn't call this. It's here to state a rule about ticks:
// whatever is on the card, it's dry a minute after the last pour and the last choice of a speed.
pub fn Machine.leave_for_a_minute(edit self, wanted_spin: Spin) {
  claim @card.wet_units() == 0

  for done in 0..60 * ticks_a_second {
    invariant done == 0 or (@card.steady_spin == wanted_spin and @card.ticks_left_alone >= done - 1)

    _ = @tick(wanted_spin, none)
  }
}

fn next_spin(spin: Spin, wanted: Spin) -> Spin {
  claim min(spin, wanted) <= result <= max(spin, wanted)
  claim spin == wanted or result != spin

  // A card that's reversing never counts as stopped, or the strobe's picture would jump.
  claim result != 0 or wanted == 0

  is_slowing = (wanted - spin) * spin < 0
  step = if is_slowing { braking } else { acceleration }
  next = spin + (wanted - spin).clamp(-step, step)
  if next == 0 { wanted.sign() } else { next }
}

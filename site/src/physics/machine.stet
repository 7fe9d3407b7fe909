// The spinner: a motor that turns the card under a bottle, a tick at a time.
import math { tau }
import ./bottle { Bottle, Stream }
import ./card { Card, runners_among, stayed_put, ticks_to_dry_out, units_in }
import ./drop { Drop }
import ./film { keeps_dry_paint, none_taken }
import ./grip { Spin }

pub const ticks_a_second = 60

// The speed changes by this many turns a minute on each tick.
const acceleration = 9
const braking = 3

pub data Machine {
  card: Card = Card(),
  spin: Spin = 0,

  // How far the card is seen to have turned. Under the strobe it seems to stand still.
  angle: F64 = 0.0,
  is_strobing: Bool = false,
  stream: Stream? = none,
}

// The angle that the card turns through in one tick.
pub fn turn_at(spin: Spin) -> F64 { tau * F64(spin) / 60.0 / F64(ticks_a_second) }

// A stopped card has no turning for the strobe to hide.
pub fn Machine.hides_turning(self) -> Bool { @is_strobing and @spin != 0 }

// `bottle` is none unless one is being squeezed. Returns the drops that flew off.
pub fn Machine.tick(edit self, wanted_spin: Spin, bottle: Bottle?) -> List<Drop> {
  claim @card.poured == old @card.poured + (bottle?.nozzle.flow else 0)

  // With no bottle to miss the card, the only paint that's flung is the drops that leave the rim.
  claim every drop in result { not drop.position.is_on_card() }
  claim @card.flung >= old @card.flung + units_in(result)
  claim if bottle is none { @card.flung == old @card.flung + units_in(result) }

  // Whatever is poured and however the card spins, dry paint keeps its place and its color.
  claim keeps_dry_paint(old @card.film, @card.film)

  // Paint stays put unless it overcomes its grip, at the speed that the card has really reached.
  claim if bottle is none and (old @card).is_held(@spin) { stayed_put(old @card, @card) }
  claim result.size <= runners_among(old @card.drops, @spin)
  claim min(old @spin, wanted_spin) <= @spin <= max(old @spin, wanted_spin)

  // On a stopped card, nothing runs and no paint leaves a cell, even under the bottle.
  claim if @spin == 0 {
    @card.drops.is_empty() and result.is_empty() and none_taken(old @card.film, @card.film)
  }

  // A card that's left alone gets a tick nearer to drying out, and is dry once it's there.
  claim @card.steady_spin == wanted_spin
  claim if bottle is none and wanted_spin == old @card.steady_spin {
    @card.ticks_left_alone == old @card.ticks_left_alone + 1
  }

  claim if @card.ticks_left_alone >= ticks_to_dry_out { @card.wet_units() == 0 }

  @spin = next_spin(@spin, wanted_spin)
  turn = turn_at(@spin)
  if bottle is some(squeezed) {
    var stream = @stream else Stream(squeezed.position, @angle)
    stream.pour(edit @card, squeezed, turn)
    @stream = stream
  } else {
    @stream = none
  }

  // If the strobe goes off or the card stops during a pour, the card is seen where the stream knows
  // it to be.
  if not @hides_turning() {
    @angle = (@stream?.card_angle else (@angle + turn)).floor_mod(tau)
  }

  flown = @card.flow(@spin)
  @card.air()
  @card.age(wanted_spin)
  flown
}

// The page ticks as its frames come, and doesn't call this. It's here to state a rule about ticks:
// whatever is on the card, it's dry a minute after the last pour and the last choice of a speed.
pub fn Machine.leave_for_a_minute(edit self, wanted_spin: Spin) {
  claim @card.wet_units() == 0

  for done in 0..60 * ticks_a_second {
    invariant done == 0 or (@card.steady_spin == wanted_spin and @card.ticks_left_alone >= done - 1)

    _ = @tick(wanted_spin, none)
  }
}

fn next_spin(spin: Spin, wanted: Spin) -> Spin {
  claim min(spin, wanted) <= result <= max(spin, wanted)
  claim spin == wanted or result != spin

  // A card that's reversing never counts as stopped, or the strobe's picture would jump.
  claim result != 0 or wanted == 0

  is_slowing = (wanted - spin) * spin < 0
  step = if is_slowing { braking } else { acceleration }
  next = spin + (wanted - spin).clamp(-step, step)
  if next == 0 { wanted.sign() } else { next }
}

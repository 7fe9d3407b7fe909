// Moves a pass's drips apart, where they would run together.
import ../physics/drop { gathering_radius }
import ../physics/geometry { card_radius, turn_between }
import ../physics/grip { Spin }
import ./drip { Drip, Piece, nudge, tolerance }
import ./forecast { stretch_of }

// A drop may come to rest this many cells past its forecast.
const overrun = 5.0

// No drip needs this much room, so most pairs of drips can be passed over quickly.
const ample_room = 25.0

// A drip needs about this much room beside another drop's path.
const usual_room = 15.0

// The smallest drip's puddle just fits on the card this far out.
const furthest_drip = card_radius - 4.0

// Each drip moves out along its piece until it has room, and is left out if it finds none. Drips
// take their places from the spindle outward, and in the order that they were sketched.
pub fn spaced_drips(take pieces: List<Piece>, spin: Spin) -> List<Drip> {
  claim every drip in result { drip.is_aimed() }

  var drips = List<Drip?>(), placed = List<Drip>(), waiting = Heap<(F64, Size)>()
  for index, piece in pieces {
    drips.push(none)

    // This is rounded so that the copies of a stroke count as equally far out.
    waiting.push((piece.inner.round(), index), (a, b) => a < b)
  }

  while waiting.pop((a, b) => a < b) is some((distance, index)) {
    invariant every slot in drips { slot?.is_aimed() else true }

    edit piece = pieces[index]
    drip = piece.aim(spin)

    // A drip that's in the way is most likely among the last that were placed.
    if placed.find_last_where(other => crowds(other, drip)) is none {
      placed.push(drip)
      drips[index] = drip
    } else if piece.inner + nudge <= min(piece.outer, card_radius - tolerance) {
      piece.inner += nudge
      waiting.push((distance + nudge, index), (a, b) => a < b)
    } else if piece.tip_phase.take() is some(phase) {
      // The very tip may still have room, if it's beside the track or near the rim.
      piece.track.phase = phase
      piece.inner = max(piece.inner, min(piece.outer, furthest_drip))
      waiting.push((max(distance, piece.inner.round()), index), (a, b) => a < b)
    }
  }

  drips.filter_map(drip => drip)
}

// About how far one of the two drips would have to move outward to make room for the other. It's
// only 0 if neither would move.
pub fn length_lost(one: Drip, other: Drip) -> F64 {
  // Drips take their places by rounded distances, so within a cell either may be the first.
  is_crowded = (one.start <= other.start + 1.0 and crowds(one, other))
    or (other.start <= one.start + 1.0 and crowds(other, one))
  if not is_crowded { return 0.0 }
  turn = turn_between(one.track.phase, other.track.phase).abs()
  clear_from = usual_room * stretch_of(one.track.twist) / turn
  max(min(clear_from, min(one.end, other.end)) - max(one.start, other.start), nudge)
}

// Whether either drop would take paint from the other's puddle, as it forms or as it runs by.
fn crowds(nearer: Drip, further: Drip) -> Bool {
  if further.start > nearer.end + ample_room { return false }
  turn = turn_between(nearer.track.phase, further.track.phase).abs()
  aside = turn * further.start / stretch_of(nearer.track.twist)
  if aside > ample_room { return false }

  puddle = further.drop().settled_radius()
  widest = max(puddle, nearer.drop().settled_radius())
  is_near = nearer.position().distance_to(further.position()) < gathering_radius + widest
  is_in_path = further.start - puddle < nearer.end + overrun
    and aside - puddle < spread_at(nearer, further.start)
  is_near or is_in_path
}

// How far from its track the drop may touch paint. It shrinks as it goes, but its aim gets worse.
fn spread_at(drip: Drip, distance: F64) -> F64 {
  share_left = max(drip.end - distance, 0.0) / (drip.end - drip.start)
  drip.drop().radius() * share_left.sqrt() + distance / drip.start
}

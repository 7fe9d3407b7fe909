// A drip, and the piece of a ray that it's aimed along.
import ../physics/color { Color }
import ../physics/drop { Drop }
import ../physics/geometry { Point, card_radius }
import ../physics/grip { Spin }
import ./forecast { Track, radius_to_run, reach_of, units_for }

// A piece of a ray may stray this many cells from its track.
pub const tolerance = 10.0

// Even a piece that goes straight round the card gets a drip that runs this far.
const shortest_run = 36.0

// A drop sets off up to a cell beside its track, and that error grows with its distance from the
// spindle. So a drop may end at most this many times as far out as it began.
const longest_throw = 6.5

// A drip that can't stay where it is moves outward by this many cells at a time.
pub const nudge = 2.0

// `start` and `end` are distances from the spindle.
pub data Drip { color: Color, units: u32, track: Track, start: F64, end: F64 }

pub fn Drip.position(self) -> Point { @track.point_at(@start) }
pub fn Drip.drop(self) -> Drop { Drop(@position(), @units, @color.tint) }

// The line that the drip is expected to paint.
pub fn Drip.path(self) -> List<Point> {
  steps = ((@end - @start) / 20.0).to_int_clamped(1, 20)
  List.filled_by(
    steps + 1,
    step => @track.point_at(@start + (@end - @start) * F64(step) / F64(steps)),
  )
}

// The drop is forecast to end at most 6.5 times as far out as it begins.
pub spec fn Drip.is_aimed(self) -> Bool { @end <= 6.5 * @start }

// The stretch of a track that one drip is to paint, between two distances from the spindle.
// `tip_phase` is that of the track through its outermost point, until that has been tried.
pub data Piece {
  color: Color,
  track: Track,
  inner: F64,
  outer: F64,
  tip_phase: F64? = none,
  cost: F64 = 0.0,
}

fn Piece.drip(self, spin: Spin) -> Drip {
  radius = radius_to_run(@inner, max(@outer, @inner + shortest_run), spin)
  reach = min(reach_of(radius, @inner, spin), card_radius)
  Drip { color: @color, units: units_for(radius), track: @track, start: @inner, end: reach }
}

// Gives up as much of the inner end as is too near the spindle to aim from, and returns the drip.
pub fn Piece.aim(edit self, spin: Spin) -> Drip {
  claim result.is_aimed()

  loop {
    drip = @drip(spin)
    if drip.end <= longest_throw * drip.start { return drip }
    @inner += nudge
  }
}

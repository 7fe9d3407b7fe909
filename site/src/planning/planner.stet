// Chooses the drips and the spin that come closest to the strokes of one pass.
//
// All the drops on one spin follow tracks of the same shape. So for each spin, the planner cuts the
// rays into pieces that each lie along one track, and gives each piece a drip. The spin that needs
// the fewest drips and misses by the least wins. Then its drips are moved apart, where they would
// run together.
import ../physics/color { Color }
import ../physics/drop { Drop, gathering_radius }
import ../physics/geometry { Point, card_radius, turn_between }
import ../physics/grip { Spin, top_speed }
import ./forecast { Track, radius_to_run, reach_of, stretch_of, twist_at, units_for }
import ./sketch { Sketch, Stroke }

// A piece of a ray may stray this many cells from its track.
const tolerance = 10.0

// Drops run straight at this speed, so nothing is gained by going slower.
const slowest = 100

// The spins that are tried, from the slowest up. A gear is a place in this list.
const spins: List<Spin> = spins_to_try()

pub type Gear = Int where 0 <= it < spins.size
const gears: List<Gear> = List.filled_by(spins.size, gear => gear)

// Even a piece that goes straight round the card gets a drip that runs this far.
const shortest_run = 36.0

// A drop may come to rest this many cells past its forecast.
const overrun = 5.0

// No drip needs this much room, so most pairs of drips can be passed over quickly.
const ample_room = 25.0

// A drip needs about this much room beside another drop's path.
const usual_room = 15.0

// A drop sets off up to a cell beside its track, and that error grows with its distance from the
// spindle. So a drop may end at most this many times as far out as it began.
const longest_throw = 6.5

// A drip that can't stay where it is moves outward by this many cells at a time.
const nudge = 2.0

// The smallest drip's puddle just fits on the card this far out.
const furthest_drip = card_radius - 4.0

// One more drip is as bad as missing a point of the sketch by this many cells.
const cost_of_drip = 120.0

// `start` and `end` are distances from the spindle.
pub data Drip { color: Color, units: u32, track: Track, start: F64, end: F64 }

// Drips on the stopped card, and then one spin.
pub data Pass { spin: Spin, drips: List<Drip> }

pub fn Drip.position(self) -> Point { @track.point_at(@start) }
pub fn Drip.drop(self) -> Drop { Drop(@position(), @units, @color.tint) }

// The line that the drip is expected to paint.
pub fn Drip.path(self) -> List<Point> {
  steps = ((@end - @start) / 20.0).to_int_clamped(1, 20)
  List.filled_by(
    steps + 1,
    step => @track.point_at(@start + (@end - @start) * F64(step) / F64(steps)),
  )
}

// A point of the sketch, in the terms that a track uses.
data Sample { distance: F64, log_distance: F64, angle: F64 }
data SampledRay { color: Color, samples: List<Sample> }

// The stretch of a track that one drip is to paint, between two distances from the spindle.
// `tip_phase` is that of the track through its outermost point, until that has been tried.
data Piece {
  color: Color,
  track: Track,
  inner: F64,
  outer: F64,
  tip_phase: F64? = none,
  cost: F64 = 0.0,
}

// How badly a spin suits some strokes. `extra_runs` is how many more they're cut into than when
// each is sketched alone, and counts for more than any cost.
pub data Misfit { extra_runs: Int = 0, cost: F64 = 0.0 }
pub Misfit is Ordered

data Attempt { pieces: List<Piece>, misfit: Misfit }

// A stroke with its copies, and its attempt in each gear. Strokes are numbered as they were drawn.
pub type Fit { pub readonly number: Size, attempts: List<Attempt> }

// Strokes that share a pass, in the order that they were drawn.
pub type Group = List<Frozen<Fit>>

// The drop is forecast to end at most 6.5 times as far out as it begins.
pub spec fn Drip.is_aimed(self) -> Bool { @end <= 6.5 * @start }

pub fn fit_strokes(sketch: Sketch) -> Group {
  strokes = sketch.rays_by_stroke()
  List.filled_by(strokes.size, number => {
    rays = strokes[number].map(sampled)
    var attempts = spins.map(spin => attempt(rays, spin))
    runs_alone = attempts[best_gear(gear => attempts[gear].misfit)].pieces.size
    for edit tried in attempts {
      tried.misfit.extra_runs = max(tried.pieces.size - runs_alone, 0)
    }

    Frozen.of(Fit { number, attempts })
  })
}

pub fn Fit.misfit(self, gear: Gear) -> read Misfit { @attempts[gear].misfit }

pub fn Fit.is_choosy(self) -> Bool { @attempts.any(tried => tried.misfit.extra_runs > 0) }

pub fn misfit_of(strokes: Group, gear: Gear) -> Misfit {
  var total = Misfit {}
  for stroke in strokes {
    total.extra_runs += stroke.misfit(gear).extra_runs
    for piece in stroke.attempts[gear].pieces { total.cost += piece.cost }
  }

  total
}

// In a tie, the slower gear wins.
pub fn best_gear<T: Ordered>(badness: fn(Gear) -> T) -> Gear {
  gears.min_by(badness) else panic("there are gears")
}

pub fn gear_for(strokes: Group) -> Gear { best_gear(gear => misfit_of(strokes, gear)) }

pub fn pass_for(strokes: [Frozen<Fit>], gear: Gear) -> Pass {
  claim every drip in result.drips { drip.is_aimed() }

  pieces = strokes.flat_map(stroke => stroke.attempts[gear].pieces)
  Pass { spin: spins[gear], drips: spaced_drips(pieces, spins[gear]) }
}

fn spins_to_try() -> List<Spin> {
  var all: List<Spin> = [slowest]
  for speed in slowest + 5..=top_speed by 5 { all.extend([speed, -speed]) }
  all
}

// Each angle is within half a turn of the one before, so that they don't jump at nine o'clock.
fn sampled(ray: Stroke) -> SampledRay {
  var samples = List<Sample>(), angle = 0.0
  for point in ray.points {
    angle += turn_between(angle, point.angle())
    samples.push(Sample { distance: point.length(), log_distance: point.length().ln(), angle })
  }

  SampledRay { color: ray.color, samples }
}

fn attempt(rays: [SampledRay], spin: Spin) -> Attempt {
  twist = twist_at(spin)
  var pieces = List<Piece>(), cost = 0.0
  for ray in rays {
    var first = 0
    while first < ray.samples.size {
      (count, track) = fit_track(ray.samples[first..], twist)
      samples = ray.samples[first..first + count]
      var piece = piece_of(samples, ray.color, track)
      drip = piece.aim(spin)
      piece.cost = cost_of_drip + total_miss(samples, drip)
      cost += piece.cost
      pieces.push(piece)
      first += count
    }
  }

  Attempt { pieces, misfit: Misfit { cost } }
}

fn phase_of(sample: Sample, twist: F64) -> F64 { sample.angle - twist * sample.log_distance }

// Finds how many of the first samples can share a track, and the track that suits them best.
fn fit_track(samples: [Sample], twist: F64) -> (Size, Track) {
  require not samples.is_empty()

  var count = 0, lowest = -F64.infinity(), highest = F64.infinity()
  var weighted_phases = 0.0, weights = 0.0
  for sample in samples {
    phase = phase_of(sample, twist)
    slack = tolerance * stretch_of(twist) / sample.distance
    if phase + slack < lowest or phase - slack > highest { break }
    lowest = max(lowest, phase - slack)
    highest = min(highest, phase + slack)

    // The same error in angle is a wider miss further out.
    weighted_phases += phase * sample.distance * sample.distance
    weights += sample.distance * sample.distance
    count += 1
  }

  (count, Track { phase: min(max(weighted_phases / weights, lowest), highest), twist })
}

fn piece_of(samples: [Sample], color: Color, track: Track) -> Piece {
  var inner = card_radius - tolerance, tip = samples[0]
  for sample in samples {
    inner = min(inner, sample.distance)
    if sample.distance > tip.distance { tip = sample }
  }

  Piece { color, track, inner, outer: tip.distance, tip_phase: phase_of(tip, track.twist) }
}

fn Piece.drip(self, spin: Spin) -> Drip {
  radius = radius_to_run(@inner, max(@outer, @inner + shortest_run), spin)
  reach = min(reach_of(radius, @inner, spin), card_radius)
  Drip { color: @color, units: units_for(radius), track: @track, start: @inner, end: reach }
}

// Gives up as much of the inner end as is too near the spindle to aim from, and returns the drip.
fn Piece.aim(edit self, spin: Spin) -> Drip {
  claim result.is_aimed()

  loop {
    drip = @drip(spin)
    if drip.end <= longest_throw * drip.start { return drip }
    @inner += nudge
  }
}

// Adds up how far the drip's path is from each sample, and how far it runs on past them all.
fn total_miss(samples: [Sample], drip: Drip) -> F64 {
  var miss = 0.0, furthest = 0.0
  for sample in samples {
    off_track = (phase_of(sample, drip.track.twist) - drip.track.phase).abs() * sample.distance
    miss += off_track / stretch_of(drip.track.twist) + max(sample.distance - drip.end, 0.0)
    furthest = max(furthest, sample.distance)
  }

  miss + max(drip.end - furthest, 0.0)
}

// Each drip moves out along its piece until it has room, and is left out if it finds none. Drips
// take their places from the spindle outward, and in the order that they were sketched.
fn spaced_drips(take pieces: List<Piece>, spin: Spin) -> List<Drip> {
  claim every drip in result { drip.is_aimed() }

  var drips = List<Drip?>(), placed = List<Drip>(), waiting = Heap<(F64, Size)>()
  for index, piece in pieces {
    drips.push(none)

    // This is rounded so that the copies of a stroke count as equally far out.
    waiting.push((piece.inner.round(), index), (a, b) => a < b)
  }

  while waiting.pop((a, b) => a < b) is some((distance, index)) {
    invariant every slot in drips { slot?.is_aimed() else true }

    edit piece = pieces[index]
    drip = piece.aim(spin)

    // A drip that's in the way is most likely among the last that were placed.
    if placed.find_last_where(other => other.crowds(drip)) is none {
      placed.push(drip)
      drips[index] = drip
    } else if piece.inner + nudge <= min(piece.outer, card_radius - tolerance) {
      piece.inner += nudge
      waiting.push((distance + nudge, index), (a, b) => a < b)
    } else if piece.tip_phase.take() is some(phase) {
      // The very tip may still have room, if it's beside the track or near the rim.
      piece.track.phase = phase
      piece.inner = max(piece.inner, min(piece.outer, furthest_drip))
      waiting.push((max(distance, piece.inner.round()), index), (a, b) => a < b)
    }
  }

  drips.filter_map(drip => drip)
}

// About how far one of the two drips would have to move outward to make room for the other. It's
// only 0 if neither would move.
pub fn Drip.length_lost_to(self, other: Drip) -> F64 {
  // Drips take their places by rounded distances, so within a cell either may be the first.
  is_crowded = (@start <= other.start + 1.0 and @crowds(other))
    or (other.start <= @start + 1.0 and other.crowds(self))
  if not is_crowded { return 0.0 }
  turn = turn_between(@track.phase, other.track.phase).abs()
  clear_from = usual_room * stretch_of(@track.twist) / turn
  max(min(clear_from, min(@end, other.end)) - max(@start, other.start), nudge)
}

// Whether either drop would take paint from the other's puddle, as it forms or as it runs by.
fn Drip.crowds(self, further: Drip) -> Bool {
  if further.start > @end + ample_room { return false }
  turn = turn_between(@track.phase, further.track.phase).abs()
  aside = turn * further.start / stretch_of(@track.twist)
  if aside > ample_room { return false }

  puddle = further.drop().settled_radius()
  widest = max(puddle, @drop().settled_radius())
  is_near = @position().distance_to(further.position()) < gathering_radius + widest
  is_in_path =
    further.start - puddle < @end + overrun and aside - puddle < @spread_at(further.start)
  is_near or is_in_path
}

// How far from its track the drop may touch paint. It shrinks as it goes, but its aim gets worse.
fn Drip.spread_at(self, distance: F64) -> F64 {
  share_left = max(@end - distance, 0.0) / (@end - @start)
  @drop().radius() * share_left.sqrt() + distance / @start
}

// Chooses the drips and the spin that come closest to a sketch.
//
// All the drops on one spin follow tracks of the same shape. So for each spin, the planner cuts the
// rays into pieces that each lie along one track, and gives each piece a drip. The spin that needs
// the fewest drips and misses by the least wins.
import ../physics/color { Color }
import ../physics/drop { Drop }
import ../physics/geometry { Point, card_radius, turn_between }
import ../physics/grip { Spin, top_speed }
import ./forecast { Track, radius_to_run, reach_of, stretch_of, twist_at, units_for }
import ./sketch { Sketch, Stroke }

// A piece of a ray may stray this many cells from its track.
const tolerance = 10.0

// Drops run straight at this speed, so nothing is gained by going slower.
const slowest = 100

// Even a piece that goes straight round the card gets a drip that runs this far.
const shortest_run = 36.0

// One more drip is as bad as missing a point of the sketch by this many cells.
const cost_of_drip = 120.0

// `start` and `end` are distances from the spindle.
pub data Drip { color: Color, units: u32, track: Track, start: F64, end: F64 }

pub data Plan { spin: Spin, drips: List<Drip> }

pub fn Drip.position(self) -> Point { @track.point_at(@start) }
pub fn Drip.drop(self) -> Drop { Drop(@position(), @units, @color.tint) }

// The line that the drip is expected to paint.
pub fn Drip.path(self) -> List<Point> {
  steps = ((@end - @start) / 20.0).to_int_clamped(1, 20)
  List.filled_by(
    steps + 1,
    step => @track.point_at(@start + (@end - @start) * F64(step) / F64(steps)),
  )
}

// A point of the sketch, in the terms that a track uses.
data Sample { distance: F64, log_distance: F64, angle: F64 }
data SampledRay { color: Color, samples: List<Sample> }
data Attempt { plan: Plan, cost: F64 }

pub fn plan_for(sketch: Sketch) -> Plan {
  rays = sketch.rays.map(sampled)
  var best = attempt(rays, slowest)
  for speed in slowest + 5..=top_speed by 5 {
    for spin in [speed, -speed] {
      other = attempt(rays, spin)
      if other.cost < best.cost { best = other }
    }
  }

  best.plan
}

// Each angle is within half a turn of the one before, so that they don't jump at nine o'clock.
fn sampled(ray: Stroke) -> SampledRay {
  var samples = List<Sample>(), angle = 0.0
  for point in ray.points {
    angle += turn_between(angle, point.angle())
    samples.push(Sample { distance: point.length(), log_distance: point.length().ln(), angle })
  }

  SampledRay { color: ray.color, samples }
}

fn attempt(rays: [SampledRay], spin: Spin) -> Attempt {
  twist = twist_at(spin)
  var drips = List<Drip>(), cost = 0.0
  for ray in rays {
    var first = 0
    while first < ray.samples.size {
      (count, track) = fit_track(ray.samples[first..], twist)
      piece = ray.samples[first..first + count]
      drip = drip_for(piece, ray.color, track, spin)
      cost += cost_of_drip + total_miss(piece, drip)
      drips.push(drip)
      first += count
    }
  }

  Attempt { plan: Plan { spin, drips }, cost }
}

fn phase_of(sample: Sample, twist: F64) -> F64 { sample.angle - twist * sample.log_distance }

// Finds how many of the first samples can share a track, and the track that suits them best.
fn fit_track(samples: [Sample], twist: F64) -> (Size, Track) {
  require not samples.is_empty()

  var count = 0, lowest = -F64.infinity(), highest = F64.infinity()
  var weighted_phases = 0.0, weights = 0.0
  for sample in samples {
    phase = phase_of(sample, twist)
    slack = tolerance * stretch_of(twist) / sample.distance
    if phase + slack < lowest or phase - slack > highest { break }
    lowest = max(lowest, phase - slack)
    highest = min(highest, phase + slack)

    // The same error in angle is a wider miss further out.
    weighted_phases += phase * sample.distance * sample.distance
    weights += sample.distance * sample.distance
    count += 1
  }

  (count, Track { phase: min(max(weighted_phases / weights, lowest), highest), twist })
}

fn drip_for(piece: [Sample], color: Color, track: Track, spin: Spin) -> Drip {
  var start = card_radius - tolerance, end = 0.0
  for sample in piece {
    start = min(start, sample.distance)
    end = max(end, sample.distance)
  }

  radius = radius_to_run(start, max(end, start + shortest_run), spin)
  reach = min(reach_of(radius, start, spin), card_radius)
  Drip { color, units: units_for(radius), track, start, end: reach }
}

// Adds up how far the drip's path is from each sample, and how far it runs on past them all.
fn total_miss(piece: [Sample], drip: Drip) -> F64 {
  var miss = 0.0, furthest = 0.0
  for sample in piece {
    off_track = (phase_of(sample, drip.track.twist) - drip.track.phase).abs() * sample.distance
    miss += off_track / stretch_of(drip.track.twist) + max(sample.distance - drip.end, 0.0)
    furthest = max(furthest, sample.distance)
  }

  miss + max(drip.end - furthest, 0.0)
}

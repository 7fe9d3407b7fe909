// Fits each stroke to the tracks that drops follow, at every spin.
//
// All the drops on one spin follow tracks of the same shape. So for each spin, a stroke's rays are
// cut into pieces that each lie along one track. A piece is one run, and will get one drip.
import ../physics/color { Color }
import ../physics/geometry { card_radius, turn_between }
import ../physics/grip { Spin }
import ./drip { Drip, Piece, tolerance }
import ./forecast { Track, stretch_of, twist_at }
import ./gears { Gear, best_gear, spins }
import ./sketch { Sketch, Stroke }

// One more drip is as bad as missing a point of the sketch by this many cells.
const cost_of_drip = 120.0

// A point of the sketch, in the terms that a track uses.
data Sample { distance: F64, log_distance: F64, angle: F64 }
data SampledRay { color: Color, samples: List<Sample> }

// How badly a spin suits some strokes. `extra_runs` is how many more they're cut into than when
// each is sketched alone, and counts for more than any cost. `cost` is for the drips that they need
// and the cells by which those miss.
pub data Misfit { extra_runs: Int = 0, cost: F64 = 0.0 }
pub Misfit is Ordered

data Attempt { pieces: List<Piece>, misfit: Misfit }

// A stroke with its copies, and its attempt in each gear. Strokes are numbered as they were drawn.
pub type Fit { pub readonly number: Size, attempts: List<Attempt> }

// The fits of strokes that share a pass, in the order that they were drawn.
pub type Group = List<Frozen<Fit>>

pub fn fit_strokes(sketch: Sketch) -> Group {
  strokes = sketch.rays_by_stroke()
  List.filled_by(strokes.size, number => {
    rays = strokes[number].map(sampled)
    var attempts = spins.map(spin => attempt(rays, spin))
    runs_alone = attempts[best_gear(gear => attempts[gear].misfit)].pieces.size
    for edit tried in attempts {
      tried.misfit.extra_runs = max(tried.pieces.size - runs_alone, 0)
    }

    Frozen.of(Fit { number, attempts })
  })
}

pub fn Fit.pieces(self, gear: Gear) -> [Piece] { @attempts[gear].pieces }
pub fn Fit.misfit(self, gear: Gear) -> read Misfit { @attempts[gear].misfit }

pub fn Fit.is_choosy(self) -> Bool { @attempts.any(tried => tried.misfit.extra_runs > 0) }

// Each angle is within half a turn of the one before, so that they don't jump at nine o'clock.
fn sampled(ray: Stroke) -> SampledRay {
  var samples = List<Sample>(), angle = 0.0
  for point in ray.points {
    angle += turn_between(angle, point.angle())
    samples.push(Sample { distance: point.length(), log_distance: point.length().ln(), angle })
  }

  SampledRay { color: ray.color, samples }
}

fn attempt(rays: [SampledRay], spin: Spin) -> Attempt {
  twist = twist_at(spin)
  var pieces = List<Piece>(), cost = 0.0
  for ray in rays {
    var first = 0
    while first < ray.samples.size {
      (count, track) = fit_track(ray.samples[first..], twist)
      samples = ray.samples[first..first + count]
      var piece = piece_of(samples, ray.color, track)
      drip = piece.aim(spin)
      piece.cost = cost_of_drip + total_miss(samples, drip)
      cost += piece.cost
      pieces.push(piece)
      first += count
    }
  }

  Attempt { pieces, misfit: Misfit { cost } }
}

fn phase_of(sample: Sample, twist: F64) -> F64 { sample.angle - twist * sample.log_distance }

// Finds how many of the first samples can share a track, and the track that suits them best.
fn fit_track(samples: [Sample], twist: F64) -> (Size, Track) {
  require not samples.is_empty()

  var count = 0, lowest = -F64.infinity(), highest = F64.infinity()
  var weighted_phases = 0.0, weights = 0.0
  for sample in samples {
    phase = phase_of(sample, twist)
    slack = tolerance * stretch_of(twist) / sample.distance
    if phase + slack < lowest or phase - slack > highest { break }
    lowest = max(lowest, phase - slack)
    highest = min(highest, phase + slack)

    // The same error in angle is a wider miss further out.
    weighted_phases += phase * sample.distance * sample.distance
    weights += sample.distance * sample.distance
    count += 1
  }

  (count, Track { phase: min(max(weighted_phases / weights, lowest), highest), twist })
}

fn piece_of(samples: [Sample], color: Color, track: Track) -> Piece {
  var inner = card_radius - tolerance, tip = samples[0]
  for sample in samples {
    inner = min(inner, sample.distance)
    if sample.distance > tip.distance { tip = sample }
  }

  Piece { color, track, inner, outer: tip.distance, tip_phase: phase_of(tip, track.twist) }
}

// Adds up how far the drip's path is from each sample, and how far it runs on past them all.
fn total_miss(samples: [Sample], drip: Drip) -> F64 {
  var miss = 0.0, furthest = 0.0
  for sample in samples {
    off_track = (phase_of(sample, drip.track.twist) - drip.track.phase).abs() * sample.distance
    miss += off_track / stretch_of(drip.track.twist) + max(sample.distance - drip.end, 0.0)
    furthest = max(furthest, sample.distance)
  }

  miss + max(drip.end - furthest, 0.0)
}

// Formulas for where a lone drip will run on a bare card. They're far quicker than simulating it,
// and the tests hold them to the simulation.
import math { pi }
import ../physics/drop { bend_at, steepness }
import ../physics/film { whole_units }
import ../physics/geometry { Point, polar }
import ../physics/grip { Spin, thickness_held }

// A drop's trail uses it up, so that its squared radius falls by 1 over this many cells.
const cells_to_shrink = 11.3

// A larger drop would soon split.
const largest_radius = 5.7

// A drop heads at a steady angle to the outward direction, so it follows a logarithmic spiral.
// `phase` is the angle at which that crosses a circle of radius 1.
pub data Track { phase: F64, twist: F64 }

pub fn twist_at(spin: Spin) -> F64 { bend_at(spin).tan() }

pub fn Track.point_at(self, distance: F64) -> Point {
  polar(distance, @phase + @twist * distance.ln())
}

// The length of track for each cell that it goes outward.
pub fn stretch_of(twist: F64) -> F64 { (1.0 + twist * twist).sqrt() }

// The radius of the drop that runs between two distances from the spindle, as nearly as any can.
pub fn radius_to_run(start: F64, end: F64, spin: Spin) -> F64 {
  length = (end - start) * stretch_of(twist_at(spin))
  just_enough = (radius_held(end, spin).powi(2) + length / cells_to_shrink).sqrt()
  min(max(just_enough, 1.2 * radius_held(start, spin)), largest_radius)
}

// How far from the spindle a drop stops.
pub fn reach_of(radius: F64, start: F64, spin: Spin) -> F64 {
  if radius <= radius_held(start, spin) { return start }
  outward = cells_to_shrink / stretch_of(twist_at(spin))

  // Where it stops depends on the grip at that place, so this works inward from too far out.
  var end = start + radius * radius * outward
  for _ in 0..4 {
    end = start + (radius * radius - radius_held(end, spin).powi(2)) * outward
  }

  end
}

// The units to drip for a drop of this radius. The second part is the coat that stays behind.
pub fn units_for(radius: F64) -> u32 {
  whole_units(pi * steepness * radius.powi(3) + 170.0 * radius.powi(2))
}

fn radius_held(distance: F64, spin: Spin) -> F64 { thickness_held(distance, spin) / steepness }

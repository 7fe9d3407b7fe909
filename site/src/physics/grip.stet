// The rule that decides whether wet paint runs.
import ./geometry { Point }

pub const top_speed = 180

// Turns a minute. Clockwise is positive.
pub type Spin = Int where -top_speed <= it <= top_speed

// Whole cells from the spindle.
pub type Distance = Int where 0 <= it <= 400

// Thickness is units of paint to a cell. A running drop leaves a coat this thick behind it.
pub const thin_coat = 28

const grip = 110_000_000

pub fn distance_of(point: Point) -> Distance { point.length().to_int_clamped(0, 400) }

// The outward pull grows with the thickness above a thin coat, the distance, and the square of the
// spin.
pub fn overcomes_grip(thickness: u32, distance: Distance, spin: Spin) -> Bool {
  // This is the rule as README.md gives it.
  claim result == ((thickness - 28) * distance * spin * spin > 110_000_000)

  // Nothing runs on a stopped card or at its very center, and a thin coat never runs.
  claim if spin == 0 or distance == 0 or thickness <= thin_coat { not result }

  (Int(thickness) - thin_coat) * distance * (spin * spin) > grip
}

// The same rule turned round, for planning: about the thickest paint that stays put.
pub fn thickness_held(distance: F64, spin: Spin) -> F64 {
  F64(thin_coat) + F64(grip) / (distance * F64(spin * spin))
}

// Paint that runs would also run if it were thicker, further out or spun faster, either way round.
pub proof fn more_pull_never_holds_paint(
  thickness: u32,
  distance: Distance,
  spin: Spin,
  thicker: u32,
  further: Distance,
  faster: Spin,
) {
  require thicker >= thickness and further >= distance and faster.abs() >= spin.abs()
  claim if overcomes_grip(thickness, distance, spin) { overcomes_grip(thicker, further, faster) }

  prove faster * faster >= spin * spin
  prove thickness <= thin_coat
    or (Int(thicker) - thin_coat) * further >= (Int(thickness) - thin_coat) * distance
}

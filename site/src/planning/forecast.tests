import ../physics/card { Card }
import ../physics/color { Color }
import ../physics/drop { Drop }

// Drips, spins, and returns the last place where a drop was seen running.
fn simulated_tip(at: Point, units: u32, spin: Spin) -> Point {
  var card = Card(), tip = at
  card.drip(Drop(at, units, Color.red.tint))
  for _ in 0..600 {
    _ = card.flow(spin)
    for drop in card.drops {
      if drop.position.length() > tip.length() { tip = drop.position }
    }
  }

  tip
}

test "a drip stops within 12 cells of its forecast" {
  for spin in [100, -140, 180] {
    for (start, end) in [(40.0, 340.0), (60.0, 160.0), (150.0, 370.0), (250.0, 290.0)] {
      track = Track { phase: 1.0, twist: twist_at(spin) }
      radius = radius_to_run(start, end, spin)
      expect reach_of(radius, start, spin).is_near(end, 1.0)
      tip = simulated_tip(track.point_at(start), units_for(radius), spin)
      expect tip.distance_to(track.point_at(end)) < 12.0
    }
  }
}

// Chooses the spin for strokes that share a pass, and makes the pass.
//
// At Passes 2 or more, the spin that cuts the strokes into the fewest extra runs wins, and of those
// the one that costs least, in drips and in misses. At Passes 1, only the cost counts.
import ../physics/grip { Spin }
import ./drip { Drip }
import ./fitting { Fit, Group, Misfit }
import ./gears { Gear, best_gear, spins }
import ./spacing { spaced_drips }

// Drips on the stopped card, and then one spin.
pub data Pass { spin: Spin, drips: List<Drip> }

pub fn misfit_of(fits: Group, gear: Gear) -> Misfit {
  var total = Misfit {}
  for fit in fits {
    total.extra_runs += fit.misfit(gear).extra_runs
    for piece in fit.pieces(gear) { total.cost += piece.cost }
  }

  total
}

pub fn gear_for(fits: Group) -> Gear { best_gear(gear => misfit_of(fits, gear)) }

pub fn cheapest_gear(fits: Group) -> Gear { best_gear(gear => misfit_of(fits, gear).cost) }

pub fn pass_for(fits: [Frozen<Fit>], gear: Gear) -> Pass {
  claim every drip in result.drips { drip.is_aimed() }

  pieces = fits.flat_map(fit => fit.pieces(gear))
  Pass { spin: spins[gear], drips: spaced_drips(pieces, spins[gear]) }
}

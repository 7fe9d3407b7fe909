// Deals out strokes that one pass doesn't serve. It first chooses the spins that they need, and
// then uses the passes that are left to part strokes that crowd each other.
import ./drip { Drip }
import ./fitting { Fit, Group, Misfit }
import ./gears { Gear, best_gear }
import ./planner { gear_for, pass_for }
import ./spacing { length_lost }

// Choosing among all of a very large sketch's strokes would take too long.
const batch_size = 120

// A pass that's being filled. Its lists have a place for every stroke that's to be dealt.
data Tray {
  gear: Gear,
  dealt: List<Size> = [],
  dealt_drips: List<Drip> = [],

  // The drips that a stroke would have if it were by itself in this gear, and how far they'd run.
  drips: List<List<Drip>>,
  lengths: List<F64>,

  // How much of that it would lose to the strokes that have been dealt here.
  losses: List<F64>,
}

// Strokes that one pass doesn't serve always come back as two groups or more, if two are allowed.
pub fn deal(fits: Group, most_groups: Size) -> List<Group> {
  proved require most_groups >= 1
  claim result.size <= most_groups

  var trays = gears_for(fits, most_groups).map(gear => tray_for(fits, gear))
  for first in 0..fits.size by batch_size {
    var waiting: List<Size> = List.filled_by(min(batch_size, fits.size - first), at => first + at)
    for edit tray in trays { tray.add_losses(waiting, 0) }
    while waiting.min_by(index => ease_of(index, fits[index], trays)) is some(next) {
      waiting.retain(index => index != next)
      var best = best_tray(next, fits[next], trays)
      if trays[best].losses[next] > 0.0 and trays.size < most_groups {
        trays.push(tray_for(fits, trays[best].gear))
        best = trays.size - 1
      }

      trays[best].add(next, waiting)
    }
  }

  trays
    .filter(tray => not tray.dealt.is_empty())
    .map(tray => tray.dealt.sorted().map(index => fits[index]))
}

// Adds gears until every stroke has one that doesn't cut it into extra runs. After each, it swaps
// one gear at a time for a better, until none is.
fn gears_for(fits: Group, most: Size) -> List<Gear> {
  proved require most >= 1
  claim result.size <= most

  // A short stroke can go in any gear, so it has no say.
  choosy = fits.filter(fit => fit.is_choosy())
  var gears: List<Gear> = [gear_for(fits)]
  while gears.size < most and misfit_among(choosy, gears).extra_runs > 0 {
    gears.push(best_to_add(choosy, gears))
    loop {
      before = misfit_among(choosy, gears)
      for _ in 0..gears.size {
        _ = gears.remove(0)
        gears.push(best_to_add(choosy, gears))
      }

      if not (misfit_among(choosy, gears) < before) { break }
    }
  }

  gears
}

fn best_to_add(fits: Group, gears: [Gear]) -> Gear {
  best_gear(gear => misfit_among(fits, gears + [gear]))
}

// Each stroke takes whichever of the gears suits it best.
fn misfit_among(fits: Group, gears: [Gear]) -> Misfit {
  var total = Misfit {}
  for fit in fits {
    var best = gears[0]
    for gear in gears[1..] {
      if fit.misfit(gear) < fit.misfit(best) { best = gear }
    }

    total.extra_runs += fit.misfit(best).extra_runs
    total.cost += fit.misfit(best).cost
  }

  total
}

fn tray_for(fits: Group, gear: Gear) -> Tray {
  drips = fits.map(fit => pass_for([fit], gear).drips)
  lengths = drips.map(own => own.sum(drip => drip.end - drip.start))
  Tray { gear, drips, lengths, losses: List.filled(fits.size, 0.0) }
}

// The stroke that the fewest trays would serve is dealt first, and in a tie the most crowded.
fn ease_of(index: Size, fit: Fit, trays: [Tray]) -> (Int, F64) {
  var serving = 0, loss = 0.0
  for tray in trays {
    if tray.losses[index] == 0.0 and fit.misfit(tray.gear).extra_runs == 0 { serving += 1 }
    loss += tray.losses[index]
  }

  (serving, -loss)
}

// Being cut into dashes is worse than being crowded.
fn best_tray(index: Size, fit: Fit, trays: [Tray]) -> Size {
  places = List.filled_by(trays.size, place => place)
  places.min_by(place => {
    misfit = fit.misfit(trays[place].gear)
    (misfit.extra_runs, trays[place].losses[index], misfit.cost)
  }) else panic("there's always a tray")
}

fn Tray.add(edit self, added: Size, waiting: [Size]) {
  @dealt.push(added)

  // A stroke that's left out takes no room.
  if @losses[added] >= @lengths[added] { return }
  from_drip = @dealt_drips.size
  @dealt_drips.extend(@drips[added])
  @add_losses(waiting, from_drip)
}

fn Tray.add_losses(edit self, waiting: [Size], from_drip: Size) {
  for index in waiting {
    var loss = @losses[index]
    for own in @drips[index] {
      for drip in @dealt_drips[from_drip..] {
        if loss >= @lengths[index] { break }
        loss += length_lost(own, drip)
      }
    }

    @losses[index] = min(loss, @lengths[index])
  }
}

// Deals out strokes that one pass doesn't serve. It first chooses the spins that they need, and
// then uses the passes that are left to part strokes that crowd each other.
import ./planner { Drip, Fit, Gear, Group, Misfit, best_gear, gear_for, pass_for }

// Choosing among all of a very large sketch's strokes would take too long.
const batch_size = 120

// A pass that's being filled. Its lists have a place for every stroke that's to be dealt.
data Tray {
  gear: Gear,
  dealt: List<Size> = [],
  dealt_drips: List<Drip> = [],

  // The drips that a stroke would have if it were by itself in this gear, and how far they'd run.
  drips: List<List<Drip>>,
  lengths: List<F64>,

  // How much of that it would lose to the strokes that have been dealt here.
  losses: List<F64>,
}

// Strokes that one pass doesn't serve always come back as two groups or more, if two are allowed.
pub fn deal(strokes: Group, most_groups: Size) -> List<Group> {
  proved require most_groups >= 1
  claim result.size <= most_groups

  var trays = gears_for(strokes, most_groups).map(gear => tray_for(strokes, gear))
  for first in 0..strokes.size by batch_size {
    var waiting: List<Size> =
      List.filled_by(min(batch_size, strokes.size - first), at => first + at)
    for edit tray in trays { tray.add_losses(waiting, 0) }
    while waiting.min_by(index => ease_of(index, strokes[index], trays)) is some(next) {
      waiting.retain(index => index != next)
      var best = best_tray(next, strokes[next], trays)
      if trays[best].losses[next] > 0.0 and trays.size < most_groups {
        trays.push(tray_for(strokes, trays[best].gear))
        best = trays.size - 1
      }

      trays[best].add(next, waiting)
    }
  }

  trays
    .filter(tray => not tray.dealt.is_empty())
    .map(tray => tray.dealt.sorted().map(index => strokes[index]))
}

// Adds gears until every stroke has one that doesn't cut it into extra runs. After each, it swaps
// one gear at a time for a better, until none is.
fn gears_for(strokes: Group, most: Size) -> List<Gear> {
  proved require most >= 1
  claim result.size <= most

  // A short stroke can go in any gear, so it has no say.
  choosy = strokes.filter(stroke => stroke.is_choosy())
  var gears: List<Gear> = [gear_for(strokes)]
  while gears.size < most and misfit_among(choosy, gears).extra_runs > 0 {
    gears.push(best_to_add(choosy, gears))
    loop {
      before = misfit_among(choosy, gears)
      for _ in 0..gears.size {
        _ = gears.remove(0)
        gears.push(best_to_add(choosy, gears))
      }

      if not (misfit_among(choosy, gears) < before) { break }
    }
  }

  gears
}

fn best_to_add(strokes: Group, gears: [Gear]) -> Gear {
  best_gear(gear => misfit_among(strokes, gears + [gear]))
}

// Each stroke takes whichever of the gears suits it best.
fn misfit_among(strokes: Group, gears: [Gear]) -> Misfit {
  var total = Misfit {}
  for stroke in strokes {
    var best = gears[0]
    for gear in gears[1..] {
      if stroke.misfit(gear) < stroke.misfit(best) { best = gear }
    }

    total.extra_runs += stroke.misfit(best).extra_runs
    total.cost += stroke.misfit(best).cost
  }

  total
}

fn tray_for(strokes: Group, gear: Gear) -> Tray {
  drips = strokes.map(stroke => pass_for([stroke], gear).drips)
  lengths = drips.map(own => own.sum(drip => drip.end - drip.start))
  Tray { gear, drips, lengths, losses: List.filled(strokes.size, 0.0) }
}

// The stroke that the fewest trays would serve is dealt first, and in a tie the most crowded.
fn ease_of(index: Size, stroke: Fit, trays: [Tray]) -> (Int, F64) {
  var serving = 0, loss = 0.0
  for tray in trays {
    if tray.losses[index] == 0.0 and stroke.misfit(tray.gear).extra_runs == 0 { serving += 1 }
    loss += tray.losses[index]
  }

  (serving, -loss)
}

// Being cut into dashes is worse than being crowded.
fn best_tray(index: Size, stroke: Fit, trays: [Tray]) -> Size {
  places = List.filled_by(trays.size, place => place)
  places.min_by(place => {
    misfit = stroke.misfit(trays[place].gear)
    (misfit.extra_runs, trays[place].losses[index], misfit.cost)
  }) else panic("there's always a tray")
}

fn Tray.add(edit self, added: Size, waiting: [Size]) {
  @dealt.push(added)

  // A stroke that's left out takes no room.
  if @losses[added] >= @lengths[added] { return }
  from_drip = @dealt_drips.size
  @dealt_drips.extend(@drips[added])
  @add_losses(waiting, from_drip)
}

fn Tray.add_losses(edit self, waiting: [Size], from_drip: Size) {
  for index in waiting {
    var loss = @losses[index]
    for own in @drips[index] {
      for drip in @dealt_drips[from_drip..] {
        if loss >= @lengths[index] { break }
        loss += own.length_lost_to(drip)
      }
    }

    @losses[index] = min(loss, @lengths[index])
  }
}

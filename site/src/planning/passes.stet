// Shares a sketch's strokes out among passes.
//
// A stroke is served if it's cut into no more runs than when it's sketched alone, and none of its
// drips is moved or left out for another stroke's. A pass that doesn't serve all its strokes is
// split, and two passes are joined whenever one would serve them all.
import ./dealing { deal }
import ./fitting { Fit, Group, fit_strokes }
import ./gears { Gear }
import ./planner { Pass, cheapest_gear, gear_for, misfit_of, pass_for }
import ./sketch { Sketch }

// Spacing the drips of more strokes than this is slow. If its first strokes crowd each other, as is
// likely, such a group is known not to be served without spacing the rest.
const large_group = 200
const strokes_tried_first = 100

pub type PassCount = Int where 1 <= it <= 4

pub fn plan_for(sketch: Sketch, most_passes: PassCount) -> List<Pass> {
  claim result.size <= most_passes
  claim every pass in result {
    every drip in pass.drips { drip.is_aimed() }
  }

  fits = fit_strokes(sketch)
  if fits.is_empty() { return [] }

  // Extra runs are what earns a stroke a pass of its own. With no other pass to give it, the spin
  // that comes closest is best, even if another would cut the strokes into fewer runs.
  if most_passes == 1 { return [pass_for(fits, cheapest_gear(fits))] }
  shared_out(fits, most_passes).map(group => pass_for(group, gear_for(group)))
}

fn shared_out(fits: Group, most_passes: PassCount) -> List<Group> {
  claim result.size <= most_passes

  // This ends, since each round leaves more groups, or fewer strokes in those that aren't served.
  var groups: List<Group> = [fits]
  while groups.size < most_passes and groups.find_where(group => not is_served(group)) is some(at) {
    group = groups.remove(at)
    groups.append(deal(group, most_passes - groups.size))
    while join_two(edit groups) {}
  }

  groups.sorted_by(group => group[0].number)
}

fn is_served(group: Group) -> Bool {
  gear = gear_for(group)

  if group.size > large_group and not have_room(group[..strokes_tried_first], gear) { return false }
  misfit_of(group, gear).extra_runs == 0 and have_room(group, gear)
}

fn have_room(fits: [Frozen<Fit>], gear: Gear) -> Bool {
  pass_for(fits, gear).drips == fits.flat_map(fit => pass_for([fit], gear).drips)
}

// Returns false if there are no two groups that one pass would serve.
fn join_two(edit groups: List<Group>) -> Bool {
  claim groups.size <= (old groups).size

  for second in 0..groups.size {
    for first in 0..second {
      joined = in_drawn_order(groups[first], groups[second])
      if is_served(joined) {
        groups[first] = joined
        _ = groups.remove(second)
        return true
      }
    }
  }

  false
}

fn in_drawn_order(one: Group, other: Group) -> Group { (one + other).sorted_by(fit => fit.number) }

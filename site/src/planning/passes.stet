// Shares a sketch's strokes out among passes.
//
// A stroke is served if it's cut into no more runs than when it's sketched alone, and none of its
// drips is moved or left out for another stroke's. A pass that doesn't serve all its strokes is
// split, and two passes are joined whenever one would serve them all.
import ./dealing { deal }
import ./planner { Fit, Gear, Group, Pass, best_gear, fit_strokes, gear_for, misfit_of, pass_for }
import ./sketch { Sketch }

pub type PassCount = Int where 1 <= it <= 4

pub fn plan_for(sketch: Sketch, most_passes: PassCount) -> List<Pass> {
  claim result.size <= most_passes
  claim every pass in result {
    every drip in pass.drips { drip.is_aimed() }
  }

  strokes = fit_strokes(sketch)
  if strokes.is_empty() { return [] }
  if most_passes == 1 {
    return [pass_for(strokes, best_gear(gear => misfit_of(strokes, gear).cost))]
  }

  shared_out(strokes, most_passes).map(group => pass_for(group, gear_for(group)))
}

fn shared_out(strokes: Group, most_passes: PassCount) -> List<Group> {
  claim result.size <= most_passes

  // This ends, since each round leaves more groups, or fewer strokes in those that aren't served.
  var groups: List<Group> = [strokes]
  while groups.size < most_passes and groups.find_where(group => not is_served(group)) is some(at) {
    group = groups.remove(at)
    groups.append(deal(group, most_passes - groups.size))
    while join_two(edit groups) {}
  }

  groups.sorted_by(group => group[0].number)
}

fn is_served(group: Group) -> Bool {
  gear = gear_for(group)

  // In a very large group, the first strokes are likely to settle it.
  if group.size > 200 and not have_room(group[..100], gear) { return false }
  misfit_of(group, gear).extra_runs == 0 and have_room(group, gear)
}

fn have_room(strokes: [Frozen<Fit>], gear: Gear) -> Bool {
  pass_for(strokes, gear).drips == strokes.flat_map(stroke => pass_for([stroke], gear).drips)
}

// Returns false if there are no two groups that one pass would serve.
fn join_two(edit groups: List<Group>) -> Bool {
  claim groups.size <= (old groups).size

  for second in 0..groups.size {
    for first in 0..second {
      joined = in_drawn_order(groups[first], groups[second])
      if is_served(joined) {
        groups[first] = joined
        _ = groups.remove(second)
        return true
      }
    }
  }

  false
}

fn in_drawn_order(one: Group, other: Group) -> Group {
  (one + other).sorted_by(stroke => stroke.number)
}

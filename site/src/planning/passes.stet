// Shares a sketch's strokes out among passes.
//
// A stroke is served if it's cut into no more runs than when it's sketched alone, and none of its
// drips is moved or left out for another stroke's. A pass that doesn't serve all its strokes is
// split, and two passes are joined whenever one would serve them all.
import ./planner { Group, Pass, best_gear, fit_strokes, gear_for, misfit_of, pass_for, spin_in }
import ./forecast { twist_at }
import ./sketch { Sketch }

pub type PassCount = Int where 1 <= it <= 4

pub fn plan_for(sketch: Sketch, most_passes: PassCount) -> List<Pass> {
  claim result.size <= most_passes
  claim every pass in result {
    every drip in pass.drips { drip.is_aimed() }
  }

  strokes = fit_strokes(sketch)
  if strokes.is_empty() { return [] }
  if most_passes == 1 or strokes.size > most_passes {
    return [pass_for(strokes, best_gear(gear => misfit_of(strokes, gear).cost))]
  }

  shared_out(strokes, most_passes).map(group => pass_for(group, gear_for(group)))
}

fn shared_out(strokes: Group, most_passes: PassCount) -> List<Group> {
  claim result.size <= most_passes

  if is_served(strokes) { return [strokes] }
  var groups: List<Group> = strokes.map(stroke => [stroke])
  while join_two(edit groups) {}
  groups.sorted_by(group => group[0].number)
}

fn is_served(group: Group) -> Bool {
  gear = gear_for(group)
  misfit_of(group, gear).extra_runs == 0
    and pass_for(group, gear).drips == group.flat_map(stroke => pass_for([stroke], gear).drips)
}

// Of the pairs that one pass would serve, joins the one whose spins are most alike. Returns false
// if there's none.
fn join_two(edit groups: List<Group>) -> Bool {
  claim groups.size <= (old groups).size

  twists = groups.map(group => twist_at(spin_in(gear_for(group))))
  var pairs = List<(Size, Size)>()
  for second in 0..groups.size {
    for first in 0..second { pairs.push((first, second)) }
  }

  for (first, second) in pairs.sorted_by(((a, b)) => (twists[a] - twists[b]).abs()) {
    joined = in_drawn_order(groups[first], groups[second])
    if is_served(joined) {
      groups[first] = joined
      _ = groups.remove(second)
      return true
    }
  }

  false
}

fn in_drawn_order(one: Group, other: Group) -> Group {
  (one + other).sorted_by(stroke => stroke.number)
}

// Shares a sketch's strokes out among passes.
import ./planner { Pass, best_gear, fit_strokes, misfit_of, pass_for }
import ./sketch { Sketch }

pub fn plan_for(sketch: Sketch) -> List<Pass> {
  claim every pass in result {
    every drip in pass.drips { drip.is_aimed() }
  }

  strokes = fit_strokes(sketch)
  if strokes.is_empty() { return [] }
  [pass_for(strokes, best_gear(gear => misfit_of(strokes, gear).cost))]
}

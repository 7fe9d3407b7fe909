// The sketch, the stroke that's being added to it, and the plan for painting it.
import ./physics/color { Color }
import ./physics/film { Film }
import ./physics/geometry { Point }
import ./planning/passes { PassCount, plan_for }
import ./planning/sketch { Sketch, Stroke }

pub data Score { percent_painted: Int, percent_astray: Int }

// Once the sketch has been painted, `score` says how well.
pub data Pad { sketch: Sketch = Sketch(), score: Score? = none }

pub var pad = Pad {}
pub var stroke: Stroke? = none
pub var copies: Size = 8
pub var most_passes: PassCount = 3

// Whether the sketch is laid over the finished painting.
pub var is_comparing = false

// The pass whose line has been pressed, so that its drips are shown by themselves.
pub var shown_pass: Size? = none

live sketch = @pad.sketch
pub live plan = plan_for(@sketch, @most_passes)

pub live shown_drips = if @shown_pass is some(index) {
  @plan[index].drips
} else {
  @plan.flat_map(pass => pass.drips)
}

pub live is_empty = @sketch.rays.is_empty()
pub live is_painted = @pad.score is not none

pub fn set_copies(chosen: Size) { @copies = chosen }

pub fn set_most_passes(chosen: PassCount) {
  replan(() => { @most_passes = chosen })
}

pub fn set_comparing(is_on: Bool) { @is_comparing = is_on }

pub fn toggle_pass(index: Size) {
  @shown_pass = if @shown_pass == index { none } else { index }
}

// If the change makes another plan, all of that is shown.
fn replan(change: fn()) {
  before = @shown_pass.map(_ => @plan)
  change()
  if before is some(earlier) and earlier != @plan { @shown_pass = none }
}

pub fn replace_pad(take other: Pad) {
  replan(() => { @pad = other })
  @stroke = none
}

// `layers` has the film as each pass of the plan left it.
pub fn score(layers: [Film]) {
  @pad.score = Score {
    percent_painted: @sketch.percent_painted(layers),
    percent_astray: @sketch.percent_astray(layers),
  }
}

pub fn begin_stroke(at: Point, color: Color) { @stroke = Stroke { color, points: [at] } }

pub fn extend_stroke(to: Point) {
  if edit @stroke is some(stroke) { stroke.extend_to(to) }
}

pub fn take_stroke() -> Stroke? { @stroke.take() }

// Returns the pad with the stroke added. A stroke on a painted sketch begins a new one.
pub fn pad_with(added: Stroke) -> Pad {
  var grown = if @is_painted { Sketch() } else { @pad.sketch }
  grown.add(added, @copies)
  Pad { sketch: grown }
}

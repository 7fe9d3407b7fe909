// The sketch, the stroke that's being added to it, and the plan for painting it.
import ./physics/color { Color }
import ./physics/geometry { Point }
import ./planning/passes { PassCount, plan_for }
import ./planning/sketch { Sketch, Stroke }

pub data Score { percent_painted: Int, percent_astray: Int }

// Once the sketch has been painted, `score` says how well.
pub data Pad { sketch: Sketch = Sketch(), score: Score? = none }

pub var pad = Pad {}
pub var stroke: Stroke? = none
pub var copies: Size = 8
pub var most_passes: PassCount = 3

// Whether the sketch is laid over the finished painting.
pub var is_comparing = false

live sketch = @pad.sketch
pub live plan = plan_for(@sketch, @most_passes)
pub live is_empty = @sketch.rays.is_empty()
pub live is_painted = @pad.score is not none

pub fn set_copies(chosen: Size) { @copies = chosen }
pub fn set_most_passes(chosen: PassCount) { @most_passes = chosen }
pub fn set_comparing(is_on: Bool) { @is_comparing = is_on }

pub fn replace_pad(take other: Pad) {
  @pad = other
  @stroke = none
}

pub fn begin_stroke(at: Point, color: Color) { @stroke = Stroke { color, points: [at] } }

pub fn extend_stroke(to: Point) {
  if edit @stroke is some(stroke) { stroke.extend_to(to) }
}

pub fn drop_stroke() { @stroke = none }

// Returns the pad with the stroke added. A stroke on a painted sketch begins a new one.
pub fn pad_with(added: Stroke) -> Pad {
  var grown = if @is_painted { Sketch() } else { @pad.sketch }
  grown.add(added, @copies)
  Pad { sketch: grown }
}

// The controls for sketching, and what the planner has to say.
import icons { Icon }
import ./autopilot
import ./planning/passes { PassCount }
import ./planning/planner { Pass }
import ./sketchpad { Score }
import ./studio

const copy_choices: List<Size> = [1, 3, 5, 8, 12]
const pass_choices: List<PassCount> = [1, 2, 3, 4]

pub view SketchControls() {
  <div class="field">
    <span id="copies-label">"Copies"</span>
    <div class="segmented" role="group" aria-labelledby="copies-label">
      for copies in copy_choices {
        <button aria-pressed={copies == sketchpad.copies} on.click={sketchpad.set_copies(copies)}>
          "×{copies}"
        </button>
      }
    </div>
  </div>
  <div class="field">
    <span id="passes-label">"Passes"</span>
    <div class="segmented" role="group" aria-labelledby="passes-label">
      for passes in pass_choices {
        <button
          aria-pressed={passes == sketchpad.most_passes}
          disabled={autopilot.is_painting_sketch}
          on.click={sketchpad.set_most_passes(passes)}
        >
          "{passes}"
        </button>
      }
    </div>
  </div>
  <div class="plan" role="status">
    if sketchpad.pad.score is some(score) {
      {verdict(score)}
    } else if sketchpad.is_empty {
      <span class="waiting">"Sketch a ray to get its drips."</span>
    } else if sketchpad.plan is [only] {
      {summary(only)}
    } else {
      for index, pass in sketchpad.plan key index {
        <button
          class="plain pass"
          class.painting={index + 1 == autopilot.pass_number}
          aria-pressed={index == sketchpad.shown_pass}
          on.click={sketchpad.toggle_pass(index)}
        >
          "Pass {index + 1}: {summary(pass)}"
        </button>
      }
    }
  </div>
  <div class="buttons">
    <button
      disabled={sketchpad.is_empty or autopilot.is_painting_sketch}
      on.click={studio.clear_sketch()}
    >
      <Icon name={icons.eraser}/>"Clear sketch"
    </button>
    if sketchpad.is_painted {
      <button
        aria-pressed={sketchpad.is_comparing}
        on.click={sketchpad.set_comparing(not sketchpad.is_comparing)}
      >
        <Icon name={icons.eye}/>"Compare"
      </button>
    } else {
      <button
        class="primary"
        disabled={not autopilot.can_paint_sketch}
        on.click={autopilot.paint_sketch()}
      >
        <Icon name={icons.droplets}/>"Drip and spin"
      </button>
    }
  </div>
}

fn verdict(score: Score) -> Text {
  followed = "The paint followed {score.percent_painted}% of your sketch."
  if score.percent_astray == 0 { return followed }
  "{followed} {score.percent_astray}% of the paint went astray."
}

fn summary(pass: Pass) -> Text {
  drips = pass.drips.size.with_noun("drip", "drips")
  direction = if pass.spin > 0 { "clockwise" } else { "counterclockwise" }
  "{drips}, then {pass.spin.abs()} rpm {direction}."
}

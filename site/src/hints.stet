// One line under the machine, which says what to try next.
import ./autopilot
import ./cards
import ./hand
import ./sketchpad
import ./studio

pub live hint: Text = match studio.mode {
  :pour if hand.has_sponge => sponging_hint()
  :pour => pouring_hint()
  :sketch => sketching_hint()
}

fn pouring_hint() -> Text {
  if cards.is_sample {
    "This one is the machine's. Press on the card to start your own."
  } else if autopilot.is_showing {
    "Watch the bottle: it only rocks in and out, and the turning card does the rest."
  } else if studio.is_bare {
    "Press on the card to pour. Hold still for a ring, or rock in and out for petals."
  } else if studio.is_wet {
    "Add more colors, and press Whirl or raise the speed to make thick paint run."
  } else {
    "Dry paint never moves, so you can pour another layer on top."
  }
}

fn sponging_hint() -> Text {
  if cards.is_sample {
    "This one is the machine's. Pour your own, and the sponge can mop up its slips."
  } else {
    "Press the sponge on wet paint to mop it up. Dry paint stays where it is."
  }
}

fn sketching_hint() -> Text {
  if autopilot.is_painting_sketch and sketchpad.plan.size > 1 {
    "Pass {autopilot.pass_number} of {sketchpad.plan.size}"
  } else if autopilot.is_painting_sketch {
    "The machine is following the plan."
  } else if sketchpad.is_painted {
    "Sketch again to add another layer, or take a new card."
  } else if sketchpad.is_empty {
    "Drag from the middle toward the rim. Curl your rays to get a faster spin."
  } else {
    "The dots are the drips, and the dotted lines show where they should run."
  }
}

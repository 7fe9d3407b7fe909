// The person's hand above the card: what it holds, where it is, and its press.
//
// A press squeezes the bottle, sets the sponge down or sketches a stroke. Whichever it does, it
// begins in `press_at`, and ends in `end_press`.
import widgets/toasts
import ./autopilot
import ./cards
import ./physics/bottle { Bottle, Nozzle }
import ./physics/color { Color }
import ./physics/geometry { Point }
import ./planning/sketch { Stroke }
import ./sketchpad
import ./studio

// Why a press ends, and what becomes of the work that's under way. A tap is a squeeze that hasn't
// had a tick yet, and a line is finished by one more tick, which takes it as far as the hand went.
// The sponge always wipes the rest of its path.
pub table Ending | pours_tap: Bool | finishes_line: Bool | keeps_stroke: Bool {
  let_go         | true            | false               | true
  left_drum      | true            | true                | true
  canceled       | true            | false               | false
  interrupted    | false           | false               | false
}

// A bottle that's been let go can be `owed` one more tick, which pours where it was.
type Squeeze = up | just_down | down | owed(Bottle)

pub var color = Color.pink
pub var nozzle = Nozzle.medium

// The color and the nozzle are kept for when the sponge is put down.
pub var has_sponge = false

// Where the hand is in the room, unless it has left.
pub var position: Point? = none
var squeeze = Squeeze.up

pub live bottle = @position.map(position => Bottle { position, color: @color, nozzle: @nozzle })
pub live is_squeezing = @squeeze is :just_down | :down

pub fn choose_color(chosen: Color) {
  set_has_sponge(false)
  @color = chosen
}

pub fn choose_nozzle(chosen: Nozzle) {
  set_has_sponge(false)
  @nozzle = chosen
}

pub fn choose_sponge() { set_has_sponge(true) }

// A wipe can't go on as a pour, nor a pour as a wipe. A stroke is made with neither, so it goes on.
fn set_has_sponge(chosen: Bool) {
  if chosen != @has_sponge and studio.mode == :pour { end_press(:let_go) }
  @has_sponge = chosen
}

pub fn press_at(place: Point) {
  @position = place
  match studio.mode {
    :pour => start_pouring_or_wiping(place)
    :sketch => if not autopilot.is_on { start_stroke(place) }
  }
}

fn start_pouring_or_wiping(place: Point) {
  finish_tap()
  cards.make_mine()
  autopilot.yield_to_person()
  studio.end_stream()
  if @has_sponge { studio.press_sponge(place) } else { @squeeze = :just_down }
}

// A touch stops a card that's still slowing down.
fn start_stroke(place: Point) {
  studio.halt()
  sketchpad.begin_stroke(place.turned(-studio.machine.angle), @color)
}

pub fn move_to(place: Point) {
  @position = place
  if studio.is_wiping { studio.move_sponge(place) }
  sketchpad.extend_stroke(place.turned(-studio.machine.angle))
}

pub fn leave() { @position = none }

pub fn end_press(how: Ending) {
  studio.lift_sponge()
  @squeeze = match (@squeeze, @bottle) {
    (:just_down, some(bottle)) if how.pours_tap => :owed(bottle)
    (:down, some(bottle)) if how.finishes_line => :owed(bottle)
    (:owed(bottle), _) if how.pours_tap => :owed(bottle)
    else => :up
  }

  stroke = sketchpad.take_stroke() else return
  if how.keeps_stroke { add_to_sketch(stroke) }
}

fn add_to_sketch(stroke: Stroke) {
  pad = sketchpad.pad_with(stroke) catch refusal {
    toasts.show(match refusal {
      :too_short => "Drag across the card to sketch a ray."
      :full => "That's more than one sketch can hold. Try a shorter line, or fewer copies."
    })

    return
  }

  cards.make_mine()
  sketchpad.replace_pad(pad)
}

// On a slow page, the last tap may not have had its tick yet, and the next step would leave it out.
pub fn finish_tap() {
  if @squeeze is :owed(_) { _ = studio.tick() }
}

// Returns the bottle if it pours on this tick.
pub fn tick() -> Bottle? {
  (next, pouring): (Squeeze, Bottle?) = match @squeeze {
    :up => (:up, none)
    :just_down | :down => (:down, @bottle)
    :owed(bottle) => (:up, bottle)
  }

  @squeeze = next
  pouring
}

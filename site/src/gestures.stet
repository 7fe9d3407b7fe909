// Turns the pointer, the wheel and the keys on the canvas into movements of the hand.
import browser
import ./drawing/drum { room_size }
import ./hand { Ending }
import ./physics/geometry { Point }
import ./speed
import ./studio

// The presser is the button, finger or key that's being held down, and the hand's press is what
// that does to the card. The two begin together, but Undo, another mode or another tool can end the
// press while the presser is still held. Then nothing more is done until it's let go and pressed
// again.
type Presser = pointer(id: Int) | space_bar

// An arrow key moves the hand this many cells.
const key_step = 10.0

// Only what pressed first is followed, so that a second finger doesn't drag the stream about.
var presser: Presser? = none

// The pointer that the hand is under, unless the keys have moved the hand or it has left.
var leading_pointer: Int? = none

fn position_of(event: PointerEvent) -> Point {
  Point { x: event.x / event.width - 0.5, y: event.y / event.height - 0.5 } * F64(room_size)
}

fn start_press(by: Presser, position: Point) {
  if @presser is not none { return }
  @presser = by
  if by is :pointer(id) { @leading_pointer = id }
  hand.press_at(position)
}

fn release(by: Presser, how: Ending) {
  if @presser != by { return }
  @presser = none
  hand.end_press(how)
}

fn release_any() {
  if @presser is some(by) { release(by, :let_go) }
}

pub fn press(event: PointerEvent) {
  if event.button == 0 { start_press(:pointer(event.id), position_of(event)) }
}

pub fn follow(event: PointerEvent) {
  if @presser is some(:pointer(id)) and id != event.id { return }

  // The hand is about to jump to this pointer, and would wipe, pour or sketch all the way.
  if @leading_pointer != event.id { release_any() }
  @leading_pointer = event.id
  if studio.is_wiping {
    for position in positions_merged_into(event) { hand.move_to(position) }
  }

  hand.move_to(position_of(event))
}

// A browser reports one move to a frame, which would cut the corners of a quick wipe. Some can't
// give the rest.
fn positions_merged_into(event: PointerEvent) -> List<Point> {
  native = browser.event_of(event.handle)?.as<browser.PointerEvent>() else return []
  merged = native.get_coalesced_events() catch _ { return [] }
  merged.map(move => {
    (x, y) = (event.x + move.client_x - event.client_x, event.y + move.client_y - event.client_y)
    position_of(PointerEvent { ..event, x, y })
  })
}

pub fn lift(event: PointerEvent) { release(:pointer(event.id), :let_go) }

// The browser has taken the gesture over, so a half-drawn ray isn't kept.
pub fn cancel(event: PointerEvent) { release(:pointer(event.id), :canceled) }

// Off the drum, only a pointer with its button down can be followed.
pub fn leave(event: PointerEvent) {
  if @leading_pointer == event.id { release(:space_bar, :left_drum) }
  withdraw_hand()
}

// A hand that's pressed down keeps its place, for the next move to go on from.
fn withdraw_hand() {
  if @presser is not none { return }
  @leading_pointer = none
  hand.leave()
}

pub fn turn_wheel(event: PointerEvent) {
  // With Ctrl, the wheel zooms the page.
  if event.ctrl or event.dy == 0.0 or studio.mode != :pour { return }
  event.prevent_default()
  change = (event.dy.abs() / 10.0).ceil() * event.dy.sign()
  speed.change_by(-change.to_int_clamped(-10, 10))
}

pub fn press_key(event: KeyEvent) {
  // With no pointer over the card, the hand starts where it would draw a small ring.
  position = hand.position else Point { x: 120.0 }
  match event.key {
    " " => if not event.repeat { start_press(:space_bar, position) }
    "ArrowLeft" => step_to(position + Point { x: -key_step })
    "ArrowRight" => step_to(position + Point { x: key_step })
    "ArrowUp" => step_to(position + Point { y: -key_step })
    "ArrowDown" => step_to(position + Point { y: key_step })
    else => return
  }

  event.prevent_default()
}

// The keys can't take the hand past the rim, where it could be lost.
fn step_to(position: Point) {
  @leading_pointer = none
  hand.move_to(position.kept_on_card())
}

pub fn lift_key(event: KeyEvent) {
  if event.key == " " { release(:space_bar, :let_go) }
}

// A finger may go on pouring while another works the controls, but Space can't.
pub fn lose_focus() {
  release(:space_bar, :let_go)
  withdraw_hand()
}

// A button that's let go in another window is never reported.
task let_go_on_blur {
  loop {
    await Window.wait_for(["blur"])
    release_any()
  }
}

// Turns the pointer, the wheel and the keys on the canvas into movements of the hand.
import browser
import ./drawing/drum { room_size }
import ./hand
import ./physics/geometry { Point }
import ./sketchpad
import ./studio

type Presser = pointer(id: Int) | space_bar

// An arrow key moves the hand this many cells.
const key_step = 10.0

// Only what pressed first is followed, so that a second finger doesn't drag the stream about.
var presser: Presser? = none

// The pointer that the hand is under, unless the keys have moved the hand or it has left.
var leading_pointer: Int? = none

fn position_of(event: PointerEvent) -> Point {
  Point { x: event.x / event.width - 0.5, y: event.y / event.height - 0.5 } * F64(room_size)
}

fn start_press(by: Presser, position: Point) {
  if @presser is not none { return }
  @presser = by
  if by is :pointer(id) { @leading_pointer = id }
  studio.press_at(position)
}

fn end_press(by: Presser) {
  if @presser != by { return }
  @presser = none
  studio.release()
}

fn end_any_press() {
  if @presser is some(by) { end_press(by) }
}

pub fn press(event: PointerEvent) {
  if event.button == 0 { start_press(:pointer(event.id), position_of(event)) }
}

pub fn follow(event: PointerEvent) {
  if @presser is some(:pointer(id)) and id != event.id { return }

  // The hand is about to jump to this pointer, and would wipe, pour or sketch all the way.
  if @leading_pointer != event.id { end_any_press() }
  @leading_pointer = event.id
  if studio.is_wiping {
    for position in positions_merged_into(event) { studio.move_to(position) }
  }

  studio.move_to(position_of(event))
}

// A browser reports one move to a frame, which would cut the corners of a quick wipe. Some can't
// give the rest.
fn positions_merged_into(event: PointerEvent) -> List<Point> {
  native = browser.event_of(event.handle)?.as<browser.PointerEvent>() else return []
  merged = native.get_coalesced_events() catch _ { return [] }
  merged.map(move => {
    (x, y) = (event.x + move.client_x - event.client_x, event.y + move.client_y - event.client_y)
    position_of(PointerEvent { ..event, x, y })
  })
}

pub fn lift(event: PointerEvent) { end_press(:pointer(event.id)) }

// The browser has taken the gesture over, so a half-drawn ray isn't kept.
pub fn cancel(event: PointerEvent) {
  if @presser == Presser.pointer(event.id) { sketchpad.drop_stroke() }
  lift(event)
}

// Off the drum, only a pointer with its button down can be followed.
pub fn leave(event: PointerEvent) {
  if @presser == Presser.space_bar and @leading_pointer == event.id {
    hand.finish_line()
    end_press(:space_bar)
  }

  withdraw_hand()
}

// A hand that's pressed down keeps its place, for the next move to go on from.
fn withdraw_hand() {
  if @presser is not none { return }
  @leading_pointer = none
  hand.leave()
}

pub fn turn_wheel(event: PointerEvent) {
  // With Ctrl, the wheel zooms the page.
  if event.ctrl or event.dy == 0.0 or studio.mode != :pour { return }
  event.prevent_default()
  change = (event.dy.abs() / 10.0).ceil() * event.dy.sign()
  studio.change_speed(-change.to_int_clamped(-10, 10))
}

pub fn press_key(event: KeyEvent) {
  // With no pointer over the card, the hand starts where it would draw a small ring.
  position = hand.position else Point { x: 120.0 }
  match event.key {
    " " => if not event.repeat { start_press(:space_bar, position) }
    "ArrowLeft" => step_to(position + Point { x: -key_step })
    "ArrowRight" => step_to(position + Point { x: key_step })
    "ArrowUp" => step_to(position + Point { y: -key_step })
    "ArrowDown" => step_to(position + Point { y: key_step })
    else => return
  }

  event.prevent_default()
}

// The keys can't take the hand past the rim, where it could be lost.
fn step_to(position: Point) {
  @leading_pointer = none
  studio.move_to(position.kept_on_card())
}

pub fn lift_key(event: KeyEvent) {
  if event.key == " " { end_press(:space_bar) }
}

// A finger may go on pouring while another works the controls, but Space can't.
pub fn lose_focus() {
  end_press(:space_bar)
  withdraw_hand()
}

// A button that's let go in another window is never reported.
task let_go_on_blur {
  loop {
    await Window.wait_for(["blur"])
    end_any_press()
  }
}

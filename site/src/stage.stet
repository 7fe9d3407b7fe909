// The canvas: its frame loop, and the pointer over it.
import browser
import ./drawing/drum { room_size }
import ./drawing/scene { Scene }
import ./drawing/pen { Pen }
import ./drawing/tracing
import ./hand
import ./motor
import ./physics/bottle { Bottle }
import ./physics/geometry { Point }
import ./physics/machine { ticks_a_second }
import ./sketchpad
import ./studio

const tick_ms = 1000.0 / F64(ticks_a_second)

// More pixels than this across would cost time, and show no more of the card.
const largest_canvas = 1600

// Only the pointer that pressed first can pour, so a second finger doesn't drag the stream about.
var pressing_pointer: Int? = none

fn animate(canvas: HTMLCanvasElement) {
  var scene = Scene(canvas.get_context("2d") else return), owed_ms = 0.0
  var last_frame = await Window.next_frame()
  loop {
    now = await Window.next_frame()

    // A hidden tab gets no frames, so a long gap counts as a short one.
    owed_ms += min(now - last_frame, 50.0)
    last_frame = now
    scene.follow_card(studio.machine.card, studio.card_number)
    while owed_ms >= tick_ms {
      flown = studio.tick()
      scene.catch_drops(flown, studio.machine)
      owed_ms -= tick_ms
    }

    fit_to_screen(canvas)
    scene.draw_machine(studio.machine, owed_ms / tick_ms, draw_sketch)
    if bottle_in_view() is some(bottle) { scene.draw_bottle(bottle, studio.machine) }
  }
}

fn draw_sketch(pen: Pen) {
  if studio.mode != :sketch or studio.is_painting_sketch { return }
  if sketchpad.is_painted and sketchpad.stroke is none {
    if sketchpad.is_comparing { tracing.draw_outlines(pen, sketchpad.pad.sketch.rays) }
    return
  }

  tracing.draw_tracing_paper(pen)
  if not sketchpad.is_painted {
    tracing.draw_strokes(pen, sketchpad.pad.sketch.rays)
    tracing.draw_plan(pen, sketchpad.plan)
  }

  if sketchpad.stroke is some(stroke) {
    tracing.draw_strokes(pen, stroke.repeated(sketchpad.copies))
  }
}

fn bottle_in_view() -> Bottle? {
  if studio.routine?.bottle is some(bottle) { return bottle }
  if studio.mode == :pour { hand.bottle } else { none }
}

fn fit_to_screen(canvas: HTMLCanvasElement) {
  size = (F64(canvas.client_width) * window.device_pixel_ratio).to_int_clamped(1, largest_canvas)
  if canvas.width == size and canvas.height == size { return }
  canvas.width = size
  canvas.height = size
}

fn position_of(event: PointerEvent) -> Point {
  Point { x: event.x / event.width - 0.5, y: event.y / event.height - 0.5 } * F64(room_size)
}

fn press(event: PointerEvent) {
  if event.button != 0 or @pressing_pointer is not none { return }
  @pressing_pointer = event.id
  studio.press_at(position_of(event))
}

fn follow(event: PointerEvent) {
  if (@pressing_pointer else event.id) == event.id { studio.move_to(position_of(event)) }
}

fn lift(event: PointerEvent) {
  if @pressing_pointer == event.id { let_go() }
}

fn let_go() {
  @pressing_pointer = none
  studio.release()
}

// A button that's let go in another window is never reported.
task let_go_on_blur {
  loop {
    await Window.wait_for(["blur"])
    let_go()
  }
}

fn turn_wheel(event: PointerEvent) {
  // With Ctrl, the wheel zooms the page.
  if event.ctrl or studio.mode != :pour { return }
  event.prevent_default()
  studio.set_speed(motor.speed - (event.dy / 10.0).round().to_int_clamped(-10, 10))
}

pub view Stage() {
  <canvas
    role="img"
    aria-label="The card"
    on.mount={await animate(element)}
    on.pointerdown={press(event)}
    on.pointermove={follow(event)}
    on.pointerup={lift(event)}
    on.pointercancel={lift(event)}
    on.pointerleave={hand.leave()}
    on.wheel={turn_wheel(event)}
  ></canvas>
}

// The canvas and its frame loop.
import browser
import ./autopilot
import ./drawing/scene { Scene }
import ./drawing/pen { Pen }
import ./drawing/tracing
import ./gestures
import ./hand
import ./physics/bottle { Bottle }
import ./physics/machine { ticks_a_second }
import ./sketchpad
import ./studio

const tick_ms = 1000.0 / F64(ticks_a_second)

// More pixels than this across would cost time, and show no more of the card.
const largest_canvas = 1600

fn animate(canvas: HTMLCanvasElement) {
  var scene = Scene(canvas.get_context("2d") else return), owed_ms = 0.0
  var last_frame = await Window.next_frame()
  loop {
    now = await Window.next_frame()

    // A hidden tab gets no frames, so a long gap counts as a short one.
    owed_ms += min(now - last_frame, 50.0)
    last_frame = now
    scene.follow_card(studio.machine.card, studio.card_number)
    while owed_ms >= tick_ms {
      flown = studio.tick()
      scene.catch_drops(flown, studio.machine)
      owed_ms -= tick_ms
    }

    fit_to_screen(canvas)
    scene.draw_machine(studio.machine, owed_ms / tick_ms, draw_sketch)
    if bottle_in_view() is some(bottle) { scene.draw_bottle(bottle, studio.machine) }
    if hand.position is some(at) {
      if studio.mode == :sketch {
        scene.draw_pen_tip(at, hand.color)
      } else if hand.has_sponge {
        scene.draw_sponge(at, studio.machine)
      }
    }
  }
}

fn draw_sketch(pen: Pen) {
  if studio.mode != :sketch or autopilot.is_painting_sketch { return }
  if sketchpad.is_painted and sketchpad.stroke is none {
    if sketchpad.is_comparing { tracing.draw_outlines(pen, sketchpad.pad.sketch.rays) }
    return
  }

  tracing.draw_tracing_paper(pen)
  if not sketchpad.is_painted {
    tracing.draw_strokes(pen, sketchpad.pad.sketch.rays)
    tracing.draw_drips(pen, sketchpad.shown_drips)
  }

  if sketchpad.stroke is some(stroke) {
    tracing.draw_strokes(pen, stroke.repeated(sketchpad.copies))
  }
}

fn bottle_in_view() -> Bottle? {
  if autopilot.bottle is some(bottle) { return bottle }
  if studio.mode == :pour and not hand.has_sponge { hand.bottle } else { none }
}

fn fit_to_screen(canvas: HTMLCanvasElement) {
  size = (F64(canvas.client_width) * window.device_pixel_ratio).to_int_clamped(1, largest_canvas)
  if canvas.width == size and canvas.height == size { return }
  canvas.width = size
  canvas.height = size
}

pub view Stage() {
  <canvas
    role="application"
    aria-label="The card"
    tabindex="0"
    on.mount={await animate(element)}
    on.pointerdown={gestures.press(event)}
    on.pointermove={gestures.follow(event)}
    on.pointerup={gestures.lift(event)}
    on.pointercancel={gestures.cancel(event)}
    on.pointerleave={gestures.leave(event)}
    on.wheel={gestures.turn_wheel(event)}
    on.keydown={gestures.press_key(event)}
    on.keyup={gestures.lift_key(event)}
    on.blur={gestures.lose_focus()}
  ></canvas>
}

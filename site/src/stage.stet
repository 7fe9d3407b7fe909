// The canvas: its frame loop, and the pointer over it.
import browser
import ./drawing/painting { Painting }
import ./physics/geometry { Point }
import ./physics/machine { ticks_a_second }
import ./studio

// The canvas shows this many cells across.
const room_size = 960.0

const tick_ms = 1000.0 / F64(ticks_a_second)

fn animate(canvas: HTMLCanvasElement) {
  pen = canvas.get_context("2d") else return
  var painting = Painting(), owed_ms = 0.0
  var last_frame = await Window.next_frame()
  loop {
    now = await Window.next_frame()

    // A hidden tab gets no frames, so a long gap counts as a short one.
    owed_ms += min(now - last_frame, 50.0)
    last_frame = now
    while owed_ms >= tick_ms {
      studio.tick()
      owed_ms -= tick_ms
    }

    pen.reset()
    pen.translate(room_size / 2.0, room_size / 2.0)
    pen.rotate(studio.machine.angle)
    painting.draw(pen, studio.machine.card)
  }
}

fn point_of(event: PointerEvent) -> Point {
  Point { x: event.x / event.width - 0.5, y: event.y / event.height - 0.5 } * room_size
}

pub view Stage() {
  <canvas
    width="960"
    height="960"
    role="img"
    aria-label="The card"
    on.mount={await animate(element)}
    on.pointerdown={studio.squeeze(point_of(event))}
    on.pointermove={studio.move_to(point_of(event))}
    on.pointerup={studio.squeeze(none)}
  ></canvas>
}

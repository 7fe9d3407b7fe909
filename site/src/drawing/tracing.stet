// Draws a sketch and its plan, as if on tracing paper laid over the card.
import browser
import ../physics/color { Color, css_of }
import ../physics/geometry { Point, card_radius }
import ../planning/drip { Drip }
import ../planning/sketch { Stroke, nearest }
import ./pen { Pen, fill_circle, ink, stroke_circle, stroke_line, trace_circle }

// The paper dims what's already on the card. Its circles are a guide for the eye.
pub fn draw_tracing_paper(pen: Pen) {
  fill_circle(pen, Point {}, card_radius - 2.0, "rgb(250 244 230 / 0.7)")
  for radius in [nearest, 115.0, 205.0, 295.0] {
    stroke_circle(pen, Point {}, radius, "rgb(25 20 48 / 0.12)", 1.5)
  }
}

pub fn draw_strokes(pen: Pen, strokes: [Stroke]) {
  pen.save()
  trace_circle(pen, Point {}, card_radius - 2.0)
  pen.clip()
  for stroke in strokes {
    if stroke.color == Color.white { stroke_line(pen, stroke.points, "#b9b0a0", 10.0) }
    stroke_line(pen, stroke.points, css_of(stroke.color.tint), 7.0)
  }

  pen.restore()
}

// A thin line, which leaves the paint under it in view.
pub fn draw_outlines(pen: Pen, strokes: [Stroke]) {
  for stroke in strokes {
    stroke_line(pen, stroke.points, "#ffffff", 4.0)
    stroke_line(pen, stroke.points, ink, 2.0)
  }
}

// Each drip is a dot of its size, with a dotted line where it should run.
pub fn draw_drips(pen: Pen, drips: [Drip]) {
  pen.set_line_dash([1, 6])
  for drip in drips { stroke_line(pen, drip.path(), ink, 2.0) }
  pen.set_line_dash(List<F64>())
  for drip in drips {
    radius = drip.drop().radius() * 1.6
    fill_circle(pen, drip.position(), radius + 1.5, ink)
    fill_circle(pen, drip.position(), radius, css_of(drip.color.tint))
  }
}

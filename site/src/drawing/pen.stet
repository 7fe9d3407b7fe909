// Small helpers for drawing on a canvas.
import browser
import math { tau }
import ../physics/geometry { Point }

pub type Pen = CanvasRenderingContext2D

// Outlines and marks are drawn in this.
pub const ink = "#191430"

// The pen of a square canvas that isn't on the page.
pub fn new_layer(size: Int) -> Pen {
  canvas = document.create_element("canvas")
  canvas.width = size
  canvas.height = size
  canvas.get_context("2d") else panic("this browser can't draw on a canvas")
}

pub fn trace_circle(pen: Pen, center: Point, radius: F64) {
  pen.begin_path()
  pen.arc(center.x, center.y, radius, 0, tau)
}

pub fn fill_circle(pen: Pen, center: Point, radius: F64, color: Str) {
  trace_circle(pen, center, radius)
  pen.fill_style = color
  pen.fill()
}

pub fn stroke_circle(pen: Pen, center: Point, radius: F64, color: Str, width: F64) {
  trace_circle(pen, center, radius)
  pen.stroke_style = color
  pen.line_width = width
  pen.stroke()
}

pub fn stroke_line(pen: Pen, points: [Point], color: Str, width: F64) {
  pen.begin_path()
  for point in points { pen.line_to(point.x, point.y) }
  pen.stroke_style = color
  pen.line_width = width
  pen.line_cap = :round
  pen.line_join = :round
  pen.stroke()
}

// The drum around the card. It catches flung paint, and its bulbs light up with the speed.
import browser
import math { pi, tau }
import ../physics/color { css_of }
import ../physics/drop { Drop }
import ../physics/geometry { Point, card_radius, polar }
import ../physics/grip { Spin, top_speed }
import ./pen { Pen, fill_circle, new_layer, stroke_circle, stroke_line, trace_circle }

// The canvas shows this many cells across.
pub const room_size = 960

const wall_radius = 446.0
const bulb_count = 36

// The stains build up on a layer of their own.
pub type Drum { stains: Pen }

pub fn Drum.new() -> Drum {
  stains = new_layer(room_size)
  stains.translate(room_size / 2, room_size / 2)
  trace_circle(stains, Point {}, wall_radius)
  stains.clip()
  Drum { stains }
}

pub fn Drum.wipe(self) {
  @stains.clear_rect(-room_size / 2, -room_size / 2, room_size, room_size)
}

// A drop leaves the rim nearly sideways, and streaks across the floor into the wall.
pub fn Drum.stain(self, drop: Drop, card_angle: F64, spin: Spin) {
  rim = drop.position.turned(card_angle)
  sweep = F64(spin) / F64(top_speed) * (0.15 + 0.03 * drop.radius())
  splash = polar(wall_radius - 2.0, rim.angle() + sweep)
  color = css_of(drop.tint)
  stroke_line(@stains, [rim.toward(splash, 0.45), splash], color, drop.radius() * 0.7)
  fill_circle(@stains, splash, drop.radius() * 1.9, color)
  for share in [0.2, 0.33] {
    fill_circle(@stains, rim.toward(splash, share), drop.radius() * share * 1.4, color)
  }
}

// Draws the drum around the pen's origin.
pub fn Drum.draw(self, pen: Pen, spin: Spin) {
  fill_circle(pen, Point {}, wall_radius, "#191430")
  pen.draw_image(@stains.canvas, -room_size / 2, -room_size / 2)
  stroke_circle(pen, Point { x: 2.0, y: 5.0 }, card_radius - 3.0, "rgb(0 0 0 / 0.45)", 14.0)
  stroke_circle(pen, Point {}, wall_radius + 15.0, "#a81f3a", 30.0)
  stroke_circle(pen, Point {}, wall_radius, "#e9b44c", 3.0)
  stroke_circle(pen, Point {}, wall_radius + 30.0, "#e9b44c", 3.0)
  draw_bulbs(pen, spin)
}

// Three clips hold the card. They turn with it, which shows that a blank card is spinning.
pub fn draw_clips(pen: Pen) {
  for clip in 0..3 {
    angle = tau * F64(clip) / 3.0 - pi / 2.0
    ends = [polar(card_radius - 4.0, angle), polar(card_radius + 12.0, angle)]
    stroke_line(pen, ends, "#7a5516", 19.0)
    stroke_line(pen, ends, "#e9b44c", 14.0)
    fill_circle(pen, ends[1], 3.0, "#7a5516")
  }
}

// The bulbs light up from the top, in the direction that the card turns.
fn draw_bulbs(pen: Pen, spin: Spin) {
  lit_count = (spin.abs() * bulb_count).ceil_div(top_speed)
  direction = if spin < 0 { -1.0 } else { 1.0 }
  for bulb in 0..bulb_count {
    center = polar(wall_radius + 15.0, direction * tau * F64(bulb) / F64(bulb_count) - pi / 2.0)
    if bulb < lit_count {
      fill_circle(pen, center, 12.0, "rgb(255 200 90 / 0.35)")
      fill_circle(pen, center, 6.5, "#fff3c4")
    } else {
      fill_circle(pen, center, 6.0, "#67122a")
    }
  }
}

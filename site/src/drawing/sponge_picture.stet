// Draws the sponge above the card.
import browser
import ../physics/card { sponge_reach }
import ../physics/geometry { Point, polar }
import ./pen { Pen, fill_circle, ink, stroke_circle }

const outline_width = 2.5
const pore_count = 14

// The sponge covers just its reach. Until it's pressed, the paint that it's over shows through.
pub fn draw_sponge(pen: Pen, position: Point, is_pressed: Bool) {
  radius = sponge_reach - outline_width / 2.0
  pen.save()
  pen.global_alpha = if is_pressed { 1.0 } else { 0.75 }
  fill_circle(pen, position, radius, "#f7d046")

  // The pores wind outward like a sunflower's seeds, which spreads them evenly.
  for pore in 1..=pore_count {
    distance = radius * 0.8 * (F64(pore) / F64(pore_count)).sqrt()
    fill_circle(pen, position + polar(distance, F64(pore) * 2.4), 1.8 + F64(pore % 3), "#c28d1c")
  }

  pen.restore()
  stroke_circle(pen, position, radius, ink, outline_width)
}

// Draws the card, with its film of paint and its running drops.
import browser
import ../physics/card { Card }
import ../physics/color { css_of }
import ../physics/drop { Drop }
import ../physics/geometry { Point, card_radius, grid_size }
import ./pen { Pen, fill_circle, new_layer, trace_circle }
import ./shading { shade_changes }

// The picture of one card's film, which is kept from frame to frame.
pub type Painting { layer: Pen, image: ImageData, shown_versions: List<u32> = [] }

pub fn Painting.new() -> Painting {
  Painting { layer: new_layer(grid_size), image: ImageData(grid_size, grid_size) }
}

// The next picture will be drawn from scratch.
pub fn Painting.forget(edit self) { @shown_versions.clear() }

// A picture of the card by itself, on a clear background, with two pixels to a cell.
pub fn portrait(card: Card, angle: F64) -> HTMLCanvasElement {
  pen = new_layer(grid_size * 2)
  pen.translate(grid_size, grid_size)
  pen.scale(2, 2)
  pen.rotate(angle)
  pen.image_smoothing_quality = :high
  var painting = Painting()
  painting.draw(pen, card)
  pen.canvas
}

// Draws the card around the pen's origin, one unit to a cell.
pub fn Painting.draw(edit self, pen: Pen, card: Card) {
  if @shown_versions != card.film.tile_versions {
    shown = replace(edit @shown_versions, card.film.tile_versions)
    @image.data.update((edit pixels) => shade_changes(card.film, shown, edit pixels))
    @layer.put_image_data(@image, 0, 0)
  }

  pen.save()

  // The outermost cells are trimmed, since their edge is jagged.
  trace_circle(pen, Point {}, card_radius - 2.0)
  pen.clip()
  pen.draw_image(@layer.canvas, -grid_size / 2, -grid_size / 2)
  for drop in card.drops { draw_bead(pen, drop) }
  pen.restore()
}

fn draw_bead(pen: Pen, drop: Drop) {
  radius = drop.radius() * 1.25
  fill_circle(pen, drop.position, radius, css_of(drop.tint))
  if radius > 2.0 {
    highlight = drop.position - Point { x: 0.35, y: 0.35 } * radius
    fill_circle(pen, highlight, radius * 0.28, "rgb(255 255 255 / 0.7)")
  }
}

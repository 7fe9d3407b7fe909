// Draws the bottle above the card.
import browser
import ../physics/bottle { Bottle }
import ../physics/color { css_of }
import ./pen { Pen, ink }

// The bottle's tip is at its position. It dips when it's squeezed.
pub fn draw_bottle(pen: Pen, bottle: Bottle, is_squeezed: Bool) {
  pen.save()
  pen.translate(bottle.position.x, bottle.position.y)
  pen.rotate(if is_squeezed { 0.5 } else { 0.8 })
  pen.translate(0, if is_squeezed { -2 } else { -12 })
  pen.stroke_style = ink
  pen.line_width = 2.5
  pen.line_join = :round

  tip = F64(Int(bottle.nozzle)) * 1.5 + 1.5
  paint_shape(pen, Path2D("M {-tip} 0 H {tip} L 8 -26 H 13 V -36 H -13 V -26 H -8 Z"), "#fffaf0")
  body = "M -12 -36 Q -21 -40 -21 -52 V -98 Q -21 -106 -13 -106 H 13 Q 21 -106 21 -98 V -52 Q 21 -40 12 -36 Z"
  paint_shape(pen, Path2D(body), css_of(bottle.color.tint))
  pen.fill_style = "rgb(255 255 255 / 0.45)"
  pen.fill_rect(-14, -96, 5, 44)
  pen.restore()
}

fn paint_shape(pen: Pen, shape: Path2D, color: Str) {
  pen.fill_style = color
  pen.fill(shape)
  pen.stroke(shape)
}

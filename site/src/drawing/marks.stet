// The marks that show where the bottle or the sponge will work, and where it is working.
import browser
import ../physics/geometry { Point }
import ../physics/machine { Machine }
import ./pen { Pen, ink, stroke_circle }

// `landing` is where the tool meets the card, if it's down. `radius` is that of its strobe's ring.
pub fn draw_marks(pen: Pen, machine: Machine, position: Point, landing: Point?, radius: F64) {
  if landing is some(place) {
    // Under the strobe, the place that's being worked on seems to circle the card.
    if machine.is_strobing {
      stroke_circle(pen, place.turned(machine.angle), radius, ink, 3.0)
    }
  } else if machine.spin != 0 and position.is_on_card() {
    draw_ring_guide(pen, position)
  }
}

// Marks the ring that the tool would make if it were held still.
fn draw_ring_guide(pen: Pen, position: Point) {
  pen.save()
  pen.set_line_dash([3, 9])
  stroke_circle(pen, Point {}, position.length(), "rgb(25 20 48 / 0.4)", 1.5)
  pen.restore()
}

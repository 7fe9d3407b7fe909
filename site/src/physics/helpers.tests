// What the tests of the sponge and of stopping share.
import ./card { Card }
import ./color { Color }
import ./geometry { Point }

// Every cell has a coat that's too thin to run.
pub fn coated_card() -> Card {
  var card = Card()
  card.pour(Point {}, 400.0, 20.0, 9_600_000, Color.red.tint)
  card
}

pub fn distance_to_line(point: Point, from: Point, to: Point) -> F64 {
  (along, off) = (to - from, point - from)
  share = (off.x * along.x + off.y * along.y) / max(along.squared_length(), 1e-12)
  point.distance_to(from.toward(to, share.clamp(0.0, 1.0)))
}

// A squeezed bottle, and the line of paint that its stream draws on the turning card.
import math { pi }
import ./card { Card }
import ./color { Color }
import ./contact { Contact }
import ./film { none_taken, same_dry_paint }
import ./geometry { Point }

// `flow` is in units a tick, `level` is how thick a puddle lies, and `radius` is half the width of
// a slowly drawn line.
pub table Nozzle | label: Str | flow: u32 | level: F64 | radius: F64 {
  fine           | "Fine"     | 6000      | 260.0      | 4.5
  medium         | "Medium"   | 15_000    | 340.0      | 7.5
  thick          | "Thick"    | 36_000    | 420.0      | 11.0
}

// The position is in the room, which doesn't turn with the card.
pub data Bottle { position: Point, color: Color, nozzle: Nozzle }

const widest_puddle = 80.0

pub type Stream {
  // This much has been poured in about the same place, and makes the puddle there wider.
  pooled: F64 = 0.0,

  // How thick the wet paint was where the stream began.
  bed: F64 = 0.0,
}

pub fn Stream.new() -> Stream { Stream {} }

// Pours for one tick, during which the bottle moves to its position and the card turns by `turn`.
pub fn Stream.pour(edit self, edit card: Card, edit contact: Contact, bottle: Bottle, turn: F64) {
  claim card.poured == old card.poured + bottle.nozzle.flow
  claim card.flung >= old card.flung
  claim same_dry_paint(old card.film, card.film) and none_taken(old card.film, card.film)

  nozzle = bottle.nozzle
  travel = contact.landing().distance_to(contact.landing_on_way(bottle.position, turn, 1.0))
  if @pooled == 0.0 { @bed = F64(card.film.wet[contact.landing().cell()]) }
  @pooled = @pooled * max(1.0 - (travel / 5.0).powi(2), 0.0) + F64(nozzle.flow)
  radius = max(line_radius(nozzle, travel), @puddle_radius(nozzle))

  // Only a puddle has time to level out. A line heaps up.
  level = nozzle.level * (1.0 + 2.0 * travel) + 2.2 * @bed

  // The line is a row of dabs, close enough together to merge.
  dabs = u32((travel * 3.0 / radius).ceil().to_int_clamped(1, 400))
  var left = nozzle.flow
  for dab in 0..dabs {
    invariant card.poured + left == old card.poured + nozzle.flow and (dab < dabs or left == 0)

    units = left / (dabs - dab)
    at = contact.landing_on_way(bottle.position, turn, F64(dab + 1) / F64(dabs))
    card.pour(at, radius, level, units, bottle.color.tint)
    left -= units
  }

  contact.move_to(bottle.position, turn)
}

// The faster the card passes under the stream, the thinner the line is drawn out.
fn line_radius(nozzle: Nozzle, travel: F64) -> F64 {
  (F64(nozzle.flow) / max(travel, 1.0) / 30.0).sqrt().clamp(2.5, nozzle.radius)
}

// A puddle on top of another spreads less, which leaves a rim of the first color to run with it.
fn Stream.puddle_radius(self, nozzle: Nozzle) -> F64 {
  area = (@pooled - F64(nozzle.flow)) / (nozzle.level + 1.2 * @bed)
  min((area / pi).sqrt() + 3.5, widest_puddle)
}

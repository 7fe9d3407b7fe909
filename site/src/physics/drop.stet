// A drop that has broken away from the film, and runs outward as a finger of paint.
import math { pi }
import ./color { Tint, mix }
import ./film { Film, none_taken, opaque, same_dry_paint, whole_units }
import ./footprint { disc, swath }
import ./geometry { Cell, Point, middle_of, polar }
import ./grip { Spin, distance_of, overcomes_grip, thin_coat, top_speed }

// Drops of every size have one shape: they're this many units thick for each cell of radius.
pub const steepness = 100.0

// A drop that stops slumps into a dome, which is this many times as wide.
const slump = 1.8

// A drop that grows past this breaks in two, once the card has room for another.
pub const largest_drop = 60_000

// A drop that breaks away takes the loose paint within this distance.
pub const gathering_radius = 10.0

// Only `run` can move a drop, since no other file can write its position.
pub type Drop {
  pub readonly position: Point,
  pub readonly units: u32,
  pub readonly tint: Tint,

  // This is in cells a tick.
  pace: F64 = 0.0,

  // The halves of a drop that has split head this many radians apart for a while.
  veer: F64 = 0.0,
}

pub fn Drop.new(position: Point, units: u32, tint: Tint) -> Drop { Drop { position, units, tint } }

pub fn Drop.radius(self) -> F64 { (F64(@units) / (pi * steepness)).cbrt() }
pub fn Drop.settled_radius(self) -> F64 { @radius() * slump }
pub fn Drop.thickness(self) -> u32 { whole_units(@radius() * steepness) }

pub fn Drop.can_run(self, spin: Spin) -> Bool {
  overcomes_grip(@thickness(), distance_of(@position), spin)
}

// How far a running drop heads from straight outward, in radians. On a fast card it falls behind
// the turn, which curls the rays.
pub fn bend_at(spin: Spin) -> F64 {
  haste = max(F64(spin.abs()) - 100.0, 0.0) / F64(top_speed - 100)
  -0.5 * haste * haste * F64(spin).sign()
}

// Moves the drop on by one tick, and returns false if the card's grip holds it instead.
pub fn Drop.run(edit self, edit film: Film, spin: Spin) -> Bool {
  claim result == overcomes_grip(old @thickness(), distance_of(old @position), spin)
  claim if not result { identical(self, old self) and identical(film, old film) }
  claim film.wet_total + @units == old film.wet_total + old @units
  claim same_dry_paint(old film, film)

  if not @can_run(spin) { return false }
  from = @position
  @pace = min(@pace + 0.035, @top_pace(spin))
  @position += polar(@pace, from.angle() + bend_at(spin) + @veer + grain_at(from))
  @veer *= 1.0 - 0.03 * @pace
  @trade_paint(edit film, from)
  true
}

fn Drop.top_pace(self, spin: Spin) -> F64 {
  pull = F64(@thickness()) * @position.length() * F64(spin * spin)
  min(0.5 + pull.sqrt() / 22_000.0, 4.0)
}

// The paper's grain nudges a drop from side to side, and evens out as the drop goes outward.
fn grain_at(point: Point) -> F64 { 0.05 * (point.length() * 0.1 + point.angle() * 11.0).sin() }

// On its way here from `from`, the drop picks up wet paint and leaves a thin coat of its own.
fn Drop.trade_paint(edit self, edit film: Film, from: Point) {
  claim film.wet_total + @units == old film.wet_total + old @units
  claim same_dry_paint(old film, film)

  radius = @radius()
  var picked_up = 0.0, picked_tint = @tint
  for spot in swath(from, @position, radius + 0.7, 1.2 + radius * 0.6) {
    wet = film.wet[spot.cell]
    contact = min(spot.depth * 3.0, 1.0)
    lifted = film.lift(spot.cell, whole_units(F64(wet) * contact))
    if lifted > 0 {
      picked_up += F64(lifted)
      picked_tint = mix(picked_tint, film.wet_tint[spot.cell], F64(lifted) / picked_up)
      @units += lifted
    }

    // The trail is rounded, but its thin edges don't scrape an earlier trail down to the paper.
    coat = max(F64(thin_coat) * spot.depth, F64(min(wet, thin_coat)) * (1.0 - 0.4 * contact))
    laid = min(whole_units(coat - F64(wet - lifted) + 0.5), @units)
    film.add(spot.cell, laid, @tint, contact)
    @units -= laid
  }

  // The drop's own paint stays on top, so what it picks up shows at half strength.
  @tint = mix(@tint, picked_tint, picked_up / (picked_up + 2.0 * F64(@units) + 1.0))
}

// Breaks off half of the drop. The two halves veer apart.
pub fn Drop.split(edit self) -> Drop {
  claim @units + result.units == old @units
  claim identical(@position, old @position) and identical(result.position, old @position)

  // The angle varies from drop to drop, or all the drops from one puddle would share a few paths.
  veer = 0.1 + F64(@units % 47) / 100.0
  half = Drop { ..self, units: @units / 2, veer }
  @units -= half.units
  @veer = -veer
  half
}

// The drop becomes part of the film, where it is.
pub fn Drop.settle(self, edit film: Film) {
  proved require @position.is_on_card()
  claim film.wet_total == old film.wet_total + @units
  claim same_dry_paint(old film, film) and none_taken(old film, film)

  radius = @settled_radius()
  film.spread(@position, disc(@position, radius, radius), F64(@thickness()), @units, @tint)
}

// If the paint in this cell overcomes its grip, gathers a drop from the thickest paint nearby.
pub fn break_away(edit film: Film, cell: Cell, spin: Spin) -> Drop? {
  claim result is none or overcomes_grip(old film.wet[cell], distance_of(middle_of(cell)), spin)
  claim if result is none { identical(film, old film) }
  claim if result is some(formed) { formed.position.is_on_card() }
  claim film.wet_total + (result?.units else 0) == old film.wet_total
  claim same_dry_paint(old film, film)

  if not overcomes_grip(film.wet[cell], distance_of(middle_of(cell)), spin) { return none }
  crest = crest_near(film, cell)
  spots = disc(middle_of(crest), gathering_radius, 1.0)
  loose = spots.sum(spot => F64(loose_paint(film, spot.cell)))

  // A drop that's too small to run would only settle again.
  if not Drop(middle_of(crest), whole_units(loose), 0).can_run(spin) { return none }

  var drop = Drop(middle_of(crest), 0, film.wet_tint[crest])
  for spot in spots {
    lifted = film.lift(spot.cell, loose_paint(film, spot.cell))
    drop.units += lifted
    if lifted > 0 {
      drop.tint = mix(drop.tint, film.wet_tint[spot.cell], F64(lifted) / F64(drop.units))
    }
  }

  drop
}

fn loose_paint(film: Film, cell: Cell) -> u32 { max(film.wet[cell], thin_coat) - thin_coat }

fn crest_near(film: Film, cell: Cell) -> Cell {
  disc(middle_of(cell), gathering_radius * 0.7, 1.0).max_by(spot => film.wet[spot.cell])?.cell
    else cell
}

// The card, and the account of all the paint that has been poured on it.
import ./color { Tint }
import ./drop { Drop, break_away, largest_drop }
import ./film { Film, keeps_dry_paint, none_taken, only_dried, same_dry_paint, whole_units }
import ./footprint { disc }
import ./geometry { Cell, Point, cell_count, middle_of }
import ./grip { Spin, distance_of, overcomes_grip, thin_coat }

// Each tick looks for paint that's ready to run in this many cells. The stride between them has no
// factor in common with the number of cells, so every cell gets a turn, in a scattered order.
const probes_a_tick = 6000
const probe_stride = 395_543

// The air passes over the whole card in this many ticks.
const ticks_an_airing = 32

// Running paint wets the cells that it crosses afresh, so a thick puddle could creep for ever. A
// card that's left alone for this many ticks, which is just under a minute, dries all the same.
pub const ticks_to_dry_out = 58 * 60

// More drops than this would slow the page, so the rest wait their turn to form or to split.
const most_drops = 700

// The sponge soaks up the wet paint that's at most this far from its middle.
pub const sponge_reach = 30.0

// Neighboring places on the sponge's path cover nearly the same cells, so this many share a search.
const places_a_search = 16

pub type Card {
  pub readonly film: Film = Film(),
  pub readonly drops: List<Drop> = [],
  pub readonly poured: Int = 0,
  pub readonly flung: Int = 0,
  next_probe: Cell = 0,
  next_airing: Int where 0 <= it < ticks_an_airing = 0,

  // The speed that was last asked for, and the ticks since that changed or any paint was poured.
  pub readonly steady_spin: Spin = 0,
  pub readonly ticks_left_alone: Size = 0,
}
  // Paint on the card plus paint flung off always equals the units poured.
  claim @film.wet_total + @film.dry_total + units_in(@drops) + @flung == @poured
  claim @flung >= 0
  claim @drops.size <= 700  // README.md gives this figure.
  claim are_on_card(@drops)
  claim every method { keeps_dry_paint(old @film, @film) }

pub spec fn units_in(drops: [Drop]) -> Int { drops.sum(drop => Int(drop.units)) }

spec fn are_on_card(drops: [Drop]) -> Bool {
  every drop in drops { drop.position.is_on_card() }
}

pub fn Card.new() -> Card {
  claim result.poured == 0

  Card {}
}

// This counts the drops that are running as well as the wet film.
pub fn Card.wet_units(self) -> Int {
  claim result + @film.dry_total + @flung == @poured

  @film.wet_total + @drops.sum(drop => Int(drop.units))
}

// Pours a puddle, which fills toward `level`. Paint that misses the card counts as flung off.
pub fn Card.pour(edit self, at: Point, radius: F64, level: F64, units: u32, tint: Tint) {
  claim @poured == old @poured + units
  claim @flung == old @flung + (if at.is_on_card() { 0 } else { Int(units) })
  claim same_dry_paint(old @film, @film) and none_taken(old @film, @film)

  if at.is_on_card() {
    @film.spread(at, disc(at, radius, min(radius, 7.0)), level, units, tint)
  } else {
    @flung += units
  }

  @poured += units
  @ticks_left_alone = 0
}

// Sets one drop down, and lets it slump. One that misses the card counts as flung off.
pub fn Card.drip(edit self, drop: Drop) {
  claim @poured == old @poured + drop.units
  claim @flung == old @flung + (if drop.position.is_on_card() { 0 } else { Int(drop.units) })
  claim same_dry_paint(old @film, @film) and none_taken(old @film, @film)

  if drop.position.is_on_card() { drop.settle(edit @film) } else { @flung += drop.units }
  @poured += drop.units
  @ticks_left_alone = 0
}

// README.md gives this figure.
spec fn is_reached(point: Point, places: [Point]) -> Bool {
  any place in places { point.distance_to(place) <= 30.0 }
}

// Presses the sponge on each of the places. What it soaks up counts as flung off.
pub fn Card.soak_up(edit self, places: [Point]) {
  claim @poured == old @poured and @flung >= old @flung
  claim same_dry_paint(old @film, @film)

  // A cell is left just as it was, unless the sponge reaches it and takes all its wet paint.
  claim every cell in 0..cell_count {
    @film.wet_tint[cell] == old @film.wet_tint[cell]
      and (@film.wet[cell] == old @film.wet[cell]
        or (@film.wet[cell] == 0 and is_reached(middle_of(cell), places)))
  }

  claim identical(@drops, (old @drops).filter(drop => not is_reached(drop.position, places)))

  wet_before = @wet_units()
  for stretch in places.chunks(places_a_search) { @film.lift_around(stretch, sponge_reach) }
  @drops.retain(drop => not drop.position.is_within(sponge_reach, places))
  @flung += wet_before - @film.wet_total - @drops.sum(drop => Int(drop.units))
}

// No cell's paint overcomes its grip.
spec fn is_gripped(film: Film, spin: Spin) -> Bool {
  every cell in 0..cell_count {
    not overcomes_grip(film.wet[cell], distance_of(middle_of(cell)), spin)
  }
}

// Nothing is running, and nothing is ready to at this spin.
pub spec fn Card.is_held(self, spin: Spin) -> Bool { @drops.is_empty() and is_gripped(@film, spin) }

pub fn Card.would_run_at(self, spin: Spin) -> Bool {
  claim result == not @is_held(spin)

  for cell, units in @film.wet {
    if units > thin_coat and overcomes_grip(units, distance_of(middle_of(cell)), spin) {
      return true
    }
  }

  not @drops.is_empty()
}

// How many of the drops overcome their grip.
pub spec fn runners_among(drops: [Drop], spin: Spin) -> Int {
  drops.count(drop => overcomes_grip(drop.thickness(), distance_of(drop.position), spin))
}

// Every cell has the paint that it had, in amount and in color, though some may have dried.
pub spec fn stayed_put(before: Card, after: Card) -> Bool {
  only_dried(before.film, after.film) and after.drops.is_empty() and after.flung == before.flung
}

// Lets the wet paint run for one tick, and returns the drops that flew off the rim.
pub fn Card.flow(edit self, spin: Spin) -> List<Drop> {
  claim @poured == old @poured and @flung == old @flung + units_in(result)
  claim every drop in result { not drop.position.is_on_card() }
  claim result.size <= runners_among(old @drops, spin)
  claim same_dry_paint(old @film, @film)
  claim if (old self).is_held(spin) {
    identical(@film, old @film) and @drops.is_empty() and result.is_empty()
  }

  claim if spin == 0 {
    result.is_empty() and @drops.is_empty() and none_taken(old @film, @film)
  }

  flown = run_drops(edit @film, edit @drops, spin)
  @flung += flown.sum(drop => Int(drop.units))
  @next_probe = start_drops(edit @film, edit @drops, @next_probe, spin)
  flown
}

fn run_drops(edit film: Film, edit drops: List<Drop>, spin: Spin) -> List<Drop> {
  proved require are_on_card(drops)
  claim are_on_card(drops)
  claim film.wet_total + units_in(drops) + units_in(result)
    == old film.wet_total + units_in(old drops)
  claim every drop in result { not drop.position.is_on_card() }
  claim same_dry_paint(old film, film)
  claim if (old drops).is_empty() { identical(film, old film) }
  claim if spin == 0 { none_taken(old film, film) }
  claim if (old drops).is_empty() or spin == 0 { drops.is_empty() and result.is_empty() }
  claim drops.size <= max((old drops).size, most_drops)

  // Just the drops that overcome their grip go on, though one that stays on the card may split.
  claim drops.size + result.size >= runners_among(old drops, spin)
  claim drops.size + 2 * result.size <= 2 * runners_among(old drops, spin)

  running = replace(edit drops, [])
  var flown = List<Drop>()
  for index, waiting in running {
    invariant film.wet_total + units_in(drops) + units_in(flown)
      == old film.wet_total + units_in(running[..index])
    invariant drops.size + flown.size >= runners_among(running[..index], spin)
    invariant drops.size + 2 * flown.size <= 2 * runners_among(running[..index], spin)

    var drop = copy waiting
    if not drop.run(edit film, spin) {
      drop.settle(edit film)
    } else if not drop.position.is_on_card() {
      flown.push(drop)
    } else {
      // This drop and those that haven't had their turn yet keep their places.
      has_room = drops.size + (running.size - index) < most_drops
      if drop.units > largest_drop and has_room { drops.push(drop.split()) }
      drops.push(drop)
    }
  }

  flown
}

// Returns the cell at which to go on looking next time.
fn start_drops(edit film: Film, edit drops: List<Drop>, first: Cell, spin: Spin) -> Cell {
  proved require are_on_card(drops)
  claim are_on_card(drops)
  claim film.wet_total + units_in(drops) == old film.wet_total + units_in(old drops)
  claim same_dry_paint(old film, film)
  claim drops.size <= max((old drops).size, most_drops)
  claim if spin == 0 or is_gripped(old film, spin) {
    identical(film, old film) and identical(drops, old drops)
  }

  if spin == 0 or film.wet_total == 0 { return first }
  var cell: Cell = first
  for _ in 0..probes_a_tick {
    if drops.size >= most_drops { break }
    if film.wet[cell] > thin_coat and break_away(edit film, cell, spin) is some(drop) {
      drops.push(drop)
    }

    cell = (cell + probe_stride) % cell_count
  }

  cell
}

// Lets one tick's worth of air over the card.
pub fn Card.air(edit self) {
  claim only_dried(old @film, @film) and @poured == old @poured and @flung == old @flung
  claim identical(@drops, old @drops)

  if @film.wet_total == 0 { return }
  band = cell_count / ticks_an_airing
  @film.air(@next_airing * band, (@next_airing + 1) * band)
  @next_airing = (@next_airing + 1) % ticks_an_airing
}

// Counts one tick, and dries what's still wet once the card has been left alone for long enough.
pub fn Card.age(edit self, wanted_spin: Spin) {
  claim if @ticks_left_alone >= ticks_to_dry_out { @wet_units() == 0 }

  @ticks_left_alone = if wanted_spin == @steady_spin { @ticks_left_alone + 1 } else { 0 }
  @steady_spin = wanted_spin
  if @ticks_left_alone >= ticks_to_dry_out and @wet_units() > 0 { @blow_dry() }
}

// Stops every drop where it is, and dries all the paint at once.
pub fn Card.blow_dry(edit self) {
  claim @drops.is_empty() and every cell in 0..cell_count {
    @film.wet[cell] == 0 and @film.dry[cell] >= old @film.dry[cell]
  }

  claim @poured == old @poured and @flung == old @flung
  claim if (old @drops).is_empty() { stayed_put(old self, self) }

  _ = @flow(0)
  @film.set_all()
}

// The paint that lies on the card, cell by cell. Every change to a cell is made in this file.
import ./color { Tint, mix, paper }
import ./footprint { Spot }
import ./geometry { Cell, Point, cell_count, grid_line, grid_size, is_inside_rim, middle_of }

// Paint that's this thick hides what's under it.
pub const opaque = 10.0

// Wet paint sets when the air has passed over it this many times with no paint being added.
const airings_to_set = 60

// The grid is divided into square tiles, so that a picture can redraw just those that change.
pub const tile_size = 8
pub const tiles_across = grid_size / tile_size
pub const tile_count = tiles_across * tiles_across

// The cells are kept as one list for each property, which a browser stores compactly.
pub type Film {
  pub readonly wet: List<u32>,
  pub readonly dry: List<u32>,
  pub readonly wet_tint: List<Tint>,

  // This is the color of the paper with all its dry paint.
  pub readonly dry_tint: List<Tint>,
  airings_left: List<u8>,
  pub readonly wet_total: Int,
  pub readonly dry_total: Int,

  // A tile's version goes up whenever one of its cells changes.
  pub readonly tile_versions: List<u32>,
}
  claim @wet.size == @dry.size == @airings_left.size == cell_count
  claim @wet_tint.size == @dry_tint.size == cell_count
  claim @wet_total == @wet.sum(units => Int(units))
  claim @dry_total == @dry.sum(units => Int(units))
  // The grid's corners and margin never hold paint.
  claim every cell in 0..cell_count { is_inside_rim(cell) or (@wet[cell] == 0 and @dry[cell] == 0) }
  claim every method { keeps_dry_paint(old self, self) }

pub fn Film.new() -> Film {
  claim result.wet_total == 0 and result.dry_total == 0

  Film {
    wet: List.filled(cell_count, u32(0)),
    dry: List.filled(cell_count, u32(0)),
    wet_tint: List.filled(cell_count, paper),
    dry_tint: List.filled(cell_count, paper),
    airings_left: List.filled(cell_count, u8(0)),
    wet_total: 0,
    dry_total: 0,
    tile_versions: List.filled(tile_count, u32(0)),
  }
}

// Every cell has the same dry paint in both, in amount and in color.
pub spec fn same_dry_paint(before: Film, after: Film) -> Bool {
  after.dry == before.dry
    and after.dry_tint == before.dry_tint
    and after.dry_total == before.dry_total
}

// No cell loses any dry paint, and its color only changes if more paint has dried over it.
pub spec fn keeps_dry_paint(before: Film, after: Film) -> Bool {
  every cell in 0..cell_count {
    after.dry[cell] > before.dry[cell]
      or (after.dry[cell] == before.dry[cell] and after.dry_tint[cell] == before.dry_tint[cell])
  }
}

// No paint has left any cell, though more may have come, and some may have dried.
pub spec fn none_taken(before: Film, after: Film) -> Bool {
  every cell in 0..cell_count {
    after.wet[cell] + after.dry[cell] >= before.wet[cell] + before.dry[cell]
  }
}

// What a cell looks like from above.
pub fn Film.tint_at(self, cell: Cell) -> Tint {
  if @wet[cell] == 0 { return @dry_tint[cell] }
  mix(@dry_tint[cell], @wet_tint[cell], F64(@wet[cell]) / opaque)
}

// Fresh paint lies on top, so it hides at least `cover`, from 0 to 1, of the wet paint below.
pub fn Film.add(edit self, cell: Cell, units: u32, tint: Tint, cover: F64) {
  proved require is_inside_rim(cell)
  claim @wet_total == old @wet_total + units
  claim same_dry_paint(old self, self) and none_taken(old self, self)

  if units == 0 { return }
  @wet[cell] += units
  @wet_total += units
  @wet_tint[cell] = mix(@wet_tint[cell], tint, max(cover, F64(units) / F64(@wet[cell])))
  @airings_left[cell] = airings_to_set
  note_change(edit @tile_versions, cell)
}

// Takes up to `wanted` units of a cell's wet paint, and returns how many it took.
pub fn Film.lift(edit self, cell: Cell, wanted: u32) -> u32 {
  claim result == min(wanted, old @wet[cell])
  claim @wet_total == old @wet_total - result
  claim same_dry_paint(old self, self)

  units = min(wanted, @wet[cell])
  @wet[cell] -= units
  @wet_total -= units
  note_change(edit @tile_versions, cell)
  units
}

// Takes all the wet paint from the cells whose middles are at most `reach` from one of the places.
// It searches the whole box around them, so it's quickest if they're close together.
pub fn Film.lift_around(edit self, places: [Point], reach: F64) {
  claim @wet_total <= old @wet_total and same_dry_paint(old self, self)
  claim every cell in 0..cell_count {
    @wet_tint[cell] == old @wet_tint[cell]
      and (@wet[cell] == old @wet[cell]
        or (@wet[cell] == 0 and middle_of(cell).is_within(reach, places)))
  }

  (top, bottom) = lines_within(reach, places.map(place => place.y))
  (left, right) = lines_within(reach, places.map(place => place.x))
  for row in top..=bottom {
    for cell in row * grid_size + left..=row * grid_size + right {
      if @wet[cell] > 0 and middle_of(cell).is_within(reach, places) { _ = @lift(cell, @wet[cell]) }
    }
  }
}

// The first and last rows, or columns, that are within `reach` of any of the coordinates.
fn lines_within(reach: F64, coordinates: [F64]) -> (Int, Int) {
  claim 0 <= result.0 and result.1 < grid_size

  var first = grid_size, last = 0
  for coordinate in coordinates {
    first = min(first, grid_line(coordinate - reach))
    last = max(last, grid_line(coordinate + reach))
  }

  (first, last)
}

// Shares out exactly `units` among the spots around `center`. Most goes where the paint is still
// below `level`, so a growing puddle stays flat and keeps a clean edge.
pub fn Film.spread(edit self, center: Point, spots: [Spot], level: F64, units: u32, tint: Tint) {
  proved require center.is_on_card()
  claim @wet_total == old @wet_total + units
  claim same_dry_paint(old self, self) and none_taken(old self, self)

  total_room = spots.sum(spot => @room_at(spot, level))
  var left = units, due = 0.0
  for spot in spots {
    // Every unit is either on the card or still left, however the shares are rounded.
    invariant @wet_total + left == old @wet_total + units

    // The fraction of a unit that one spot is owed carries over to the next.
    due += F64(units) * @room_at(spot, level) / total_room
    share = min(whole_units(due), left)
    @add(spot.cell, share, tint, spot.depth * 6.0)
    due -= F64(share)
    left -= share
  }

  @add(center.cell_inside_rim(), left, tint, 0.0)
}

fn Film.room_at(self, spot: Spot, level: F64) -> F64 {
  full = spot.depth * level
  max(full - F64(@wet[spot.cell]), 0.0) + full / 16.0
}

pub fn whole_units(amount: F64) -> u32 { u32(amount.to_int_clamped(0, 2_000_000_000)) }

// Drying turns wet paint into dry paint in the same cell, and leaves it the color that it was.
pub spec fn only_dried(before: Film, after: Film) -> Bool {
  after.wet_total + after.dry_total == before.wet_total + before.dry_total
    and keeps_dry_paint(before, after)
    and every cell in 0..cell_count {
      after.wet[cell] + after.dry[cell] == before.wet[cell] + before.dry[cell]
        and after.tint_at(cell) == before.tint_at(cell)
    }
}

// Passes air over the cells from `first` up to `end`.
pub fn Film.air(edit self, first: Int, end: Int) {
  require 0 <= first <= end <= cell_count
  claim only_dried(old self, self)

  for cell in first..end {
    if @airings_left[cell] > 1 { @airings_left[cell] -= 1 } else { @set(cell) }
  }
}

pub fn Film.set_all(edit self) {
  claim only_dried(old self, self)
  claim every cell in 0..cell_count { @wet[cell] == 0 }

  for cell in 0..cell_count { @set(cell) }
}

fn Film.set(edit self, cell: Cell) {
  units = @wet[cell]
  if units == 0 { return }
  @dry_tint[cell] = @tint_at(cell)
  @dry[cell] += units
  @dry_total += units
  @wet[cell] = 0
  @wet_total -= units
  note_change(edit @tile_versions, cell)
}

fn note_change(edit versions: [u32], cell: Cell) {
  versions[cell / grid_size / tile_size * tiles_across + cell % grid_size / tile_size] +%= 1
}

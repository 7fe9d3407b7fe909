// Turns the film into pixels, lit from the top left so that thick paint stands up and wet paint
// shines. There's one pixel for each cell.
import ../physics/color { rgb_of }
import ../physics/film { Film, tile_count, tile_size, tiles_across }
import ../physics/geometry { Cell, grid_size }

// Brings `pixels` up to date. It has four bytes for each cell, and shows the tiles at the versions
// in `shown`. If that's empty, every tile is drawn.
pub fn shade_changes(film: Film, shown: [u32], edit pixels: [u8]) {
  for tile in 0..tile_count {
    if shown.get(tile) != film.tile_versions[tile] { shade_tile(film, tile, edit pixels) }
  }
}

// A cell's slope depends on its neighbors, so this takes in the cells just outside the tile.
fn shade_tile(film: Film, tile: Int, edit pixels: [u8]) {
  (left, top) = (tile % tiles_across * tile_size, tile / tiles_across * tile_size)
  for row in max(top - 1, 1)..min(top + tile_size + 1, grid_size - 1) {
    for column in max(left - 1, 1)..min(left + tile_size + 1, grid_size - 1) {
      shade_cell(film, row * grid_size + column, edit pixels)
    }
  }
}

fn shade_cell(film: Film, cell: Cell, edit pixels: [u8]) {
  slope_x = height(film, cell + 1) - height(film, cell - 1)
  slope_y = height(film, cell + grid_size) - height(film, cell - grid_size)
  tilt = 1.0 / (1.0 + slope_x * slope_x + slope_y * slope_y).sqrt()

  // This is positive on a slope that faces the lamp, and negative on one that faces away.
  facing = (slope_x + slope_y) * 0.7071 * tilt
  is_wet = film.wet[cell] > 0
  light = 1.0 + facing * (if is_wet { 0.3 } else { 0.18 })
  gleam = glint(facing * 0.55 + tilt * 0.835) * (if is_wet { 190.0 } else { 40.0 })

  rgb = rgb_of(film.tint_at(cell))
  pixels[cell * 4] = lit(rgb.red, light, gleam)
  pixels[cell * 4 + 1] = lit(rgb.green, light, gleam)
  pixels[cell * 4 + 2] = lit(rgb.blue, light, gleam)
  pixels[cell * 4 + 3] = 255
}

// The square root keeps thin trails visible beside deep puddles.
fn height(film: Film, cell: Cell) -> F64 {
  (F64(film.wet[cell]) + F64(film.dry[cell]) + 6.0).sqrt() * 0.22
}

// The highlight is brightest where the surface reflects the lamp straight up, which is at 1.
fn glint(alignment: F64) -> F64 {
  closeness = max(alignment - 0.93, 0.0) / 0.07
  closeness * closeness
}

fn lit(level: u8, light: F64, gleam: F64) -> u8 {
  u8((F64(level) * light + gleam).to_int_clamped(0, 255))
}

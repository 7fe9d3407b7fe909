import ../physics/color { Color }
import ../physics/geometry { Point, cell_count }
import ../physics/machine { Machine }
import ../physics/bottle { Bottle }

fn shaded(film: Film) -> List<u8> {
  var pixels = List.filled(cell_count * 4, u8(0))
  shade_changes(film, [], edit pixels)
  pixels
}

fn pixel_at(pixels: [u8], x: F64, y: F64) -> List<u8> {
  first = Point { x, y }.cell() * 4
  pixels[first..first + 4]
}

test "level paint shows its own color, and bare card shows the paper's" {
  var film = Film()
  for y in 0..3 {
    for x in 0..3 {
      film.add(Point { x: F64(x), y: F64(y) }.cell(), 100, Color.red.tint, 1.0)
    }
  }

  pixels = shaded(film)
  expect pixel_at(pixels, 1.0, 1.0) == [242, 38, 60, 255]
  expect pixel_at(pixels, 50.0, 1.0) == [250, 244, 230, 255]
}

test "redrawing the tiles that changed gives the same picture as redrawing them all" {
  var machine = Machine {}, shown = List<u32>(), pixels = List.filled(cell_count * 4, u8(0))
  bottle = Bottle { position: Point { x: 150.0 }, color: :blue, nozzle: :thick }
  for tick in 0..100 {
    _ = machine.tick(tick, if tick < 40 { bottle } else { none })
    if tick == 95 { machine.card.blow_dry() }
    shade_changes(machine.card.film, shown, edit pixels)
    shown = machine.card.film.tile_versions

    // Blow drying redraws every wet tile, which would hide one that was missed before it.
    if tick is 39 | 70 | 94 | 99 { expect pixels == shaded(machine.card.film) }
  }
}

test "a tile is redrawn when paint is only lifted from it" {
  var film = Film()
  cell = Point { x: 50.0 }.cell()
  film.add(cell, 100, Color.red.tint, 1.0)
  var pixels = shaded(film)
  shown = copy film.tile_versions
  _ = film.lift(cell, 100)
  shade_changes(film, shown, edit pixels)
  expect pixel_at(pixels, 50.0, 0.0) == [250, 244, 230, 255]
}

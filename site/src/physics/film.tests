import ./color { Color }
import ./footprint { disc }

const spot = Point { x: 50.5, y: 20.5 }

test "spreading lays every unit, even where there's no spot for it" {
  for radius in [0.0, 0.4, 3.0, 40.0] {
    var film = Film()
    film.spread(spot, disc(spot, radius, 3.0), 200.0, 10_007, Color.red.tint)
    expect film.wet.sum(units => Int(units)) == 10_007
  }
}

test "fresh paint hides wet paint, and a trace of it only tints the paper" {
  var film = Film()
  film.add(spot.cell(), 1, Color.blue.tint, 0.1)
  expect film.tint_at(spot.cell()) == mix(paper, Color.blue.tint, 0.1)
  film.add(spot.cell(), 500, Color.blue.tint, 1.0)
  film.add(spot.cell(), 20, Color.red.tint, 1.0)
  expect film.tint_at(spot.cell()) == Color.red.tint
}

test "paint sets in the air, keeps its color, and then can't be lifted" {
  var film = Film()
  film.add(spot.cell(), 300, Color.green.tint, 1.0)
  for _ in 0..59 { film.air(spot.cell(), spot.cell() + 1) }
  expect film.lift(spot.cell(), 100) == 100
  film.air(spot.cell(), spot.cell() + 1)
  expect film.lift(spot.cell(), 100) == 0
  expect (film.wet_total, film.dry_total) == (0, 200)
  expect film.tint_at(spot.cell()) == Color.green.tint
}

import math { tau }
import ./color { Color }
import ./geometry { polar }

fn card_with_puddle(distance: F64) -> Card {
  var card = Card()
  card.pour(Point { x: distance, y: 0.0 }, 25.0, 300.0, 450_000, Color.red.tint)
  card
}

fn spin_for(edit card: Card, spin: Spin, ticks: Int) {
  for _ in 0..ticks { _ = card.flow(spin) }
}

// Counts the separate runs of paint that a circle round the spindle crosses.
fn fingers_at(card: Card, distance: F64) -> Int {
  painted = List.filled_by(2001, step => {
    card.film.wet[polar(distance, tau * F64(step) / 2000.0).cell()] > 8
  })

  var count = 0
  for step in 1..painted.size {
    if painted[step] and not painted[step - 1] { count += 1 }
  }

  count
}

test "the probes reach every cell" { expect probe_stride.gcd(cell_count) == 1 }

test "a puddle holds on a slow card, and breaks into fingers on a fast one" {
  var card = card_with_puddle(100.0)
  before = card.film.wet
  spin_for(edit card, 40, 200)
  expect card.film.wet == before
  spin_for(edit card, 120, 400)
  expect fingers_at(card, 300.0) >= 3
}

test "paint near the rim is flung off, and counted" {
  var card = card_with_puddle(350.0)
  spin_for(edit card, 180, 400)
  expect card.flung > 300_000
  expect card.film.wet.sum(units => Int(units)) + card.flung == 450_000
}

test "paint that misses the card counts as flung" {
  card = card_with_puddle(393.0)
  expect (card.poured, card.wet_units(), card.flung) == (450_000, 0, 450_000)
}

test "dry paint stays put at top speed" {
  var card = card_with_puddle(350.0)
  card.blow_dry()
  before = card.film.dry
  spin_for(edit card, 180, 200)
  expect card.film.dry == before and card.flung == 0 and card.wet_units() == 0
}

test "paint dries by itself in about half a minute" {
  var card = card_with_puddle(100.0)
  for _ in 0..60 * 30 { card.air() }
  expect card.film.dry_total == 0
  for _ in 0..60 * 3 { card.air() }
  expect card.film.dry_total == 450_000
}

test "a deep puddle runs as at most 700 drops at a time, and all of it gets its turn" {
  set_time_limit(120s)

  // This is what the thick nozzle pours in half a minute. It once split into 1,600 drops.
  var card = Card(), most = 0
  card.pour(Point { x: 150.0 }, 80.0, 420.0, 64_800_000, Color.red.tint)
  for _ in 0..400 {
    _ = card.flow(180)
    most = max(most, card.drops.size)
  }

  expect most == 700 and card.drops.is_empty() and card.flung > 60_000_000
}

test "a large drop splits only if there's room for its other half" {
  small = Drop(Point { x: -200.0 }, 5000, Color.red.tint)
  large = Drop(Point { x: 200.0 }, 100_000, Color.red.tint)
  for others in [698, 699] {
    for place in [0, 300, others] {
      var film = Film(), drops = List.filled(others, small)
      drops.insert(place, large)
      _ = run_drops(edit film, edit drops, 100)
      expect drops.size == 700
      expect drops.any(drop => drop.units > 90_000) == (others == 699)
    }
  }
}

// This is worked out in whole half cells, and shares nothing with the card's own geometry.
fn units_outside_rim(card: Card) -> Int {
  var units = 0
  for cell in 0..800 * 800 {
    (x, y) = (cell % 800 * 2 - 799, cell / 800 * 2 - 799)
    if x * x + y * y > 784 * 784 { units += Int(card.film.wet[cell]) + card.film.dry[cell] }
  }

  units
}

test "paint that lands just inside the rim is all kept inside it" {
  var card = Card()
  for step in 0..500 {
    at = polar(391.99, F64(step))
    card.pour(at, 4.5, 260.0, 6000, Color.red.tint)
    card.drip(Drop(at, 3, Color.red.tint))
  }

  expect (card.wet_units(), card.flung, units_outside_rim(card)) == (500 * 6003, 0, 0)
}

test "a drip that misses the card counts as flung, as a pour does" {
  for x in [392.5, 900.0, F64.nan()] {
    var card = Card()
    card.drip(Drop(Point { x }, 20_000, Color.red.tint))
    expect (card.poured, card.wet_units(), card.flung) == (20_000, 0, 20_000)
  }
}

// Every cell inside the rim is wet.
fn flooded_card() -> Card {
  var card = Card()
  card.pour(Point {}, 400.0, 50.0, 24_000_000, Color.red.tint)
  card
}

// The places are in half cells, so that some cells' middles are exactly 30 from them.
test "the sponge leaves bare just the cells whose middles are within 30 of it" {
  flooded = flooded_card()
  for (x, y) in [(0, 0), (201, -399), (1, 1), (-790, 3), (556, 557), (1, 843), (5000, -5000)] {
    var card = copy flooded, soaked = 0
    card.soak_up([Point { x: F64(x), y: F64(y) } / 2.0])
    for cell, before in flooded.film.wet {
      (off_x, off_y) = (cell % 800 * 2 - 799 - x, cell / 800 * 2 - 799 - y)
      is_in_reach = off_x * off_x + off_y * off_y <= 60 * 60
      if is_in_reach { soaked += before }
      expect card.film.wet[cell] == (if is_in_reach { 0 } else { before })
    }

    expect (card.flung, card.poured) == (soaked, 24_000_000) and (soaked > 0) == (x < 5000)
  }
}

test "the sponge takes a running drop whole or not at all, going by its middle" {
  drops = [170.0, 169.9, 230.0, 230.1].map(x => Drop(Point { x }, 20_000, Color.red.tint))
  var card = Card { drops, poured: 80_000 }
  card.soak_up([Point { x: 200.0 }])
  expect card.drops.map(drop => drop.position.x) == [169.9, 230.1] and card.flung == 40_000
}

test "the sponge takes wet paint from on top of dry, and leaves the dry as it was" {
  var card = card_with_puddle(100.0)
  card.blow_dry()
  card.pour(Point { x: 100.0 }, 10.0, 200.0, 50_000, Color.blue.tint)
  card.soak_up([Point { x: 100.0 }])
  expect (card.wet_units(), card.film.dry_total, card.flung) == (0, 450_000, 50_000)
  expect card.film.tint_at(Point { x: 100.0 }.cell()) == Color.red.tint
}

import test_tabs { BrowserTab, wait }
import ./helpers {
  account, drag, look, open_page, open_sketching, open_stopped, paint, percents, plan_text, point,
  seen_at, tap,
}
import ./physics/geometry { polar }

with test_tabs

test "a sketched ray is planned, and then painted where it was drawn" {
  set_time_limit(120s)
  tab = open_sketching("×1")
  expect plan_text(tab) == "Sketch a ray to get its drips." and tab.is_disabled("Drip and spin")
  tab.click("Green")
  drag(tab, [(0.0, 100.0), (0.0, 300.0)])
  expect plan_text(tab) == "1 drip, then 100 rpm clockwise." and account(tab).poured == 0

  // The sketch is 7 cells wide, and the drip's dot at its inner end is wider.
  expect [(5.0, 100.0), (0.0, 200.0)].all(((x, y)) => seen_at(tab, x, y) != "paper")
  expect [(8.0, 200.0), (8.0, 300.0)].all(((x, y)) => seen_at(tab, x, y) == "paper")

  // A dotted line shows where the drop should run.
  dashes = List.filled_by(14, step => seen_at(tab, 0.0, 200.0 + 2.0 * F64(step)))
  expect dashes.has("green") and dashes.any(name => name is not "green" | "paper")

  paint(tab)
  expect plan_text(tab) == "The paint followed 100% of your sketch."
  along = [70.0, 110.0, 200.0, 330.0].map(y => seen_at(tab, 0.0, y))
  expect along == ["paper", "green", "green", "paper"]

  // The sketch is laid over the paint as a dark line.
  tab.click("Compare")
  look(tab)
  expect seen_at(tab, 0.0, 200.0) is "black" | "other"
}

// The color that's seen on the line of each of sixteen rays, or just beside it.
fn sixteen_rays(tab: BrowserTab, distance: F64) -> List<Text> {
  List.filled_by(16, index => {
    along = polar(distance, (22.5 * F64(index)).to_radians())
    seen = [0.0, -3.0, 3.0, -6.0, 6.0].map(aside => {
      place = along.turned(aside / distance)
      seen_at(tab, place.x, place.y)
    })

    seen.first_where(name => name is "red" | "blue") else "neither"
  })
}

test "a sunburst that's dragged from the middle comes out red and blue by turns" {
  set_time_limit(120s)
  tab = open_sketching("×8")
  tab.click("Red")
  drag(tab, [(0.0, 0.0), (370.0, 0.0)])
  tab.click("Blue")
  drag(tab, [(0.0, 0.0), (341.8, 141.6)])
  expect plan_text(tab).starts_with("16 drips,")

  paint(tab)
  expect sixteen_rays(tab, 200.0).join(" ") == "red blue ".repeat(8).trim()
  score = percents(tab)
  expect score.size == 1 and score[0] >= 90
}

test "copies multiply the drips, and a curl chooses the spin" {
  tab = open_sketching("×5")
  drag(tab, [(60.0, 0.0), (117.0, 28.0), (184.0, 79.0), (258.0, 153.0)])
  expect plan_text(tab) == "5 drips, then 165 rpm counterclockwise."
}

test "a stroke can have 12 copies, and one that's drawn over it adds no drips to the pass" {
  tab = open_sketching("×12")
  tab.click("1")
  for color in ["Red", "Blue"] {
    tab.click(color)
    drag(tab, [(100.0, 0.0), (300.0, 0.0)])
    expect plan_text(tab).starts_with("12 drips,")

    // The drip's dot is drawn over the sketch.
    expect seen_at(tab, 100.0, 0.0) == "red"
  }
}

test "a click with no drag adds nothing, and says why" {
  tab = open_sketching("×1")
  tap(tab, 100.0, 0.0)
  expect tab.is_visible("Drag across the card to sketch a ray.")
  expect tab.is_disabled("Drip and spin") and tab.is_disabled("Undo") and account(tab).poured == 0
}

fn drag_long_ray(tab: BrowserTab, degrees: F64) {
  ends = [30.0, 383.0].map(distance => polar(distance, degrees.to_radians()))
  drag(tab, ends.map(place => (place.x, place.y)))
}

test "a stroke that a full sketch can't hold is refused, says why, and is no step" {
  set_time_limit(120s)
  refusal = "That's more than one sketch can hold. Try a shorter line, or fewer copies."
  tab = open_sketching("×12")
  tab.click("1")
  for index in 0..10 { drag_long_ray(tab, 2.5 * F64(index)) }
  expect plan_text(tab).starts_with("120 drips,") and not tab.is_visible(refusal)
  drag_long_ray(tab, 25.0)
  expect plan_text(tab).starts_with("120 drips,") and tab.is_visible(refusal)
  tab.click("Undo")
  expect plan_text(tab).starts_with("108 drips,")
  for button in ["Redo", "×5"] { tab.click(button) }
  drag_long_ray(tab, 25.0)

  // Three of its five copies fall among the earlier rays, and are crowded out.
  expect plan_text(tab).starts_with("122 drips,")
}

test "Undo takes back a ray, a cleared sketch, and a spin that's under way" {
  tab = open_sketching("×3")
  drag(tab, [(100.0, 0.0), (300.0, 0.0)])
  drag(tab, [(0.0, 100.0), (0.0, 300.0)])
  expect plan_text(tab).starts_with("6 drips")
  tab.click("Undo")
  tab.click("Clear sketch")
  expect tab.is_disabled("Drip and spin")
  tab.click("Undo")
  expect plan_text(tab).starts_with("3 drips")

  tab.click("Drip and spin")
  wait(1s)
  expect account(tab).poured > 0 and tab.is_disabled("Drip and spin")
  tab.click("Undo")
  wait(500ms)
  expect account(tab).poured == 0 and tab.is_enabled("Drip and spin")
}

test "the card can't be sketched on while the plan is carried out" {
  tab = open_sketching("×1")
  drag(tab, [(100.0, 0.0), (300.0, 0.0)])
  tab.click("Drip and spin")
  drag(tab, [(0.0, 100.0), (0.0, 300.0)])
  expect plan_text(tab).starts_with("1 drip,")
}

test "a sketch is painted over earlier paint, which is dried first" {
  set_time_limit(120s)
  tab = open_stopped()
  tap(tab, -300.0, 0.0)
  tab.click("Sketch rays")
  tab.click("×1")
  drag(tab, [(100.0, 0.0), (200.0, 0.0)])
  paint(tab)
  expect account(tab).dry == 15_000 and seen_at(tab, -330.0, 0.0) == "paper"

  // A new card keeps the sketch, and a stroke on a painted one starts another.
  tab.click("New card")
  expect tab.is_enabled("Drip and spin")
  tab.click("Undo")
  tab.click("×3")
  drag(tab, [(0.0, 100.0), (0.0, 300.0)])
  expect plan_text(tab).starts_with("3 drips")
}

test "changing mode in the middle of a stroke drops it" {
  tab = open_sketching("×1")
  point(tab, 100.0, 0.0)
  tab.pointer_down()
  point(tab, 300.0, 0.0)
  tab.press_in("Sketch rays", "left")
  wait(100ms)
  tab.pointer_up()
  expect account(tab).poured == 0
  tab.click("Sketch rays")
  expect tab.is_disabled("Drip and spin")
}

test "a sketch stays under the pointer on a card that stopped part of the way round" {
  tab = open_page()
  wait(300ms)
  tab.click("Sketch rays")
  tab.click("×1")
  drag(tab, [(100.0, 0.0), (300.0, 0.0)])
  expect plan_text(tab).starts_with("1 drip,") and seen_at(tab, 200.0, 0.0) != "paper"
}

test "rays that are left out under another color don't score" {
  set_time_limit(120s)
  for (colors, percent) in [("Red Blue", 50), ("Red", 100)] {
    tab = open_sketching("×8")
    tab.click("1")
    for color in colors.words() {
      tab.click(color)
      drag(tab, [(60.0, 0.0), (340.0, 0.0)])
    }

    paint(tab)
    expect plan_text(tab) == "The paint followed {percent}% of your sketch."
    tab.close()
  }
}

test "a ring's fringe is astray, and Undo and Redo bring both figures back" {
  set_time_limit(120s)
  tab = open_sketching("×1")
  tab.click("Red")
  ring = List.filled_by(73, step => polar(200.0, F64(step * 5).to_radians()))
  drag(tab, ring.map(place => (place.x, place.y)))
  paint(tab)
  [followed, astray] = percents(tab) else panic("there should be two figures")
  expect followed >= 95 and 30 <= astray <= 45
  said = "The paint followed {followed}% of your sketch. {astray}% of the paint went astray."
  expect plan_text(tab) == said
  for (away, back) in [("Undo", "Redo"), ("New card", "Undo")] {
    tab.click(away)
    expect percents(tab).is_empty()
    tab.click(back)
    expect plan_text(tab) == said
  }
}

test "36 close rays in three colors get a drip each in one pass, and score from 83% to 89%" {
  set_time_limit(120s)
  tab = open_sketching("×12")
  tab.click("1")
  for (color, degrees) in [("Red", 0.0), ("Yellow", 10.0), ("Blue", 20.0)] {
    tab.click(color)
    tip = polar(370.0, degrees.to_radians())
    drag(tab, [(0.0, 0.0), (tip.x, tip.y)])
  }

  expect plan_text(tab) == "36 drips, then 100 rpm clockwise."
  paint(tab)
  [followed] = percents(tab) else panic("there should be one figure")
  expect 83 <= followed <= 89
}

expect verdict(Score { percent_painted: 99, percent_astray: 1 })
  == "The paint followed 99% of your sketch. 1% of the paint went astray."

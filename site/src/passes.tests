// Sketches that are painted in several passes.
import test_tabs { BoundingBox, BrowserTab, becomes_true, css, wait }
import ./helpers {
  Device, account, drag, look, open_show, open_sketching, paint, percents, plan_text, seen_at, undo,
}
import ./physics/geometry { polar }

with test_tabs

fn sketch_ray(tab: BrowserTab, color: Str, degrees: F64, from: F64, to: F64, curl: F64 = 0.0) {
  tab.click(color)
  steps = if curl == 0.0 { 1 } else { 8 }
  drag(tab, List.filled_by(steps + 1, step => {
    share = F64(step) / F64(steps)
    place = polar(from + (to - from) * share, (degrees + curl * share).to_radians())
    (place.x, place.y)
  }))
}

fn sketch_crossed(tab: BrowserTab) {
  sketch_ray(tab, "Blue", 0.0, 90.0, 350.0, curl: 20.0)

  // The pointer goes by whole pixels, and would fall just short of a point at 340.
  sketch_ray(tab, "Orange", 10.0, 60.0, 342.0)
}

fn open_crossed() -> BrowserTab {
  tab = open_sketching("×8")
  sketch_crossed(tab)
  tab
}

const crossed_lines: List<Text> = [
  "Pass 1: 8 drips, then 160 rpm counterclockwise.",
  "Pass 2: 8 drips, then 100 rpm clockwise.",
]

fn lines(tab: BrowserTab) -> List<Text> { tab.texts(css(".pass")) }
fn drip_count(tab: BrowserTab) -> Int { plan_text(tab).cut(' ').0.to_int() else panic("no count") }

// The colors that are seen across a ray, from 6 cells on one side of its line to 6 on the other.
fn seen_across(tab: BrowserTab, distance: F64, degrees: F64) -> List<Text> {
  List.filled_by(9, step => {
    place = polar(distance, degrees.to_radians() + (1.5 * F64(step) - 6.0) / distance)
    seen_at(tab, place.x, place.y)
  })
}

test "curls and rays are painted in turn, with the rays on top" {
  set_time_limit(240s)
  tab = open_crossed()
  expect lines(tab) == crossed_lines and tab.attribute("3", "aria-pressed") == "true"
  tab.click("Drip and spin")
  tab.set_frame_rate(20)
  expect tab.is_visible("Pass 1 of 2") and ["1", "2", "3", "4"].all(one => tab.is_disabled(one))
  expect becomes_true(10s, () => tab.is_visible("Pass 2 of 2"))
  expect tab.texts(css(".pass.painting")) == [crossed_lines[1]]
  expect becomes_true(10s, () => tab.is_visible("Compare"))
  look(tab)

  [score] = percents(tab) else panic("there should be one figure")
  now = account(tab)
  expect score >= 95 and tab.is_enabled("1") and now.dry + now.wet == now.poured
  expect (now.dry - 327_000).abs() < 5000 and (now.wet - 351_000).abs() < 5000
  for degrees in [0.0, 135.0, 270.0] {
    // They cross at 220 cells.
    for distance in [100.0, 160.0, 210.0, 220.0, 230.0, 290.0] {
      expect seen_across(tab, distance, degrees + 10.0).has("orange")
    }

    for distance in [120.0, 160.0, 280.0, 310.0] {
      expect seen_across(tab, distance, degrees + (distance - 90.0) / 13.0).has("blue")
    }
  }
}

test "Passes leaves a score alone, and an earlier painting earns the next one nothing" {
  set_time_limit(240s)
  tab = open_crossed()
  paint(tab)
  said = plan_text(tab)
  tab.click("1")
  expect plan_text(tab) == said
  sketch_crossed(tab)
  expect 35 <= drip_count(tab) <= 45
  paint(tab)
  over_paint = percents(tab)
  tab.click("New card")
  paint(tab)
  expect over_paint[0] < 85 and (over_paint[0] - percents(tab)[0]).abs() <= 1
}

test "changing Passes plans again at once, and is no step" {
  set_time_limit(120s)
  tab = open_crossed()
  tab.click("1")
  expect lines(tab).is_empty() and drip_count(tab) > 16
  tab.click("2")
  expect lines(tab) == crossed_lines
  tab.click("Undo")
  expect plan_text(tab) == "8 drips, then 160 rpm counterclockwise."
  tab.click("4")
  tab.click("Redo")
  expect lines(tab) == crossed_lines and tab.attribute("4", "aria-pressed") == "true"
}

test "twelve strokes of three kinds take three passes" {
  set_time_limit(240s)
  tab = open_sketching("×1")
  for index in 0..12 {
    (color, curl) = [("Red", 0.0), ("Yellow", 20.0), ("Blue", -20.0)][index % 3]
    sketch_ray(tab, color, 30.0 * F64(index), 90.0, 350.0, curl: curl)
  }

  for passes in ["4", "3"] {
    tab.click(passes)
    expect lines(tab) == [
      "Pass 1: 4 drips, then 100 rpm clockwise.",
      "Pass 2: 4 drips, then 160 rpm counterclockwise.",
      "Pass 3: 4 drips, then 160 rpm clockwise.",
    ]
  }

  paint(tab)
  expect percents(tab)[0] >= 95
}

test "six close colors score more with more passes" {
  set_time_limit(240s)
  tab = open_sketching("×12")
  for index, color in ["Red", "Orange", "Yellow", "Green", "Sky", "Blue"] {
    sketch_ray(tab, color, 5.0 * F64(index), 40.0, 370.0)
  }

  for (passes, least, most) in [("3", 90, 100), ("2", 85, 100), ("1", 72, 76)] {
    tab.click(passes)
    paint(tab)
    expect least <= percents(tab)[0] <= most
    tab.click("New card")
  }
}

test "rays that one pass serves are worded and painted as one" {
  set_time_limit(120s)
  tab = open_sketching("×8")
  sketch_ray(tab, "Red", 0.0, 90.0, 370.0)
  sketch_ray(tab, "Blue", 22.5, 90.0, 370.0)
  for passes in ["1", "2", "4", "3"] {
    tab.click(passes)
    expect plan_text(tab) == "16 drips, then 100 rpm clockwise."
  }

  paint(tab)
  expect percents(tab) == [100] and account(tab).dry == 0
}

test "a ray that's drawn over another covers it, and the one that's covered doesn't score" {
  set_time_limit(120s)
  tab = open_sketching("×8")
  for color in ["Red", "Blue"] { sketch_ray(tab, color, 0.0, 60.0, 340.0) }
  expect lines(tab) == [1, 2].map(number => "Pass {number}: 8 drips, then 100 rpm clockwise.")
  paint(tab)
  expect percents(tab) == [50]
  for distance in [100.0, 200.0, 300.0] {
    expect seen_across(tab, distance, 0.0).has("blue")
    expect not seen_across(tab, distance, 0.0).has("red")
  }
}

test "all the passes are one step" {
  set_time_limit(120s)
  tab = open_crossed()
  paint(tab)
  (said, painted) = (plan_text(tab), account(tab))
  expect undo(tab).poured == 0 and lines(tab) == crossed_lines
  tab.click("Redo")
  expect account(tab) == painted and plan_text(tab) == said
}

test "whatever ends the first pass ends the second too, with no score" {
  set_time_limit(240s)
  for control in ["Blow dry", "Pour paint", "New card", "Undo"] {
    tab = open_crossed()
    tab.click("Drip and spin")
    tab.set_frame_rate(20)
    wait(1500ms)
    blue = account(tab).poured
    expect (blue - 327_000).abs() < 5000
    tab.click(control)
    wait(10s)
    expect account(tab).poured == (if control is "New card" | "Undo" { 0 } else { blue })
    tab.click("Sketch rays")
    expect lines(tab) == crossed_lines and tab.is_enabled("Drip and spin")
    tab.close()
  }
}

// A drip's dot is wider than its stroke, which is drawn whichever line is pressed.
fn dots_shown(tab: BrowserTab) -> List<Text> {
  look(tab)
  [polar(90.0, 0.0) + polar(6.0, -1.9), polar(60.0, 0.175) + polar(6.0, 1.9)]
    .map(place => seen_at(tab, place.x, place.y))
    .filter(name => name != "paper")
}

// Whether a dotted line darkens the middle of the orange stroke.
fn has_dotted_ray(tab: BrowserTab) -> Bool {
  List
    .filled_by(20, step => polar(120.0 + 2.0 * F64(step), (10.0).to_radians()))
    .any(place => { seen_at(tab, place.x, place.y) != "orange" })
}

test "pressing a line shows just that pass, until it's pressed again, but all are painted" {
  set_time_limit(120s)
  tab = open_crossed()
  expect dots_shown(tab) == ["blue", "orange"] and has_dotted_ray(tab)
  tab.click(crossed_lines[0])
  expect dots_shown(tab) == ["blue"] and not has_dotted_ray(tab)
  tab.click(crossed_lines[0])
  expect dots_shown(tab) == ["blue", "orange"]
  for line in crossed_lines { tab.click(line) }
  expect dots_shown(tab) == ["orange"] and has_dotted_ray(tab)
  expect crossed_lines.map(line => tab.attribute(line, "aria-pressed") == "true") == [false, true]
  paint(tab)
  expect percents(tab)[0] >= 95 and account(tab).dry > 0
}

test "a line stays pressed only as long as the plan is the same" {
  set_time_limit(120s)
  tab = open_crossed()
  tab.click(crossed_lines[1])
  for control in ["4", "×1", "Pour paint", "Sketch rays"] { tab.click(control) }
  expect tab.texts(css(".pass[aria-pressed=true]")) == [crossed_lines[1]]
  for (away, back) in [("1", "3"), ("Undo", "Redo"), ("Clear sketch", "Undo")] {
    tab.click(away)
    look(tab)
    tab.click(back)
    expect lines(tab) == crossed_lines and tab.count(css(".pass[aria-pressed=true]")) == 0
    tab.click(crossed_lines[1])
  }

  sketch_ray(tab, "Red", 30.0, 250.0, 340.0)
  expect lines(tab).size == 2 and tab.count(css(".pass[aria-pressed=true]")) == 0
}

test "with four lines, the card and Drip and spin fit in the window, and the card hasn't moved" {
  set_time_limit(120s)
  for has_touch in [false, true] {
    tab = open_show(Device { has_touch })
    for control in ["Sketch rays", "×12", "4"] { tab.click(control) }
    windows = [(1280, 800), (390, 800)]
    var empty = List<BoundingBox>()
    for (width, height) in windows {
      tab.resize(width, height)
      empty.push(tab.bounding_box(css("canvas")))
    }

    tab.resize(960, 640)
    low = tab.bounding_box(css("canvas"))
    for _ in 0..4 { sketch_ray(tab, "Red", 0.0, 90.0, 350.0, curl: 60.0) }
    expect tab.bounding_box(css("canvas")) == low
    for index, (width, height) in windows {
      tab.resize(width, height)
      look(tab)
      (card, button) = (tab.bounding_box(css("canvas")), tab.bounding_box("Drip and spin"))
      expect lines(tab).size == 4 and not tab.overflows_horizontally(css("html"))
      expect card == empty[index] and card.y >= 0.0
      expect max(card.y + card.height, button.y + button.height) <= F64(height)
    }

    tab.close()
  }
}

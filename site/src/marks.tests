// The marks that show where the bottle or the sponge will work, and where it is working.
import test_tabs { BrowserTab, wait }
import ./helpers { Device, open_page, point, seen_at, strobe_switch }
import ./physics/geometry { Point, polar }

with test_tabs

// The marks are thin, so these tests have a pixel to a cell.
const sharp_screen = Device { pixel_ratio: 2.0 }

fn seen(tab: BrowserTab, center: Point, radius: F64, degrees: Int) -> Text {
  place = center + polar(radius, F64(degrees).to_radians())
  seen_at(tab, place.x, place.y)
}

// At how many of 40 places a circle round the spindle is marked, in its lower left quarter.
fn marks_on_arc(tab: BrowserTab, radius: F64) -> Int {
  List.filled_by(40, step => seen(tab, Point {}, radius, 110 + step)).count(name => name != "paper")
}

test "a hand that rests over a turning card has a dotted circle, and over a stopped card has none" {
  set_time_limit(120s)
  tab = open_page(sharp_screen)
  for tool in ["Medium", "Sponge"] {
    tab.click(tool)
    point(tab, 200.0, 0.0)
    wait(50ms)
    expect 5 <= marks_on_arc(tab, 200.0) <= 20
    expect marks_on_arc(tab, 195.0) == 0 and marks_on_arc(tab, 205.0) == 0
    tab.press("s")
    wait(500ms)
    expect marks_on_arc(tab, 200.0) == 0
    tab.press("s")
  }
}

test "under the strobe, a dark ring goes round the card with the sponge or the stream" {
  set_time_limit(120s)
  far_side = Point { x: -200.0 }
  for (tool, radius, over_top) in [("Sponge", 28.5, "paper"), ("Fine", 13.0, "pink")] {
    tab = open_page(sharp_screen)
    for control in [strobe_switch, tool] { tab.click(control) }
    point(tab, 200.0, 0.0)
    tab.pointer_down()
    wait(750ms)
    for degrees in 0..360 by 30 {
      expect seen(tab, far_side, radius, degrees) == "black"
      for beside in [-4.0, 4.0] {
        expect seen(tab, far_side, radius + beside, degrees) != "black"
      }
    }

    for degrees in 200..=290 by 15 { expect seen(tab, Point {}, 200.0, degrees) == over_top }
    expect marks_on_arc(tab, 200.0) == 0
    tab.close()
  }
}

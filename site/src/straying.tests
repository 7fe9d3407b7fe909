// What the hand does when the pointer turns up away from where it was left.
import test_tabs { BrowserTab, css, wait }
import ./helpers { account, dots, drag, look, open_with_dots, pixel_of, point, seen_at }

with test_tabs

const three_places: List<(F64, F64)> = [(-200.0, 0.0), (0.0, 0.0), (200.0, 0.0)]

// This can take the mouse off the drum, which `point` can only do while its button is down.
fn glide(tab: BrowserTab, places: [(F64, F64)], pause: Duration) {
  (canvas, page) = (tab.bounding_box(css("canvas")), tab.bounding_box(css("main")))
  for (x, y) in places {
    tab.point_at(css("main"), canvas.x - page.x + pixel_of(x), canvas.y - page.y + pixel_of(y))
    wait(pause)
  }
}

// The way round is slow enough for a puddle at (-350, 0) to spread past (-300, 0).
fn go_round_top_with_space_held(tab: BrowserTab) {
  tab.focus("The card")
  point(tab, -350.0, 0.0)
  tab.key_down("space")
  glide(tab, [(-500.0, 0.0), (-450.0, -450.0), (0.0, -500.0), (450.0, -450.0), (500.0, 0.0)], 800ms)
  glide(tab, [(470.0, 0.0)], 50ms)
  tab.key_up("space")
  look(tab)
}

test "with Space held, going round the outside of the drum wipes nothing" {
  set_time_limit(120s)
  tab = open_with_dots(three_places)
  go_round_top_with_space_held(tab)
  expect account(tab) == dots(3, 0)
}

test "nor does it draw a line" {
  set_time_limit(120s)
  tab = open_with_dots(three_places)
  tab.click("Blue")
  go_round_top_with_space_held(tab)
  expect seen_at(tab, -350.0, 0.0) == "blue"
  for x in -298..=380 by 20 { expect seen_at(tab, F64(x), 0.0) is "paper" | "pink" }
}

test "a mouse that comes onto the drum while Space is held wipes nothing, but its drag does" {
  set_time_limit(120s)
  tab = open_with_dots(three_places)
  tab.focus("The card")
  tab.key_down("space")
  glide(tab, [(-470.0, 0.0)], 50ms)
  tab.key_up("space")
  expect account(tab) == dots(3, 0)
  drag(tab, [(-300.0, 0.0), (300.0, 0.0)])
  expect account(tab) == dots(0, 3)
}

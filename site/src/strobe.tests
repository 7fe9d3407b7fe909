// The strobe, and where the hand works under it.
import test_tabs { BrowserTab, becomes_true, wait }
import ./helpers {
  Device, account, hold, look, open_show, open_stopped, open_strobing, painted_around, point,
  seen_at, shown_speed, strobe_switch,
}

with test_tabs

test "the strobe holds the picture still while the card spins" {
  tab = open_stopped()
  hold(tab, 40.0, 0.0, 100ms)
  tab.click(strobe_switch)
  tab.click("Start")
  wait(500ms)
  expect shown_speed(tab) == "40 rpm" and seen_at(tab, 40.0, 0.0) == "pink"
  tab.click(strobe_switch)
  wait(500ms)
  expect seen_at(tab, 40.0, 0.0) == "paper"
}

test "someone who prefers less motion starts with the strobe on" {
  tab = open_show(Device { asks_for_less_motion: true })
  expect tab.is_checked(strobe_switch)
}

fn drag_once_stopped(tab: BrowserTab, x: F64) {
  expect becomes_true(2s, () => shown_speed(tab) == "0 rpm")
  point(tab, x, 0.0)
  wait(50ms)
  tab.pointer_up()
  look(tab)
}

test "a sponge that was down as the card stopped wipes one gap in a ring, under the pointer" {
  set_time_limit(120s)
  tab = open_strobing()
  tab.click("Fine")
  hold(tab, 200.0, 0.0, 2s)
  tab.click("Sponge")
  point(tab, 0.0, 0.0)
  tab.pointer_down()
  wait(1s)
  tab.press("s")
  drag_once_stopped(tab, 200.0)
  expect [-36.0, -26.0, 0.0, 26.0, 36.0].map(y => seen_at(tab, 198.0, y))
    == ["pink", "paper", "paper", "paper", "pink"]

  // The places are 21 cells apart, so the gap holds three.
  expect painted_around(tab, 200.0) == 57
  tab.click("Undo")
  look(tab)
  expect painted_around(tab, 200.0) == 60 and account(tab).flung == 0
}

test "a bottle that was pressed as the card slowed draws a line straight to the pointer" {
  set_time_limit(120s)
  tab = open_strobing()
  tab.type("Speed", "180")
  wait(500ms)
  tab.click("Stop")
  wait(500ms)
  point(tab, 0.0, 0.0)
  tab.pointer_down()
  drag_once_stopped(tab, 300.0)
  for x in 0..=300 by 20 { expect seen_at(tab, F64(x), 0.0) == "pink" }
  for distance in [65.0, 100.0, 200.0, 300.0] { expect painted_around(tab, distance) == 1 }
}

// What the motor does on going back to Pour paint.
import test_tabs { BrowserTab, wait }
import ./helpers {
  account, dots, drag, look, open_strobing, open_with_two_dots, painted_around, seen_at,
  shown_speed, undo,
}

with test_tabs

fn start_plan_with_motor_at(speed: Str) -> BrowserTab {
  tab = open_strobing()
  tab.type("Speed", speed)
  tab.click("Sketch rays")
  tab.click("Red")
  drag(tab, [(60.0, 0.0), (340.0, 0.0)])
  tab.click("Drip and spin")
  tab
}

fn has_only_dots(tab: BrowserTab) -> Bool {
  seen_at(tab, 60.0, 0.0) == "red" and painted_around(tab, 80.0) == 0
}

test "a plan's drips stay as dots, until Start throws them as a step of its own" {
  set_time_limit(120s)
  tab = start_plan_with_motor_at("180")
  wait(500ms)
  tab.click("Pour paint")
  wait(1s)
  dripped = account(tab)
  expect tab.value("Speed") == "0" and shown_speed(tab) == "0 rpm" and has_only_dots(tab)

  tab.click("Start")
  wait(2s)
  expect shown_speed(tab) == "180 rpm" and not has_only_dots(tab)
  tab.click("Undo")
  look(tab)
  expect account(tab) == dripped and shown_speed(tab) == "0 rpm" and has_only_dots(tab)

  // Going back was no step, so the next one is Drip and spin.
  expect undo(tab).poured == 0 and tab.is_enabled("Drip and spin")
}

test "the motor is stopped if drops are still running, however slow it is" {
  set_time_limit(120s)
  tab = start_plan_with_motor_at("5")
  wait(2s)
  tab.click("Pour paint")
  expect tab.value("Speed") == "0"
  tab.click("Start")
  expect tab.value("Speed") == "5"
}

test "a speed that the wet paint can stand is kept" {
  set_time_limit(120s)
  tab = open_with_two_dots()
  tab.type("Speed", "20")
  for mode in ["Sketch rays", "Pour paint"] { tab.click(mode) }
  wait(500ms)
  expect shown_speed(tab) == "20 rpm" and account(tab) == dots(2)
  expect undo(tab) == dots(1)
}

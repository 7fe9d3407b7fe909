// The motor's controls.
import test_tabs { BrowserTab, css, wait }
import ./helpers {
  account, dots, drag, hold, look, open_page, open_show, open_strobing, open_with_two_dots,
  painted_around, pixel_of, seen_at, shown_speed, tap, undo, watch_show,
}

with test_tabs

test "the wheel changes the speed, within its limits" {
  tab = open_page()
  tab.scroll_by(css("canvas"), 0.0, -100.0)
  wait(300ms)
  expect shown_speed(tab) == "50 rpm"
  for _ in 0..7 { tab.scroll_by(css("canvas"), 0.0, 100.0) }
  wait(500ms)
  expect shown_speed(tab) == "0 rpm"
}

test "a whirl ends by itself, Stop cuts one short, and Start goes back to the chosen speed" {
  tab = open_page()
  tab.type("Speed", "25")
  tab.click("Whirl")
  wait(1s)
  expect shown_speed(tab) == "140 rpm"
  wait(4s)
  expect shown_speed(tab) == "25 rpm"
  tab.click("Whirl")
  tab.click("Stop")
  wait(500ms)
  expect shown_speed(tab) == "0 rpm"
  tab.click("Start")
  wait(500ms)
  expect shown_speed(tab) == "25 rpm"
}

test "the card turns clockwise, until it's reversed" {
  set_time_limit(120s)
  for is_reversed in [false, true] {
    tab = open_page()
    if is_reversed { tab.click("Reverse") }
    wait(600ms)

    // This is a third of a turn, which carries the paint past six or twelve o'clock.
    hold(tab, 150.0, 0.0, 500ms)
    expect (seen_at(tab, 0.0, 150.0) == "pink") == not is_reversed
    expect (seen_at(tab, 0.0, -150.0) == "pink") == is_reversed
    tab.close()
  }
}

test "the bulbs light up with the speed, in the direction of the turn" {
  set_time_limit(120s)
  tab = open_page()
  tab.type("Speed", "60")

  // A third of top speed lights the bulbs from twelve o'clock to nearly four, or back to eight.
  for (lit_side, dark_side) in [(461.0, -461.0), (-461.0, 461.0)] {
    wait(1s)
    expect tab.color_at(css("canvas"), pixel_of(lit_side), pixel_of(0.0)).g > 200
    expect tab.color_at(css("canvas"), pixel_of(dark_side), pixel_of(0.0)).g < 100
    expect tab.color_at(css("canvas"), pixel_of(0.0), pixel_of(461.0)).g < 100
    tab.click("Reverse")
  }
}

// The speed that's shown, which is negative if the bulbs are lit counterclockwise. At top speed
// they're all lit, so this can't tell.
fn seen_spin(tab: BrowserTab) -> Int {
  rpm = shown_speed(tab).strip_suffix(" rpm")?.to_int() else panic("the speed should be a number")
  if tab.color_at(css("canvas"), pixel_of(-80.0), pixel_of(-454.0)).g > 200 { -rpm } else { rpm }
}

test "during a whirl, Faster doesn't slow the card, which afterward keeps the faster speed" {
  set_time_limit(120s)
  tab = open_page()
  tab.set_frame_rate(20)
  tab.click("Whirl")
  tab.press("d")
  wait(1s)
  expect seen_spin(tab) == 140
  wait(4s)
  expect seen_spin(tab) == 50
}

// Taking over from a show.

test "any control of the motor takes over from a show" {
  set_time_limit(120s)
  for control in ["Stop", "Reverse", "Whirl", "Speed"] {
    tab = open_show()
    wait(300ms)
    if control == "Speed" { tab.type("Speed", "10") } else { tab.click(control) }
    poured = account(tab).poured
    wait(200ms)
    expect account(tab).poured == poured > 0
    tab.close()
  }
}

// A show pours clockwise at 55 rpm, whatever the motor was set to before it.
fn show_after(speed: Str, is_reversed: Bool) -> BrowserTab {
  tab = open_page()
  tab.set_frame_rate(20)
  tab.type("Speed", speed)
  if is_reversed { tab.click("Reverse") }
  tab.click("Surprise me")
  wait(250ms)
  expect seen_spin(tab) == 55
  tab
}

test "during a show, Faster doesn't slow the card" {
  tab = show_after("40", false)
  tab.press("d")
  wait(500ms)
  expect seen_spin(tab) == 65
}

test "Reverse reverses a show, even if the card was reversed before it" {
  tab = show_after("55", true)
  tab.click("Reverse")
  wait(600ms)
  expect seen_spin(tab) == -55
}

test "a press on a show's card ends the show, and goes back to my own speed" {
  set_time_limit(120s)
  tab = open_page()
  tab.type("Speed", "90")
  shown = watch_show(tab, 1s)
  expect shown_speed(tab) == "55 rpm"
  tap(tab, 0.0, 0.0)
  wait(500ms)
  expect shown_speed(tab) == "90 rpm" and account(tab).poured == shown.poured + 15_000
}

table Control    | spin_after: Int {
  faster_key     | 65
  slower_key     | 45
  wheel_up       | 65
  wheel_down     | 45
  slider         | 70
  reverse_button | -55
  whirl_button   | 140
  stop_button    | 0
}

fn work(tab: BrowserTab, control: Control) {
  match control {
    :faster_key => tab.press("d")
    :slower_key => tab.press("a")
    :wheel_up => tab.scroll_by(css("canvas"), 0.0, -100.0)
    :wheel_down => tab.scroll_by(css("canvas"), 0.0, 100.0)
    :slider => tab.type("Speed", "70")
    :reverse_button => tab.click("Reverse")
    :whirl_button => tab.click("Whirl")
    :stop_button => tab.click("Stop")
  }
}

test "each control works from the spin that a show is seen to have, and not from an earlier one" {
  set_time_limit(240s)
  for (speed, is_reversed) in [("0", true), ("120", false)] {
    for control in Control.all {
      tab = show_after(speed, is_reversed)
      work(tab, control)
      wait(600ms)
      expect (control, seen_spin(tab)) == (control, control.spin_after)
      tab.close()
    }
  }
}

// Going back to Pour paint.

fn start_plan_with_motor_at(speed: Str) -> BrowserTab {
  tab = open_strobing()
  tab.type("Speed", speed)
  tab.click("Sketch rays")
  tab.click("Red")
  drag(tab, [(60.0, 0.0), (340.0, 0.0)])
  tab.click("Drip and spin")
  tab
}

fn has_only_dots(tab: BrowserTab) -> Bool {
  seen_at(tab, 60.0, 0.0) == "red" and painted_around(tab, 80.0) == 0
}

test "back in Pour paint, a plan's drips stay as dots until Start throws them, as a step of its own" {
  set_time_limit(120s)
  tab = start_plan_with_motor_at("180")
  wait(500ms)
  tab.click("Pour paint")
  wait(1s)
  dripped = account(tab)
  expect tab.value("Speed") == "0" and shown_speed(tab) == "0 rpm" and has_only_dots(tab)

  tab.click("Start")
  wait(2s)
  expect shown_speed(tab) == "180 rpm" and not has_only_dots(tab)
  tab.click("Undo")
  look(tab)
  expect account(tab) == dripped and shown_speed(tab) == "0 rpm" and has_only_dots(tab)

  // Going back was no step, so the next one is Drip and spin.
  expect undo(tab).poured == 0 and tab.is_enabled("Drip and spin")
}

test "going back to Pour paint stops the motor if drops are still running, however slow it is" {
  set_time_limit(120s)
  tab = start_plan_with_motor_at("5")
  wait(2s)
  tab.click("Pour paint")
  expect tab.value("Speed") == "0"
  tab.click("Start")
  expect tab.value("Speed") == "5"
}

test "going back to Pour paint keeps a speed that the wet paint can stand" {
  set_time_limit(120s)
  tab = open_with_two_dots()
  tab.type("Speed", "20")
  for mode in ["Sketch rays", "Pour paint"] { tab.click(mode) }
  wait(500ms)
  expect shown_speed(tab) == "20 rpm" and account(tab) == dots(2)
  expect undo(tab) == dots(1)
}

import test_tabs { BrowserTab, css, wait }
import ./helpers { open_page, pixel_of, shown_speed }

with test_tabs

// The speed that's shown, which is negative if the bulbs are lit counterclockwise. At top speed
// they're all lit, so this can't tell.
fn seen_spin(tab: BrowserTab) -> Int {
  rpm = shown_speed(tab).strip_suffix(" rpm")?.to_int() else panic("the speed should be a number")
  if tab.color_at(css("canvas"), pixel_of(-80.0), pixel_of(-454.0)).g > 200 { -rpm } else { rpm }
}

// A show pours clockwise at 55 rpm, whatever the motor was set to before it.
fn show_after(speed: Str, is_reversed: Bool) -> BrowserTab {
  tab = open_page()
  tab.set_frame_rate(20)
  tab.type("Speed", speed)
  if is_reversed { tab.click("Reverse") }
  tab.click("Surprise me")
  wait(250ms)
  expect seen_spin(tab) == 55
  tab
}

test "during a show, Faster doesn't slow the card" {
  tab = show_after("40", false)
  tab.press("d")
  wait(500ms)
  expect seen_spin(tab) == 65
}

test "nor does it during a whirl, after which the card keeps the faster speed" {
  set_time_limit(120s)
  tab = open_page()
  tab.set_frame_rate(20)
  tab.click("Whirl")
  tab.press("d")
  wait(1s)
  expect seen_spin(tab) == 140
  wait(4s)
  expect seen_spin(tab) == 50
}

test "Reverse reverses a show, even if the card was reversed before it" {
  tab = show_after("55", true)
  tab.click("Reverse")
  wait(600ms)
  expect seen_spin(tab) == -55
}

table Control    | spin_after: Int {
  faster_key     | 65
  slower_key     | 45
  wheel_up       | 65
  wheel_down     | 45
  slider         | 70
  reverse_button | -55
  whirl_button   | 140
  stop_button    | 0
}

fn work(tab: BrowserTab, control: Control) {
  match control {
    :faster_key => tab.press("d")
    :slower_key => tab.press("a")
    :wheel_up => tab.scroll_by(css("canvas"), 0.0, -100.0)
    :wheel_down => tab.scroll_by(css("canvas"), 0.0, 100.0)
    :slider => tab.type("Speed", "70")
    :reverse_button => tab.click("Reverse")
    :whirl_button => tab.click("Whirl")
    :stop_button => tab.click("Stop")
  }
}

test "each control works from the spin that a show is seen to have, and not from an earlier one" {
  set_time_limit(240s)
  for (speed, is_reversed) in [("0", true), ("120", false)] {
    for control in Control.all {
      tab = show_after(speed, is_reversed)
      work(tab, control)
      wait(600ms)
      expect (control, seen_spin(tab)) == (control, control.spin_after)
      tab.close()
    }
  }
}

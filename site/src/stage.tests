import test_tabs { css, wait }
import ./helpers {
  account, hold, look, open_page, open_stopped, painted_around, pixel_of, point, pour_dot, seen_at,
  shown_speed, strobe_switch,
}

with test_tabs

test "a still hand draws a ring, and a whirl throws it into rays" {
  set_time_limit(120s)
  tab = open_page()
  tab.click("Thick")
  hold(tab, 120.0, 0.0, 1700ms)
  expect painted_around(tab, 120.0) == 60 and painted_around(tab, 220.0) == 0
  tab.click("Whirl")
  wait(2500ms)
  expect 10 < painted_around(tab, 220.0) < 50 and painted_around(tab, 80.0) == 0
}

test "a minute after six seconds of Thick on the turning card, the page shows it all dry" {
  set_time_limit(480s)
  tab = open_page()
  tab.click("Thick")
  tab.set_frame_rate(20)
  hold(tab, 100.0, 0.0, 6s)
  wait(1m)
  now = account(tab)
  expect now.wet == 0 and now.dry + now.flung == now.poured == 12_960_000
  expect shown_speed(tab) == "40 rpm" and tab.is_disabled("Blow dry")
}

test "on a stopped card, the chosen color lands under the pointer" {
  tab = open_stopped()
  tab.click("Green")
  pour_dot(tab, -150.0, 200.0)
  expect seen_at(tab, -150.0, 200.0) == "green" and seen_at(tab, 150.0, 200.0) == "paper"
}

test "two quick clicks leave two dots, and no line between them" {
  tab = open_stopped()
  for x in [-100.0, 100.0] {
    point(tab, x, 0.0)
    tab.pointer_down()
    tab.pointer_up()
    wait(20ms)
  }

  look(tab)
  expect [-100.0, 0.0, 100.0].map(x => seen_at(tab, x, 0.0)) == ["pink", "paper", "pink"]
}

test "a press that follows another before the next tick isn't joined to it" {
  tab = open_stopped()
  for x in [-100.0, 100.0] {
    point(tab, x, 0.0)
    tab.pointer_down()
    wait(50ms)
    tab.pointer_up()
  }

  look(tab)
  expect [-100.0, 0.0, 100.0].map(x => seen_at(tab, x, 0.0)) == ["pink", "paper", "pink"]
}

test "the wheel changes the speed, within its limits" {
  tab = open_page()
  tab.scroll_by(css("canvas"), 0.0, -100.0)
  wait(300ms)
  expect shown_speed(tab) == "50 rpm"
  for _ in 0..7 { tab.scroll_by(css("canvas"), 0.0, 100.0) }
  wait(500ms)
  expect shown_speed(tab) == "0 rpm"
}

test "a whirl ends by itself, Stop cuts one short, and Start goes back to the chosen speed" {
  tab = open_page()
  tab.type("Speed", "25")
  tab.click("Whirl")
  wait(1s)
  expect shown_speed(tab) == "140 rpm"
  wait(4s)
  expect shown_speed(tab) == "25 rpm"
  tab.click("Whirl")
  tab.click("Stop")
  wait(500ms)
  expect shown_speed(tab) == "0 rpm"
  tab.click("Start")
  wait(500ms)
  expect shown_speed(tab) == "25 rpm"
}

test "the card turns clockwise, until it's reversed" {
  for is_reversed in [false, true] {
    tab = open_page()
    if is_reversed { tab.click("Reverse") }
    wait(600ms)

    // This is a third of a turn, which carries the paint past six or twelve o'clock.
    hold(tab, 150.0, 0.0, 500ms)
    expect (seen_at(tab, 0.0, 150.0) == "pink") == not is_reversed
    expect (seen_at(tab, 0.0, -150.0) == "pink") == is_reversed
    tab.close()
  }
}

test "the bulbs light up with the speed, in the direction of the turn" {
  set_time_limit(120s)
  tab = open_page()
  tab.type("Speed", "60")

  // A third of top speed lights the bulbs from twelve o'clock to nearly four, or back to eight.
  for (lit_side, dark_side) in [(461.0, -461.0), (-461.0, 461.0)] {
    wait(1s)
    expect tab.color_at(css("canvas"), pixel_of(lit_side), pixel_of(0.0)).g > 200
    expect tab.color_at(css("canvas"), pixel_of(dark_side), pixel_of(0.0)).g < 100
    expect tab.color_at(css("canvas"), pixel_of(0.0), pixel_of(461.0)).g < 100
    tab.click("Reverse")
  }
}

test "the strobe holds the picture still while the card spins" {
  tab = open_stopped()
  hold(tab, 40.0, 0.0, 100ms)
  tab.click(strobe_switch)
  tab.click("Start")
  wait(500ms)
  expect shown_speed(tab) == "40 rpm" and seen_at(tab, 40.0, 0.0) == "pink"
  tab.click(strobe_switch)
  wait(500ms)
  expect seen_at(tab, 40.0, 0.0) == "paper"
}

import test_tabs { css, wait }
import ./helpers {
  account, open_page, open_sketching, open_stopped, pixel_of, point, seen_at, touch_screen,
}

with test_tabs

test "a second finger neither pours nor ends the first one's stream" {
  tab = open_stopped(touch_screen)
  tab.finger_down(css("canvas"), pixel_of(100.0), pixel_of(0.0))
  tab.finger_down(css("canvas"), pixel_of(-200.0), pixel_of(0.0), finger: 2)
  tab.finger_move(css("canvas"), pixel_of(-200.0), pixel_of(50.0), finger: 2)
  wait(100ms)
  tab.finger_up(finger: 2)
  before = account(tab).poured
  wait(100ms)
  expect account(tab).poured > before
  tab.finger_up()
  wait(50ms)
  expect seen_at(tab, 100.0, 0.0) == "pink" and seen_at(tab, -200.0, 50.0) == "paper"

  // The bottle goes when the finger does.
  expect seen_at(tab, 160.0, -58.0) == "paper"
}

test "a touch that the browser takes over leaves no ray, and the next one works" {
  tab = open_sketching("×8", touch_screen)
  for is_canceled in [true, false] {
    tab.finger_down(css("canvas"), pixel_of(100.0), pixel_of(0.0))
    tab.finger_move(css("canvas"), pixel_of(300.0), pixel_of(0.0))
    if is_canceled { tab.cancel_touch() } else { tab.finger_up() }
    expect tab.is_disabled("Drip and spin") == is_canceled
  }
}

test "letting go away from the canvas ends the stream" {
  tab = open_page()
  point(tab, 100.0, 0.0)
  tab.pointer_down()
  wait(50ms)
  point(tab, 800.0, 0.0)
  wait(50ms)
  tab.pointer_up()
  before = account(tab)
  wait(200ms)
  expect account(tab).poured == before.poured and before.flung > 0
}

test "a double click that comes between two frames pours twice" {
  tab = open_stopped()
  tab.double_click(css("canvas"))
  wait(100ms)
  expect account(tab).poured == 30_000
}

test "at any frame rate, each tap leaves its own spot, and Undo takes them back one by one" {
  set_time_limit(120s)
  for frames_a_second in [2, 20, 60, 144] {
    tab = open_stopped()
    tab.set_frame_rate(frames_a_second)
    for x in [-100.0, 0.0, 100.0] {
      point(tab, x, 0.0)
      tab.pointer_down()
      tab.pointer_up()
    }

    tab.hover(css("h1"))
    wait(600ms)
    expect [-100.0, -50.0, 0.0, 50.0, 100.0].map(x => seen_at(tab, x, 0.0))
      == ["pink", "paper", "pink", "paper", "pink"]
    for taps in [3, 2, 1] {
      expect account(tab).poured == taps * 15_000
      tab.click("Undo")
    }

    tab.close()
  }
}

// What Undo does after the speed has been raised.
import test_tabs { BrowserTab, wait }
import ./helpers { account, look, open_with_two_puddles, red_puddle, shown_speed, two_puddles }

with test_tabs

test "Undo takes back the rays that a higher speed made, and leaves both puddles" {
  set_time_limit(120s)
  for is_by_slider in [true, false] {
    tab = open_with_two_puddles()
    if is_by_slider {
      for speed in ["60", "120", "180"] { tab.type("Speed", speed) }
    } else {
      for _ in 0..18 { tab.press("d") }
    }

    wait(2s)
    thrown = account(tab)
    expect thrown.flung > 0
    tab.click("Undo")
    look(tab)
    expect account(tab) == two_puddles and shown_speed(tab) == "0 rpm"
    tab.click("Redo")
    expect account(tab) == thrown
    tab.close()
  }
}

test "a raise after which nothing runs is no step, and leaves Redo alone" {
  set_time_limit(120s)
  tab = open_with_two_puddles()
  tab.type("Speed", "10")
  wait(2s)
  tab.click("Undo")
  expect account(tab) == red_puddle
  tab.type("Speed", "10")
  wait(2s)
  expect shown_speed(tab) == "10 rpm"
  tab.click("Redo")
  expect account(tab) == two_puddles
}

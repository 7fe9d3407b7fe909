import test_tabs { css, wait }
import ./helpers { account, drag, look, open_page, open_stopped, point, seen_at, shown_speed }

with test_tabs

test "the keys run the motor without breaking the stream" {
  tab = open_page()
  point(tab, 100.0, 0.0)
  tab.pointer_down()
  for (key, speed) in [
    ("d", "50 rpm"), ("s", "0 rpm"), ("s", "50 rpm"), ("a", "40 rpm"), ("w", "140 rpm"),
  ] {
    before = account(tab).poured
    tab.press(key)
    wait(400ms)
    expect shown_speed(tab) == speed and account(tab).poured >= before + 23 * 15_000
  }
}

test "a painting can be made with the keyboard alone" {
  tab = open_stopped()
  tab.focus("The card")
  tab.press("c")
  tab.press("c")
  tab.key_down("space")
  for _ in 0..5 {
    wait(30ms)
    tab.press("down")
  }

  wait(30ms)
  tab.key_up("space")
  tab.focus("Whirl")
  look(tab)
  expect [0.0, 25.0, 50.0, 80.0].map(y => seen_at(tab, 120.0, y))
    == ["black", "black", "black", "paper"]
  tab.press("ctrl+z")
  expect account(tab).poured == 0
}

test "the stream stops if the focus leaves while Space is held" {
  tab = open_stopped()
  tab.focus("The card")
  tab.key_down("space")
  wait(100ms)
  tab.focus("Speed")
  poured = account(tab).poured
  wait(200ms)
  expect account(tab).poured == poured > 0
}

test "while sketching, the motor's keys and the wheel do nothing, and W paints the sketch" {
  tab = open_page()
  tab.click("Sketch rays")
  for key in ["w", "d", "s"] { tab.press(key) }
  tab.scroll_by(css("canvas"), 0.0, -100.0)
  expect tab.is_disabled("Undo")
  drag(tab, [(100.0, 0.0), (200.0, 0.0)])
  tab.press("w")
  wait(500ms)
  expect account(tab).poured > 0
  tab.click("Pour paint")
  expect tab.value("Speed") == "40"
}

test "the help lists the keys, and closes with Escape" {
  tab = open_page()
  tab.click("How it works")
  expect tab.is_visible("Next color") and tab.is_visible("Faster")
  tab.press("escape")
  expect not tab.is_visible("Next color")
}

test "paint that's poured where the arrow keys stop lands on the card" {
  set_time_limit(120s)
  tab = open_page()
  tab.click("Fine")
  tab.focus("The card")
  for _ in 0..30 { tab.press("right") }
  tab.key_down("space")
  wait(500ms)
  expect account(tab).flung == 0 < account(tab).wet
}

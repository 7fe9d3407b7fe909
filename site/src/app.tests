import test_tabs { BrowserTab, css, wait }
import ./helpers { account, drag, open_page, open_show, paint, plan_text, tap }

with test_tabs

test "the page fits a phone, upright or on its side" {
  tab = open_show()
  wait(1s)
  for (width, height) in [(320, 640), (390, 800), (667, 375), (844, 390), (820, 1100)] {
    tab.resize(width, height)
    canvas = tab.bounding_box(css("canvas"))
    expect not tab.overflows_horizontally(css("html"))
    expect canvas.width == canvas.height and canvas.y + canvas.height <= F64(height)
  }
}

test "the ledger still adds up after any clicking about" {
  set_time_limit(120s)
  tab = open_show()
  tab.set_frame_rate(4)
  tab.run_random_steps(60)
  tab.press("escape")
  now = account(tab)
  expect now.wet + now.dry + now.flung == now.poured
}

fn expect_reload_to_ask(tab: BrowserTab, times: Size) {
  earlier = tab.browser_messages()
  tab.reload()
  expect tab.browser_messages() == earlier + List.filled(times, "Leave site?")
}

test "the browser asks before a reload, once the person has poured or sketched" {
  set_time_limit(120s)
  for (made, messages) in [("nothing", 0), ("a tap", 1), ("a ray", 1)] {
    tab = open_page()
    if made == "a tap" { tap(tab, 100.0, 0.0) }
    if made == "a ray" {
      tab.click("Sketch rays")
      drag(tab, [(100.0, 0.0), (200.0, 0.0)])
    }

    // Undo could still bring it back.
    tab.click("Surprise me")
    expect_reload_to_ask(tab, messages)
    tab.close()
  }
}

test "a reload asks nothing after buttons alone, but does after a press of the sponge that's undone" {
  set_time_limit(120s)
  tab = open_show()
  for button in ["Whirl", "Blow dry", "Surprise me", "New card", "Undo"] {
    wait(1s)
    tab.click(button)
  }

  expect_reload_to_ask(tab, 0)
  tab.click("Sponge")
  tap(tab, 0.0, 0.0)
  tab.click("Undo")
  expect_reload_to_ask(tab, 1)
}

test "README.md's example says what it shows" {
  set_time_limit(120s)
  tab = open_show()
  wait(1s)
  tab.click("Sketch rays")
  tab.press("shift+tab")
  tab.key_down("space")
  for _ in 0..20 { tab.press("right") }
  tab.key_up("space")
  expect plan_text(tab) == "8 drips, then 100 rpm clockwise."
  paint(tab)
  expect plan_text(tab) == "The paint followed 100% of your sketch."
}

import test_tabs { BrowserTab, css, wait }
import ./helpers { open_page }

with test_tabs

// Whether all of a part is inside both the dialog and the window.
fn is_in_sight(tab: BrowserTab, part: Str, window_height: Int) -> Bool {
  (box, frame) = (tab.bounding_box(css(part)), tab.bounding_box(css(".help")))
  box.y >= max(frame.y, 0.0)
    and box.y + box.height <= min(frame.y + frame.height, F64(window_height))
}

test "How it works opens at its heading, even after it was scrolled down and closed" {
  set_time_limit(120s)
  for (width, height) in [(390, 800), (1366, 650)] {
    tab = open_page()
    tab.resize(width, height)
    for is_by_escape in [false, false, true] {
      tab.click("How it works")
      wait(300ms)
      expect is_in_sight(tab, ".help h2", height) and is_in_sight(tab, ".help h2 + p", height)
      tab.scroll_by(css(".help"), 0.0, 2000.0)
      wait(300ms)
      expect is_in_sight(tab, ".help footer", height) and not is_in_sight(tab, ".help h2", height)
      if is_by_escape { tab.press("escape") } else { tab.click("Close") }
      expect tab.count(css(".help")) == 0
    }

    tab.close()
  }
}

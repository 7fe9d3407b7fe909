import test_tabs { BrowserTab, css }
import ./helpers { dot, drag, open_stopped }

with test_tabs

fn hint_starts(tab: BrowserTab, words: Str) -> Bool {
  tab.texts(css(".hint")).join("").starts_with(words)
}

test "the hint follows what's on the card" {
  tab = open_stopped()
  expect hint_starts(tab, "Press on the card to pour.")
  dot(tab, 100.0, 0.0)
  expect hint_starts(tab, "Add more colors")
  tab.click("Blow dry")
  expect hint_starts(tab, "Dry paint never moves")
  tab.click("Sketch rays")
  expect hint_starts(tab, "Drag from the middle")
  drag(tab, [(100.0, 0.0), (200.0, 0.0)])
  expect hint_starts(tab, "The dots are the drips")
  tab.click("Drip and spin")
  expect hint_starts(tab, "The machine is following the plan.")
  tab.click("Surprise me")
  expect hint_starts(tab, "Watch the bottle")
}

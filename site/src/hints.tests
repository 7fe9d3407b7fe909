import test_tabs { BrowserTab, css }
import ./helpers { drag, open_show, open_stopped, tap }

with test_tabs

fn hint_starts(tab: BrowserTab, words: Str) -> Bool {
  tab.texts(css(".hint")).join("").starts_with(words)
}

test "the hint follows what's on the card" {
  tab = open_stopped()
  expect hint_starts(tab, "Press on the card to pour.")
  tap(tab, 100.0, 0.0)
  expect hint_starts(tab, "Add more colors")
  tab.click("Blow dry")
  expect hint_starts(tab, "Dry paint never moves")
  tab.click("Sketch rays")
  expect hint_starts(tab, "Drag from the middle")
  drag(tab, [(100.0, 0.0), (200.0, 0.0)])
  expect hint_starts(tab, "The dots are the drips")
  tab.click("Drip and spin")
  expect hint_starts(tab, "The machine is following the plan.")
  tab.click("Surprise me")
  expect hint_starts(tab, "Watch the bottle")
}

test "the sponge has its own hints, and a card that it has wiped bare is ready to pour on" {
  set_time_limit(120s)
  tab = open_show()
  tab.click("Sponge")
  expect hint_starts(tab, "This one is the machine's. Pour your own, and the sponge")
  for button in ["Sketch rays", "Pour paint", "Stop", "Medium"] { tab.click(button) }
  tap(tab, 0.0, 0.0)
  tab.click("Sponge")
  expect hint_starts(tab, "Press the sponge on wet paint")
  tap(tab, 0.0, 0.0)
  tab.click("Medium")
  expect hint_starts(tab, "Press on the card to pour.")
  tab.click("How it works")
  expect tab.has_text(css(".help"), "The sponge soaks up the wet paint")
}

import test_tabs { BrowserTab, wait }
import ./helpers {
  Device, account, count_around, hold, look, name_of, open_page, open_show, open_stopped, pour_dot,
  seen_at, strobe_switch, tap,
}
import ./png { Picture, read_png }

with test_tabs

test "a blank card has nothing to undo, dry, replace or save" {
  tab = open_stopped()
  buttons = ["Undo", "Blow dry", "New card", "Save"]
  expect buttons.all(button => tab.is_disabled(button)) and tab.is_disabled("Redo")
  tap(tab, 100.0, 0.0)
  expect buttons.all(button => tab.is_enabled(button)) and tab.is_disabled("Redo")
}

test "dry paint isn't moved by a whirl" {
  tab = open_stopped()
  tab.click(strobe_switch)
  pour_dot(tab, 350.0, 0.0)
  tab.click("Blow dry")
  before = account(tab)
  tab.click("Whirl")
  wait(1500ms)
  expect account(tab) == before and before.dry == before.poured
  expect seen_at(tab, 350.0, 0.0) == "pink" and seen_at(tab, 380.0, 0.0) == "paper"
}

test "someone who prefers less motion starts with the strobe on" {
  tab = open_show(Device { asks_for_less_motion: true })
  expect tab.is_checked(strobe_switch)
}

fn save(tab: BrowserTab) -> Picture {
  tab.click("Save")
  wait(1s)
  [file] = tab.downloads() else panic("there should be one download")
  expect file.name == "spin-painting.png"
  read_png(file.body)
}

// A saved picture has two pixels to a cell.
fn saved_at(picture: Picture, x: Int, y: Int) -> Text {
  seen = picture.color_at(800 + 2 * x, 800 + 2 * y)
  if seen.a == 0 { "clear" } else { name_of(seen) }
}

test "Save downloads the card as it's seen, with its wet and dry paint, on a clear background" {
  set_time_limit(120s)

  // This card has stopped part of the way round.
  tab = open_stopped()
  hold(tab, 250.0, 0.0, 100ms)
  tab.click("Blow dry")
  tab.click("Green")
  hold(tab, -100.0, 200.0, 100ms)
  picture = save(tab)
  expect (picture.width, picture.height) == (1600, 1600)
  for (x, y, name) in [
    (250, 0, "pink"),
    (-100, 200, "green"),
    (-250, 0, "paper"),
    (-100, -200, "paper"),
    (0, 388, "paper"),
    (0, 394, "clear"),
    (300, -300, "clear"),
  ] {
    expect saved_at(picture, x, y) == name
  }
}

test "flung paint stains the drum, until there's a new card" {
  set_time_limit(120s)
  tab = open_page()
  tab.click("Thick")
  tab.click("Yellow")
  hold(tab, 370.0, 0.0, 1500ms)
  tab.click("Whirl")
  wait(1s)
  expect count_around(tab, 443.0, "yellow") > 10
  tab.click("New card")
  look(tab)
  expect count_around(tab, 443.0, "yellow") == 0
}

import test_tabs { BrowserTab, wait }
import ./helpers { hold, name_of, open_stopped, tap }
import ./png { Picture, read_png }

with test_tabs

test "a blank card has nothing to undo, dry, replace or save" {
  tab = open_stopped()
  buttons = ["Undo", "Blow dry", "New card", "Save"]
  expect buttons.all(button => tab.is_disabled(button)) and tab.is_disabled("Redo")
  tap(tab, 100.0, 0.0)
  expect buttons.all(button => tab.is_enabled(button)) and tab.is_disabled("Redo")
}

fn save(tab: BrowserTab) -> Picture {
  tab.click("Save")
  wait(1s)
  [file] = tab.downloads() else panic("there should be one download")
  expect file.name == "spin-painting.png"
  read_png(file.body)
}

// A saved picture has two pixels to a cell.
fn saved_at(picture: Picture, x: Int, y: Int) -> Text {
  seen = picture.color_at(800 + 2 * x, 800 + 2 * y)
  if seen.a == 0 { "clear" } else { name_of(seen) }
}

test "Save downloads the card as it's seen, with its wet and dry paint, on a clear background" {
  set_time_limit(120s)

  // This card has stopped part of the way round.
  tab = open_stopped()
  hold(tab, 250.0, 0.0, 100ms)
  tab.click("Blow dry")
  tab.click("Green")
  hold(tab, -100.0, 200.0, 100ms)
  picture = save(tab)
  expect (picture.width, picture.height) == (1600, 1600)
  for (x, y, name) in [
    (250, 0, "pink"),
    (-100, 200, "green"),
    (-250, 0, "paper"),
    (-100, -200, "paper"),
    (0, 388, "paper"),
    (0, 394, "clear"),
    (300, -300, "clear"),
  ] {
    expect saved_at(picture, x, y) == name
  }
}

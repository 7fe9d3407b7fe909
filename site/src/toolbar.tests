import test_tabs { BrowserTab, wait }
import ./helpers {
  Device, account, count_around, drag, hold, look, name_of, open_page, open_show, open_stopped,
  point, pour_dot, seen_at, shown_speed, strobe_switch, tap,
}
import ./png { Picture, read_png }

with test_tabs

test "a blank card has nothing to undo, dry, replace or save" {
  tab = open_stopped()
  buttons = ["Undo", "Blow dry", "New card", "Save"]
  expect buttons.all(button => tab.is_disabled(button)) and tab.is_disabled("Redo")
  tap(tab, 100.0, 0.0)
  expect buttons.all(button => tab.is_enabled(button)) and tab.is_disabled("Redo")
}

test "Undo and Redo go through strokes and new cards" {
  tab = open_stopped()
  tap(tab, 100.0, 0.0)
  tab.click("Blue")
  tap(tab, -100.0, 0.0)
  for (button, right, left) in [
    ("New card", "paper", "paper"),
    ("Undo", "pink", "blue"),
    ("Undo", "pink", "paper"),
    ("Redo", "pink", "blue"),
  ] {
    tab.click(button)
    look(tab)
    expect seen_at(tab, 100.0, 0.0) == right and seen_at(tab, -100.0, 0.0) == left
  }

  expect account(tab).poured == 30_000
}

test "Undo goes back 15 steps" {
  set_time_limit(120s)
  tab = open_stopped()
  point(tab, 100.0, 0.0)
  for _ in 0..16 {
    tab.pointer_down()
    tab.pointer_up()
    wait(20ms)
  }

  for _ in 0..15 { tab.click("Undo") }
  expect tab.is_disabled("Undo") and account(tab).poured == 15_000
}

test "undoing a whirl brings the paint back, and it stays" {
  set_time_limit(120s)
  tab = open_stopped()
  pour_dot(tab, 350.0, 0.0)
  tab.click("Whirl")
  wait(1500ms)
  expect account(tab).flung > 0
  tab.click("Undo")
  wait(1500ms)
  expect account(tab).flung == 0 and shown_speed(tab) == "0 rpm"
}

test "dry paint isn't moved by a whirl" {
  tab = open_stopped()
  tab.click(strobe_switch)
  pour_dot(tab, 350.0, 0.0)
  tab.click("Blow dry")
  before = account(tab)
  tab.click("Whirl")
  wait(1500ms)
  expect account(tab) == before and before.dry == before.poured
  expect seen_at(tab, 350.0, 0.0) == "pink" and seen_at(tab, 380.0, 0.0) == "paper"
}

test "someone who prefers less motion starts with the strobe on" {
  tab = open_show(Device { asks_for_less_motion: true })
  expect tab.is_checked(strobe_switch)
}

fn save(tab: BrowserTab) -> Picture {
  tab.click("Save")
  wait(1s)
  [file] = tab.downloads() else panic("there should be one download")
  expect file.name == "spin-painting.png"
  read_png(file.body)
}

// A saved picture has two pixels to a cell.
fn saved_at(picture: Picture, x: Int, y: Int) -> Text {
  seen = picture.color_at(800 + 2 * x, 800 + 2 * y)
  if seen.a == 0 { "clear" } else { name_of(seen) }
}

test "Save downloads the card as it's seen, with its wet and dry paint, on a clear background" {
  set_time_limit(120s)

  // This card has stopped part of the way round.
  tab = open_stopped()
  hold(tab, 250.0, 0.0, 100ms)
  tab.click("Blow dry")
  tab.click("Green")
  hold(tab, -100.0, 200.0, 100ms)
  picture = save(tab)
  expect (picture.width, picture.height) == (1600, 1600)
  for (x, y, name) in [
    (250, 0, "pink"),
    (-100, 200, "green"),
    (-250, 0, "paper"),
    (-100, -200, "paper"),
    (0, 388, "paper"),
    (0, 394, "clear"),
    (300, -300, "clear"),
  ] {
    expect saved_at(picture, x, y) == name
  }
}

test "flung paint stains the drum, until there's a new card" {
  set_time_limit(120s)
  tab = open_page()
  tab.click("Thick")
  tab.click("Yellow")
  hold(tab, 370.0, 0.0, 1500ms)
  tab.click("Whirl")
  wait(1s)
  expect count_around(tab, 443.0, "yellow") > 10
  tab.click("New card")
  look(tab)
  expect count_around(tab, 443.0, "yellow") == 0
}

test "two cards with paint in the same place aren't mistaken for each other" {
  tab = open_stopped()
  tap(tab, 100.0, 0.0)
  tab.click("New card")
  tab.click("Blue")
  tap(tab, 100.0, 0.0)
  tab.press("ctrl+z")
  tab.press("ctrl+z")
  look(tab)
  expect seen_at(tab, 100.0, 0.0) == "pink"
}

// A frame follows each step of a test, so the blank card is drawn between those two presses. With a
// double click it isn't, and the tiles' versions alone can't tell the two dots apart.
test "nor are they when one takes the other's place between two frames" {
  tab = open_stopped()
  tap(tab, 100.0, 0.0)
  tab.click("New card")
  tab.click("Blue")
  tap(tab, 100.0, 0.0)
  for (button, name) in [("Undo", "pink"), ("Redo", "blue")] {
    tab.double_click(button)
    look(tab)
    expect seen_at(tab, 100.0, 0.0) == name
  }
}

test "a wet card that Undo brings back isn't wrecked by a speed that was chosen since" {
  tab = open_stopped()
  pour_dot(tab, 350.0, 0.0)
  tab.click("New card")
  tab.type("Speed", "180")
  tab.click("Undo")
  wait(1s)
  expect account(tab).flung == 0 < account(tab).wet
}

// Each way in which a card gets into the history.
type Step = new_card | blow_dry | surprise | whirl | second_tap | stroke | undo

fn take_step(tab: BrowserTab, step: Step) {
  match step {
    :new_card => tab.click("New card")
    :blow_dry => tab.click("Blow dry")
    :surprise => tab.click("Surprise me")
    :whirl => tab.click("Whirl")
    :second_tap => tap(tab, 100.0, 0.0)
    :undo => tab.click("Undo")
    :stroke => {
      tab.click("Sketch rays")
      drag(tab, [(100.0, 0.0), (200.0, 0.0)])
      tab.click("Pour paint")
    }
  }
}

test "however a card was put aside, it comes back as it was, and no faster than it was going" {
  set_time_limit(240s)
  for step in Step.all {
    tab = open_stopped()
    pour_dot(tab, 350.0, 0.0)
    tab.type("Speed", "15")
    before = account(tab)
    take_step(tab, step)
    tab.type("Speed", "180")
    tab.click(if step == :undo { "Redo" } else { "Undo" })
    tab.click("Pour paint")
    wait(500ms)
    expect (step, account(tab), shown_speed(tab)) == (step, before, "15 rpm")
    tab.close()
  }
}

test "Undo doesn't start a card that has been stopped since" {
  tab = open_page()
  tap(tab, 100.0, 0.0)
  tab.click("New card")
  tab.click("Stop")
  tab.click("Undo")
  wait(300ms)
  expect shown_speed(tab) == "0 rpm" and account(tab).wet == 15_000
}

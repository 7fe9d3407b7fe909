import test_tabs { open_blank_tab, wait }
import ./helpers {
  account, count_around, dot, look, open_page, open_stopped, point, pour, seen_at, shown_speed,
}

with test_tabs

test "a blank card has nothing to undo, dry, replace or save" {
  tab = open_stopped()
  buttons = ["Undo", "Blow dry", "New card", "Save"]
  expect buttons.all(button => tab.is_disabled(button)) and tab.is_disabled("Redo")
  dot(tab, 100.0, 0.0)
  expect buttons.all(button => tab.is_enabled(button)) and tab.is_disabled("Redo")
}

test "Undo and Redo go through strokes and new cards" {
  tab = open_stopped()
  dot(tab, 100.0, 0.0)
  tab.click("Blue")
  dot(tab, -100.0, 0.0)
  for (button, right, left) in [
    ("New card", "paper", "paper"),
    ("Undo", "pink", "blue"),
    ("Undo", "pink", "paper"),
    ("Redo", "pink", "blue"),
  ] {
    tab.click(button)
    look(tab)
    expect seen_at(tab, 100.0, 0.0) == right and seen_at(tab, -100.0, 0.0) == left
  }

  expect account(tab).poured == 30_000
}

test "undoing a whirl brings the paint back, and it stays" {
  set_time_limit(120s)
  tab = open_stopped()
  pour(tab, 350.0, 0.0, 200ms)
  tab.click("Whirl")
  wait(1500ms)
  expect account(tab).flung > 0
  tab.click("Undo")
  wait(1500ms)
  expect account(tab).flung == 0 and shown_speed(tab) == "0 rpm"
}

test "dry paint isn't moved by a whirl" {
  tab = open_stopped()
  tab.click("Strobe makes the card seem to stand still")
  pour(tab, 350.0, 0.0, 200ms)
  tab.click("Blow dry")
  before = account(tab)
  tab.click("Whirl")
  wait(1500ms)
  expect account(tab) == before and before.dry == before.poured
  expect seen_at(tab, 350.0, 0.0) == "pink" and seen_at(tab, 380.0, 0.0) == "paper"
}

test "someone who prefers less motion starts with the strobe on" {
  tab = open_blank_tab()
  tab.set_reduced_motion(true)
  tab.visit("/")
  expect tab.is_checked("Strobe makes the card seem to stand still")
}

test "Save downloads a picture" {
  tab = open_stopped()
  dot(tab, 100.0, 0.0)
  tab.click("Save")
  wait(1s)
  [picture] = tab.downloads() else panic("there should be one download")
  expect picture.name == "spin-painting.png" and picture.body[1..4] == "PNG".bytes
  expect picture.body.be32(16) == 1600 and picture.body.be32(20) == 1600
}

test "flung paint stains the drum, until there's a new card" {
  set_time_limit(120s)
  tab = open_page()
  tab.click("Thick")
  tab.click("Yellow")
  pour(tab, 370.0, 0.0, 1500ms)
  tab.click("Whirl")
  wait(1s)
  expect count_around(tab, 443.0, "yellow") > 10
  tab.click("New card")
  look(tab)
  expect count_around(tab, 443.0, "yellow") == 0
}

test "two cards with paint in the same place aren't mistaken for each other" {
  tab = open_stopped()
  dot(tab, 100.0, 0.0)
  tab.click("New card")
  tab.click("Blue")
  dot(tab, 100.0, 0.0)
  tab.press("ctrl+z")
  tab.press("ctrl+z")
  look(tab)
  expect seen_at(tab, 100.0, 0.0) == "pink"
}

// What Undo has left after the machine's shows.
import random
import test_tabs { BrowserTab, wait }
import ./helpers {
  Account, account, dots, drag, open_sketching, open_with_two_dots, paint, plan_text, tap, undo,
}

with test_tabs

// Returns what's on the show's card by then.
fn watch_show(tab: BrowserTab, time: Duration) -> Account {
  tab.click("Surprise me")
  wait(time)
  account(tab)
}

test "after 20 shows, Undo gives the 19th, and then my own cards" {
  set_time_limit(240s)
  tab = open_with_two_dots()
  tab.set_frame_rate(20)
  for _ in 0..18 { _ = watch_show(tab, 1s) }

  // This one is watched for longer, so that its figures are its own.
  nineteenth = watch_show(tab, 1200ms)
  expect watch_show(tab, 1s).poured < nineteenth.poured
  expect undo(tab) == nineteenth
  expect undo(tab) == dots(2)
  expect undo(tab) == dots(1)
}

test "a show that I've poured on is kept, and so is that show without my paint" {
  set_time_limit(120s)
  tab = open_with_two_dots()
  without_tap = watch_show(tab, 1s)
  tap(tab, 100.0, 0.0)
  wait(1s)
  with_tap = account(tab)
  expect with_tap.poured == without_tap.poured + 15_000
  for _ in 0..3 { _ = watch_show(tab, 1s) }
  tab.click("Undo")
  expect undo(tab).poured == with_tap.poured
  expect undo(tab).poured == without_tap.poured
  expect undo(tab) == dots(2)
}

test "after shows, Undo gives my blank card back with both its strokes" {
  set_time_limit(120s)
  for shows in [1, 3] {
    tab = open_sketching("×8")
    drag(tab, [(60.0, 0.0), (340.0, 0.0)])
    drag(tab, [(60.0, 25.0), (300.0, 125.0)])
    expect plan_text(tab).starts_with("16 drips, ")

    // Each is watched for a different time, so that its figures are its own.
    watched = List.filled_by(shows, index => watch_show(tab, 1s + 100ms * index))
    if shows == 3 { expect undo(tab) == watched[1] }
    expect undo(tab).poured == 0 and tab.attribute("Sketch rays", "aria-selected") == "true"
    expect plan_text(tab).starts_with("16 drips, ")
    expect undo(tab).poured == 0 and plan_text(tab).starts_with("8 drips, ")
    tab.close()
  }
}

table Touch     | makes_it_mine: Bool {
  pour          | true
  sponge        | true
  sketch        | true
  clear_sketch  | true
  drip_and_spin | true
  whirl         | false
  raise         | false
  blow_dry      | false
  undo_and_redo | false
  change_mode   | false
}

fn apply(tab: BrowserTab, touch: Touch) {
  if touch is :sketch | :clear_sketch | :drip_and_spin | :change_mode { tab.click("Sketch rays") }
  match touch {
    :pour => tap(tab, 100.0, 0.0)
    :sponge => {
      tab.click("Sponge")
      tap(tab, 100.0, 0.0)
    }
    :sketch => drag(tab, [(0.0, 100.0), (0.0, 200.0)])
    :clear_sketch => tab.click("Clear sketch")
    :drip_and_spin => tab.click("Drip and spin")
    :whirl => tab.click("Whirl")
    :raise => {
      tab.type("Speed", "180")
      wait(500ms)
    }
    :blow_dry => tab.click("Blow dry")
    :undo_and_redo => for button in ["Undo", "Redo"] { tab.click(button) }
    :change_mode => {}
  }
}

test "a show's card is the machine's until I pour, sponge, change the sketch or press Drip and spin" {
  set_time_limit(240s)
  for touch in Touch.all {
    tab = open_with_two_dots()
    tab.click("Sketch rays")
    drag(tab, [(100.0, 0.0), (200.0, 0.0)])
    _ = watch_show(tab, 200ms)
    apply(tab, touch)
    for _ in 0..2 { _ = watch_show(tab, 200ms) }

    // A card of mine is a step, and so is the show that it was made from.
    for _ in 0..(if touch.makes_it_mine { 3 } else { 1 }) { expect undo(tab) != dots(2) }
    expect (touch, undo(tab)) == (touch, dots(2))
    tab.close()
  }
}

// Each of these leaves a card that's mine, with or without paint.
type Change =
  | stroke
  | tap
  | sponge
  | paint_sketch
  | new_card
  | undo_and_redo
  | stroke_on_show
  | new_card_after_show

fn make(tab: BrowserTab, change: Change, angle: F64) {
  if change is :stroke_on_show | :new_card_after_show { _ = watch_show(tab, 200ms) }
  tab.click(if change is :tap | :sponge { "Pour paint" } else { "Sketch rays" })
  match change {
    :stroke | :stroke_on_show =>
      drag(tab, [100.0, 300.0].map(distance => (distance * angle.cos(), distance * angle.sin())))
    :tap | :sponge => {
      tab.click(if change == :tap { "Medium" } else { "Sponge" })
      tap(tab, 100.0, 0.0)
    }
    :paint_sketch => if tab.is_visible("Drip and spin") { paint(tab) }
    :new_card | :new_card_after_show => if tab.is_enabled("New card") { tab.click("New card") }
    :undo_and_redo => for button in ["Undo", "Redo"] { tab.click(button) }
  }
}

// The mode, the paint, and the sketch's plan or its score. This ends in the mode that it began in.
fn all_of_card(tab: BrowserTab) -> (Bool, Int, Text) {
  is_pouring = tab.attribute("Pour paint", "aria-selected") == "true"
  tab.click("Sketch rays")
  plan = plan_text(tab)
  if is_pouring { tab.click("Pour paint") }
  (is_pouring, account(tab).poured, plan)
}

// A session takes several seconds, so two are drawn to end with each change.
test "however I made my card, and however many shows follow, Undo gives back all of it" {
  set_time_limit(480s)
  var rng = random.new(1)
  for last in Change.all[..] + Change.all {
    changes = [Change.stroke, Change.all[rng.below(Change.all.size)], last]
    shows = 1 + rng.below(3)
    tab = open_sketching("×1")
    for index, change in changes { make(tab, change, F64(index)) }
    mine = all_of_card(tab)
    for _ in 0..shows { _ = watch_show(tab, 200ms) }
    for _ in 0..min(shows, 2) { tab.click("Undo") }
    expect (changes, shows, all_of_card(tab)) == (changes, shows, mine)
    tab.close()
  }
}

// Undo and Redo on the page. history.tests checks the list of steps by itself.
import random
import test_tabs { BrowserTab, css, wait }
import ./helpers {
  Account, account, dots, drag, hold, look, open_page, open_sketching, open_sponging, open_stopped,
  open_with_two_dots, paint, plan_text, point, pour_dot, seen_at, shown_speed, tap, undo,
  watch_show,
}

with test_tabs

// Steps, and the cards that they bring back.

test "Undo and Redo go through strokes and new cards" {
  set_time_limit(120s)
  tab = open_stopped()
  tap(tab, 100.0, 0.0)
  tab.click("Blue")
  tap(tab, -100.0, 0.0)
  for (button, right, left) in [
    ("New card", "paper", "paper"),
    ("Undo", "pink", "blue"),
    ("Undo", "pink", "paper"),
    ("Redo", "pink", "blue"),
  ] {
    tab.click(button)
    look(tab)
    expect seen_at(tab, 100.0, 0.0) == right and seen_at(tab, -100.0, 0.0) == left
  }

  expect account(tab).poured == 30_000
}

test "Undo goes back 15 steps" {
  set_time_limit(120s)
  tab = open_stopped()
  point(tab, 100.0, 0.0)
  for _ in 0..16 {
    tab.pointer_down()
    tab.pointer_up()
    wait(20ms)
  }

  for _ in 0..15 { tab.click("Undo") }
  expect tab.is_disabled("Undo") and account(tab).poured == 15_000
}

test "undoing a whirl brings the paint back, and it stays" {
  set_time_limit(120s)
  tab = open_stopped()
  pour_dot(tab, 350.0, 0.0)
  tab.click("Whirl")
  wait(1500ms)
  expect account(tab).flung > 0
  tab.click("Undo")
  wait(1500ms)
  expect account(tab).flung == 0 and shown_speed(tab) == "0 rpm"
}

test "a second Whirl makes the first last longer, and both are one step" {
  set_time_limit(120s)
  tab = open_stopped()
  pour_dot(tab, 200.0, 0.0)
  tab.set_frame_rate(20)
  for pause in [2s, 3s] {
    tab.click("Whirl")
    wait(pause)
  }

  expect shown_speed(tab) == "140 rpm"
  wait(2s)
  thrown = account(tab)
  expect shown_speed(tab) == "0 rpm" and thrown.flung > 0
  expect undo(tab) == dots(1)
  tab.press("ctrl+shift+z")
  expect account(tab) == thrown
}

test "a whirl of a dry card is no step" {
  set_time_limit(120s)
  tab = open_stopped()
  pour_dot(tab, 200.0, 0.0)
  for button in ["Blow dry", "Whirl"] { tab.click(button) }
  expect undo(tab) == dots(1)
}

test "a wet card that Undo brings back isn't wrecked by a speed that was chosen since" {
  tab = open_stopped()
  pour_dot(tab, 350.0, 0.0)
  tab.click("New card")
  tab.type("Speed", "180")
  tab.click("Undo")
  wait(1s)
  expect account(tab).flung == 0 < account(tab).wet
}

// Each way in which a card gets into the history.
type Step = new_card | blow_dry | surprise | whirl | second_tap | stroke | undo

fn take_step(tab: BrowserTab, step: Step) {
  match step {
    :new_card => tab.click("New card")
    :blow_dry => tab.click("Blow dry")
    :surprise => tab.click("Surprise me")
    :whirl => tab.click("Whirl")
    :second_tap => tap(tab, 100.0, 0.0)
    :undo => tab.click("Undo")
    :stroke => {
      tab.click("Sketch rays")
      drag(tab, [(100.0, 0.0), (200.0, 0.0)])
      tab.click("Pour paint")
    }
  }
}

test "however a card was put aside, it comes back as it was, and no faster than it was going" {
  set_time_limit(240s)
  for step in Step.all {
    tab = open_stopped()
    pour_dot(tab, 350.0, 0.0)
    tab.type("Speed", "15")
    before = account(tab)
    take_step(tab, step)
    tab.type("Speed", "180")
    tab.click(if step == :undo { "Redo" } else { "Undo" })
    tab.click("Pour paint")
    wait(500ms)
    expect (step, account(tab), shown_speed(tab)) == (step, before, "15 rpm")
    tab.close()
  }
}

test "Undo doesn't start a card that has been stopped since" {
  tab = open_page()
  tap(tab, 100.0, 0.0)
  tab.click("New card")
  tab.click("Stop")
  tab.click("Undo")
  wait(300ms)
  expect shown_speed(tab) == "0 rpm" and account(tab).wet == 15_000
}

test "Undo in the middle of a pour ends it" {
  tab = open_stopped()
  point(tab, 100.0, 0.0)
  tab.pointer_down()
  wait(100ms)
  tab.press("ctrl+z")
  wait(100ms)
  tab.pointer_up()
  expect account(tab).poured == 0 and tab.is_enabled("Redo")
}

test "two cards with paint in the same place aren't mistaken for each other" {
  tab = open_stopped()
  tap(tab, 100.0, 0.0)
  tab.click("New card")
  tab.click("Blue")
  tap(tab, 100.0, 0.0)
  tab.press("ctrl+z")
  tab.press("ctrl+z")
  look(tab)
  expect seen_at(tab, 100.0, 0.0) == "pink"
}

// A frame follows each step of a test, so the blank card is drawn between those two presses. With a
// double click it isn't, and the tiles' versions alone can't tell the two dots apart.
test "two cards aren't mistaken for each other when one takes the other's place between two frames" {
  tab = open_stopped()
  tap(tab, 100.0, 0.0)
  tab.click("New card")
  tab.click("Blue")
  tap(tab, 100.0, 0.0)
  for (button, name) in [("Undo", "pink"), ("Redo", "blue")] {
    tab.double_click(button)
    look(tab)
    expect seen_at(tab, 100.0, 0.0) == name
  }
}

// A press of the sponge.

test "a tap of the sponge that takes nothing is a step, and a click of the right button isn't" {
  set_time_limit(120s)
  tab = open_stopped()
  for x in [-200.0, 200.0] { pour_dot(tab, x, 0.0) }
  tab.click("Undo")
  point(tab, 0.0, 200.0)
  tab.right_click(css("canvas"))
  look(tab)
  expect account(tab) == dots(1) and tab.is_enabled("Redo")
  tab.click("Sponge")
  tap(tab, 0.0, 200.0)
  expect account(tab) == dots(1) and tab.is_disabled("Redo")
  expect undo(tab) == dots(1)
  expect undo(tab) == dots(0)
}

type Aside = faster | slider | whirl | blow_dry

test "whatever is done to the card while the sponge is down, one Undo gives back all that it took" {
  set_time_limit(240s)
  for aside in Aside.all {
    tab = open_sponging([(100.0, 0.0), (-350.0, 0.0), (0.0, 200.0)])
    point(tab, 100.0, 0.0)
    tab.pointer_down()
    wait(50ms)
    expect account(tab) == dots(2, soaked: 1)
    match aside {
      :faster => for _ in 0..12 { tab.press("d") }
      :slider => tab.type("Speed", "180")
      :whirl => tab.press("w")
      :blow_dry => tab.press_in("Blow dry", "enter")
    }

    point(tab, 0.0, 200.0)
    wait(600ms)
    tab.pointer_up()

    // By then the outer dot has begun to fly off, unless it was dried.
    wait(900ms)
    expect (aside, account(tab).wet < 180_000) == (aside, true)
    expect (aside, undo(tab)) == (aside, dots(3))
    wait(300ms)
    expect account(tab) == dots(3) and shown_speed(tab) == "0 rpm"
    expect undo(tab) == dots(2)
    tab.close()
  }
}

// A raise of the speed.

test "Undo takes back the rays that a higher speed made, and leaves both dots" {
  set_time_limit(120s)
  for is_by_slider in [true, false] {
    tab = open_with_two_dots()
    if is_by_slider {
      for speed in ["60", "120", "180"] { tab.type("Speed", speed) }
    } else {
      for _ in 0..18 { tab.press("d") }
    }

    wait(2s)
    thrown = account(tab)
    expect thrown.flung > 0
    tab.click("Undo")
    look(tab)
    expect account(tab) == dots(2) and shown_speed(tab) == "0 rpm"
    tab.click("Redo")
    expect account(tab) == thrown
    tab.close()
  }
}

test "a raise after which nothing runs is no step, and leaves Redo alone" {
  set_time_limit(120s)
  tab = open_with_two_dots()
  tab.type("Speed", "10")
  wait(2s)
  expect undo(tab) == dots(1)
  tab.type("Speed", "10")
  wait(2s)
  expect shown_speed(tab) == "10 rpm"
  tab.click("Redo")
  expect account(tab) == dots(2)
}

test "a raise while the bottle is held down belongs to that pour" {
  set_time_limit(120s)
  tab = open_with_two_dots()
  point(tab, -300.0, 0.0)
  tab.pointer_down()
  for _ in 0..6 { tab.press("d") }
  wait(300ms)
  tab.pointer_up()
  wait(1s)
  expect account(tab).flung > 0
  tab.click("Undo")
  look(tab)
  expect account(tab) == dots(2) and shown_speed(tab) == "0 rpm"
}

test "raises are one step however far apart they are, until another step comes between them" {
  set_time_limit(120s)
  tab = open_with_two_dots()
  for speed in ["10", "60", "20", "90"] {
    tab.type("Speed", speed)
    wait(500ms)
  }

  tap(tab, 0.0, 0.0)
  tab.type("Speed", "180")
  wait(1s)
  for (poured, speed) in [(375_000, "90 rpm"), (360_000, "90 rpm"), (360_000, "0 rpm")] {
    tab.click("Undo")
    wait(300ms)
    expect account(tab).poured == poured and shown_speed(tab) == speed
  }

  expect account(tab) == dots(2)
}

test "a raise after an Undo is a new step, which takes the place of what Redo had" {
  set_time_limit(120s)
  tab = open_with_two_dots()
  for _ in 0..2 {
    tab.type("Speed", "180")
    wait(1s)
    expect account(tab).flung > 0 and tab.is_disabled("Redo")
    expect undo(tab) == dots(2)
  }
}

test "a harmless raise doesn't become a step when a later whirl throws the paint" {
  set_time_limit(120s)
  tab = open_with_two_dots()
  tab.type("Speed", "10")
  tab.click("Whirl")
  wait(1s)
  tab.click("Undo")
  wait(300ms)
  expect account(tab) == dots(2) and shown_speed(tab) == "10 rpm"
  expect undo(tab) == dots(1)
}

test "slowing down is no step, though drops go on running" {
  set_time_limit(120s)
  tab = open_page()
  tab.type("Speed", "180")
  hold(tab, 200.0, 0.0, 300ms)
  tab.press("d")
  tab.press("a")
  tab.type("Speed", "150")
  wait(500ms)
  expect undo(tab).poured == 0 and tab.is_disabled("Undo")
}

test "a tap that's still waiting for its tick isn't taken back with the spin that follows it" {
  set_time_limit(120s)
  for key in ["d", "w"] {
    tab = open_stopped()
    tab.set_frame_rate(2)
    point(tab, 350.0, 0.0)
    tab.pointer_down()
    tab.pointer_up()
    for _ in 0..(if key == "d" { 18 } else { 1 }) { tab.press(key) }
    tab.set_frame_rate(60)
    wait(2s)
    expect account(tab).flung > 0
    expect undo(tab) == Account { wet: 15_000, dry: 0, flung: 0, poured: 15_000 }
    tab.close()
  }
}

type Raise = slider | faster | wheel | start | whirl

fn raise(tab: BrowserTab, by: Raise) {
  match by {
    :slider => tab.type("Speed", "180")
    :faster => for _ in 0..6 { tab.press("d") }
    :wheel => for _ in 0..6 { tab.scroll_by(css("canvas"), 0.0, -100.0) }
    :start => if tab.is_visible("Start") { tab.click("Start") }
    :whirl => tab.click("Whirl")
  }
}

type Action = raise(Raise) | pause | slower | reverse | tap | new_card | surprise | change_mode

const actions: List<Action> = Raise.all.map(by => Action.raise(by))
  + [Action.pause, :slower, :reverse, :tap, :new_card, :surprise, :change_mode]

fn act(tab: BrowserTab, action: Action) {
  match action {
    :raise(by) => raise(tab, by)
    :pause => wait(600ms)
    :slower => tab.press("a")
    :reverse => tab.click("Reverse")
    :tap => tap(tab, -100.0, 0.0)
    :new_card => if tab.is_enabled("New card") { tab.click("New card") }
    :surprise => tab.click("Surprise me")
    :change_mode => for mode in ["Sketch rays", "Pour paint"] { tab.click(mode) }
  }
}

// The blue dot stays put up to 30 rpm.
fn has_dots_at_rest(tab: BrowserTab) -> Bool {
  wait(400ms)
  account(tab) == dots(2) and shown_speed(tab) is "0 rpm" | "10 rpm" | "20 rpm" | "30 rpm"
}

fn expect_dots_within_reach(first: Raise, next: [Action]) {
  tab = open_with_two_dots()
  raise(tab, first)
  for action in next { act(tab, action) }
  wait(600ms)
  while not has_dots_at_rest(tab) {
    tab.click("Undo")
    expect (first, next, account(tab)) != (first, next, dots(1))
  }

  tab.close()
}

// A session takes several seconds, so a dozen are drawn. Between them they have every action.
test "however the paint was thrown, Undo reaches a card where it's all there and stays put" {
  set_time_limit(1920s)
  var rng = random.new(1)
  for action in actions {
    var next = List.filled_by(3, _ => actions[rng.below(actions.size)])
    next.insert(rng.below(4), action)
    expect_dots_within_reach(Raise.all[rng.below(Raise.all.size)], next)
  }
}

test "whichever one control threw the paint, Undo reaches a card where it stays put" {
  set_time_limit(240s)
  for first in Raise.all { expect_dots_within_reach(first, []) }
}

test "Undo reaches the paint of a card that was put aside before a raise had time to throw it" {
  set_time_limit(240s)
  for next in [Action.raise(:whirl), :tap, :new_card, :surprise, :change_mode] {
    expect_dots_within_reach(:slider, [next])
  }
}

// Shows.

test "after 20 shows, Undo gives the 19th, and then my own cards" {
  set_time_limit(240s)
  tab = open_with_two_dots()
  tab.set_frame_rate(20)
  for _ in 0..18 { _ = watch_show(tab, 1s) }

  // This one is watched for longer, so that its figures are its own.
  nineteenth = watch_show(tab, 1200ms)
  expect watch_show(tab, 1s).poured < nineteenth.poured
  expect undo(tab) == nineteenth
  expect undo(tab) == dots(2)
  expect undo(tab) == dots(1)
}

test "a show that I've poured on is kept, and so is that show without my paint" {
  set_time_limit(120s)
  tab = open_with_two_dots()
  without_tap = watch_show(tab, 1s)
  tap(tab, 100.0, 0.0)
  wait(1s)
  with_tap = account(tab)
  expect with_tap.poured == without_tap.poured + 15_000
  for _ in 0..3 { _ = watch_show(tab, 1s) }
  tab.click("Undo")
  expect undo(tab).poured == with_tap.poured
  expect undo(tab).poured == without_tap.poured
  expect undo(tab) == dots(2)
}

test "after shows, Undo gives my blank card back with both its strokes" {
  set_time_limit(120s)
  for shows in [1, 3] {
    tab = open_sketching("×8")
    drag(tab, [(60.0, 0.0), (340.0, 0.0)])
    drag(tab, [(60.0, 25.0), (300.0, 125.0)])
    expect plan_text(tab).starts_with("16 drips, ")

    // Each is watched for a different time, so that its figures are its own.
    watched = List.filled_by(shows, index => watch_show(tab, 1s + 100ms * index))
    if shows == 3 { expect undo(tab) == watched[1] }
    expect undo(tab).poured == 0 and tab.attribute("Sketch rays", "aria-selected") == "true"
    expect plan_text(tab).starts_with("16 drips, ")
    expect undo(tab).poured == 0 and plan_text(tab).starts_with("8 drips, ")
    tab.close()
  }
}

// Each of these leaves a card that's mine, with or without paint.
type Change =
  | stroke
  | tap
  | sponge
  | paint_sketch
  | new_card
  | undo_and_redo
  | stroke_on_show
  | new_card_after_show

fn make(tab: BrowserTab, change: Change, angle: F64) {
  if change is :stroke_on_show | :new_card_after_show { _ = watch_show(tab, 200ms) }
  tab.click(if change is :tap | :sponge { "Pour paint" } else { "Sketch rays" })
  match change {
    :stroke | :stroke_on_show =>
      drag(tab, [100.0, 300.0].map(distance => (distance * angle.cos(), distance * angle.sin())))
    :tap | :sponge => {
      tab.click(if change == :tap { "Medium" } else { "Sponge" })
      tap(tab, 100.0, 0.0)
    }
    :paint_sketch => if tab.is_visible("Drip and spin") { paint(tab) }
    :new_card | :new_card_after_show => if tab.is_enabled("New card") { tab.click("New card") }
    :undo_and_redo => for button in ["Undo", "Redo"] { tab.click(button) }
  }
}

// The mode, the paint, and the sketch's plan or its score. This ends in the mode that it began in.
fn all_of_card(tab: BrowserTab) -> (Bool, Int, Text) {
  is_pouring = tab.attribute("Pour paint", "aria-selected") == "true"
  tab.click("Sketch rays")
  plan = plan_text(tab)
  if is_pouring { tab.click("Pour paint") }
  (is_pouring, account(tab).poured, plan)
}

// A session takes several seconds, so two are drawn to end with each change.
test "however I made my card, and however many shows follow, Undo gives back all of it" {
  set_time_limit(1920s)
  var rng = random.new(1)
  for last in Change.all[..] + Change.all {
    changes = [Change.stroke, Change.all[rng.below(Change.all.size)], last]
    shows = 1 + rng.below(3)
    tab = open_sketching("×1")
    for index, change in changes { make(tab, change, F64(index)) }
    mine = all_of_card(tab)
    for _ in 0..shows { _ = watch_show(tab, 200ms) }
    for _ in 0..min(shows, 2) { tab.click("Undo") }
    expect (changes, shows, all_of_card(tab)) == (changes, shows, mine)
    tab.close()
  }
}

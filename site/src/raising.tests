// What Undo does after the speed has been raised.
import random
import test_tabs { BrowserTab, css, wait }
import ./helpers {
  Account, account, dots, hold, look, open_page, open_stopped, open_with_two_dots, point,
  shown_speed, tap, undo,
}

with test_tabs

test "Undo takes back the rays that a higher speed made, and leaves both dots" {
  set_time_limit(120s)
  for is_by_slider in [true, false] {
    tab = open_with_two_dots()
    if is_by_slider {
      for speed in ["60", "120", "180"] { tab.type("Speed", speed) }
    } else {
      for _ in 0..18 { tab.press("d") }
    }

    wait(2s)
    thrown = account(tab)
    expect thrown.flung > 0
    tab.click("Undo")
    look(tab)
    expect account(tab) == dots(2) and shown_speed(tab) == "0 rpm"
    tab.click("Redo")
    expect account(tab) == thrown
    tab.close()
  }
}

test "a raise after which nothing runs is no step, and leaves Redo alone" {
  set_time_limit(120s)
  tab = open_with_two_dots()
  tab.type("Speed", "10")
  wait(2s)
  expect undo(tab) == dots(1)
  tab.type("Speed", "10")
  wait(2s)
  expect shown_speed(tab) == "10 rpm"
  tab.click("Redo")
  expect account(tab) == dots(2)
}

test "a raise while the bottle is held down belongs to that pour" {
  set_time_limit(120s)
  tab = open_with_two_dots()
  point(tab, -300.0, 0.0)
  tab.pointer_down()
  for _ in 0..6 { tab.press("d") }
  wait(300ms)
  tab.pointer_up()
  wait(1s)
  expect account(tab).flung > 0
  tab.click("Undo")
  look(tab)
  expect account(tab) == dots(2) and shown_speed(tab) == "0 rpm"
}

test "raises are one step however far apart they are, until another step comes between them" {
  set_time_limit(120s)
  tab = open_with_two_dots()
  for speed in ["10", "60", "20", "90"] {
    tab.type("Speed", speed)
    wait(500ms)
  }

  tap(tab, 0.0, 0.0)
  tab.type("Speed", "180")
  wait(1s)
  for (poured, speed) in [(375_000, "90 rpm"), (360_000, "90 rpm"), (360_000, "0 rpm")] {
    tab.click("Undo")
    wait(300ms)
    expect account(tab).poured == poured and shown_speed(tab) == speed
  }

  expect account(tab) == dots(2)
}

test "a raise after an Undo is a new step, which takes the place of what Redo had" {
  set_time_limit(120s)
  tab = open_with_two_dots()
  for _ in 0..2 {
    tab.type("Speed", "180")
    wait(1s)
    expect account(tab).flung > 0 and tab.is_disabled("Redo")
    expect undo(tab) == dots(2)
  }
}

test "a harmless raise doesn't become a step when a later whirl throws the paint" {
  set_time_limit(120s)
  tab = open_with_two_dots()
  tab.type("Speed", "10")
  tab.click("Whirl")
  wait(1s)
  tab.click("Undo")
  wait(300ms)
  expect account(tab) == dots(2) and shown_speed(tab) == "10 rpm"
  expect undo(tab) == dots(1)
}

test "slowing down is no step, though drops go on running" {
  set_time_limit(120s)
  tab = open_page()
  tab.type("Speed", "180")
  hold(tab, 200.0, 0.0, 300ms)
  tab.press("d")
  tab.press("a")
  tab.type("Speed", "150")
  wait(500ms)
  expect undo(tab).poured == 0 and tab.is_disabled("Undo")
}

test "a tap that's still waiting for its tick isn't taken back with the spin that follows it" {
  set_time_limit(120s)
  for key in ["d", "w"] {
    tab = open_stopped()
    tab.set_frame_rate(2)
    point(tab, 350.0, 0.0)
    tab.pointer_down()
    tab.pointer_up()
    for _ in 0..(if key == "d" { 18 } else { 1 }) { tab.press(key) }
    tab.set_frame_rate(60)
    wait(2s)
    expect account(tab).flung > 0
    expect undo(tab) == Account { wet: 15_000, dry: 0, flung: 0, poured: 15_000 }
    tab.close()
  }
}

type Raise = slider | faster | wheel | start | whirl

fn raise(tab: BrowserTab, by: Raise) {
  match by {
    :slider => tab.type("Speed", "180")
    :faster => for _ in 0..6 { tab.press("d") }
    :wheel => for _ in 0..6 { tab.scroll_by(css("canvas"), 0.0, -100.0) }
    :start => if tab.is_visible("Start") { tab.click("Start") }
    :whirl => tab.click("Whirl")
  }
}

type Action = raise(Raise) | pause | slower | reverse | tap | new_card | surprise | change_mode

const actions: List<Action> = Raise.all.map(by => Action.raise(by))
  + [Action.pause, :slower, :reverse, :tap, :new_card, :surprise, :change_mode]

fn act(tab: BrowserTab, action: Action) {
  match action {
    :raise(by) => raise(tab, by)
    :pause => wait(600ms)
    :slower => tab.press("a")
    :reverse => tab.click("Reverse")
    :tap => tap(tab, -100.0, 0.0)
    :new_card => if tab.is_enabled("New card") { tab.click("New card") }
    :surprise => tab.click("Surprise me")
    :change_mode => for mode in ["Sketch rays", "Pour paint"] { tab.click(mode) }
  }
}

// The blue dot stays put up to 30 rpm.
fn has_dots_at_rest(tab: BrowserTab) -> Bool {
  wait(400ms)
  account(tab) == dots(2) and shown_speed(tab) is "0 rpm" | "10 rpm" | "20 rpm" | "30 rpm"
}

fn expect_dots_within_reach(first: Raise, next: [Action]) {
  tab = open_with_two_dots()
  raise(tab, first)
  for action in next { act(tab, action) }
  wait(600ms)
  while not has_dots_at_rest(tab) {
    tab.click("Undo")
    expect (first, next, account(tab)) != (first, next, dots(1))
  }

  tab.close()
}

// A session takes several seconds, so a dozen are drawn. Between them they have every action.
test "however the paint was thrown, Undo reaches a card where it's all there and stays put" {
  set_time_limit(480s)
  var rng = random.new(1)
  for action in actions {
    var next = List.filled_by(3, _ => actions[rng.below(actions.size)])
    next.insert(rng.below(4), action)
    expect_dots_within_reach(Raise.all[rng.below(Raise.all.size)], next)
  }
}

test "that goes for each control by itself" {
  set_time_limit(240s)
  for first in Raise.all { expect_dots_within_reach(first, []) }
}

test "and for a card that's put aside before the new speed has had time to throw it" {
  set_time_limit(240s)
  for next in [Action.raise(:whirl), :tap, :new_card, :surprise, :change_mode] {
    expect_dots_within_reach(:slider, [next])
  }
}

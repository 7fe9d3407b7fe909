// What Undo does after the speed has been raised.
import test_tabs { BrowserTab, css, wait }
import ./helpers { account, dot, look, open_with_two_puddles, red_puddle, shown_speed, two_puddles }

with test_tabs

test "Undo takes back the rays that a higher speed made, and leaves both puddles" {
  set_time_limit(120s)
  for is_by_slider in [true, false] {
    tab = open_with_two_puddles()
    if is_by_slider {
      for speed in ["60", "120", "180"] { tab.type("Speed", speed) }
    } else {
      for _ in 0..18 { tab.press("d") }
    }

    wait(2s)
    thrown = account(tab)
    expect thrown.flung > 0
    tab.click("Undo")
    look(tab)
    expect account(tab) == two_puddles and shown_speed(tab) == "0 rpm"
    tab.click("Redo")
    expect account(tab) == thrown
    tab.close()
  }
}

test "a raise after which nothing runs is no step, and leaves Redo alone" {
  set_time_limit(120s)
  tab = open_with_two_puddles()
  tab.type("Speed", "10")
  wait(2s)
  tab.click("Undo")
  expect account(tab) == red_puddle
  tab.type("Speed", "10")
  wait(2s)
  expect shown_speed(tab) == "10 rpm"
  tab.click("Redo")
  expect account(tab) == two_puddles
}

type Raise = slider | faster | wheel | start | whirl

fn raise(tab: BrowserTab, by: Raise) {
  match by {
    :slider => tab.type("Speed", "180")
    :faster => for _ in 0..6 { tab.press("d") }
    :wheel => for _ in 0..6 { tab.scroll_by(css("canvas"), 0.0, -100.0) }
    :start => if tab.is_visible("Start") { tab.click("Start") }
    :whirl => tab.click("Whirl")
  }
}

type Action = raise(Raise) | pause | slower | reverse | dot | new_card | surprise | change_mode
type Actions = List<Action> where it.size <= 4

fn act(tab: BrowserTab, action: Action) {
  match action {
    :raise(by) => raise(tab, by)
    :pause => wait(600ms)
    :slower => tab.press("a")
    :reverse => tab.click("Reverse")
    :dot => dot(tab, -100.0, 0.0)
    :new_card => if tab.is_enabled("New card") { tab.click("New card") }
    :surprise => tab.click("Surprise me")
    :change_mode => for mode in ["Sketch rays", "Pour paint"] { tab.click(mode) }
  }
}

// The blue puddle stays put up to 30 rpm.
fn has_puddles_at_rest(tab: BrowserTab) -> Bool {
  wait(400ms)
  account(tab) == two_puddles and shown_speed(tab) is "0 rpm" | "10 rpm" | "20 rpm" | "30 rpm"
}

fn expect_puddles_within_reach(first: Raise, actions: [Action]) {
  tab = open_with_two_puddles()
  raise(tab, first)
  for action in actions { act(tab, action) }
  wait(600ms)
  while not has_puddles_at_rest(tab) {
    tab.click("Undo")
    expect account(tab) != red_puddle
  }

  tab.close()
}

test "however the paint was thrown, Undo reaches a card where it's all there and stays put" (
  first: Raise,
  actions: Actions,
) {
  set_time_limit(120s)
  expect_puddles_within_reach(first, actions)
}

test "that goes for each control by itself" {
  set_time_limit(240s)
  for first in Raise.all { expect_puddles_within_reach(first, []) }
}

test "and for a card that's put aside before the new speed has had time to throw it" {
  set_time_limit(240s)
  for next in [Action.raise(:whirl), :dot, :new_card, :surprise, :change_mode] {
    expect_puddles_within_reach(:slider, [next])
  }
}

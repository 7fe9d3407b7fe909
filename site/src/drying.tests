// Paint that dries, by itself or by Blow dry.
import test_tabs { BrowserTab, wait }
import ./helpers {
  Account, account, hold, open_page, open_stopped, pour_dot, seen_at, shown_speed, strobe_switch,
  tap,
}

with test_tabs

test "dry paint isn't moved by a whirl" {
  tab = open_stopped()
  tab.click(strobe_switch)
  pour_dot(tab, 350.0, 0.0)
  tab.click("Blow dry")
  before = account(tab)
  tab.click("Whirl")
  wait(1500ms)
  expect account(tab) == before and before.dry == before.poured
  expect seen_at(tab, 350.0, 0.0) == "pink" and seen_at(tab, 380.0, 0.0) == "paper"
}

test "a minute after six seconds of Thick on the turning card, the page shows it all dry" {
  set_time_limit(480s)
  tab = open_page()
  tab.click("Thick")
  tab.set_frame_rate(20)
  hold(tab, 100.0, 0.0, 6s)
  wait(1m)
  now = account(tab)
  expect now.wet == 0 and now.dry + now.flung == now.poured == 12_960_000
  expect shown_speed(tab) == "40 rpm" and tab.is_disabled("Blow dry")
}

// Returns 50 seconds after the pour, with its paint still creeping.
fn open_creeping() -> BrowserTab {
  tab = open_page()
  tab.set_frame_rate(20)
  hold(tab, 100.0, 0.0, 4s)
  wait(50s)
  tab
}

test "a tap of the sponge doesn't put off the drying of a card that's left alone" {
  set_time_limit(960s)
  tab = open_creeping()
  tab.click("Sponge")
  tap(tab, 0.0, -380.0)
  wait(5s)
  expect account(tab).wet > 0
  wait(5s)
  expect account(tab) == Account { wet: 0, dry: 3_600_000, flung: 0, poured: 3_600_000 }
}

test "Reverse gives creeping paint another minute to dry" {
  set_time_limit(960s)
  tab = open_creeping()
  tab.click("Reverse")
  for (pause, is_wet) in [(10s, true), (10s, true), (40s, false)] {
    wait(pause)
    expect (account(tab).wet > 0) == is_wet
  }
}

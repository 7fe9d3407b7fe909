// What Undo has left after the machine's shows.
import test_tabs { BrowserTab, wait }
import ./helpers { Account, account, dot, open_with_two_puddles, red_puddle, two_puddles }

with test_tabs

// Returns what's on the show's card by then.
fn watch_show(tab: BrowserTab, time: Duration) -> Account {
  tab.click("Surprise me")
  wait(time)
  account(tab)
}

fn undo(tab: BrowserTab) -> Account {
  tab.click("Undo")
  account(tab)
}

test "after 20 shows, Undo gives the 19th, and then my own cards" {
  set_time_limit(240s)
  tab = open_with_two_puddles()
  tab.set_frame_rate(20)
  for _ in 0..18 { _ = watch_show(tab, 1s) }

  // This one is watched for longer, so that its figures are its own.
  nineteenth = watch_show(tab, 1200ms)
  expect watch_show(tab, 1s).poured < nineteenth.poured
  expect undo(tab) == nineteenth
  expect undo(tab) == two_puddles
  expect undo(tab) == red_puddle
}

test "a show that I've poured on is kept, and so is that show without my paint" {
  set_time_limit(120s)
  tab = open_with_two_puddles()
  without_dot = watch_show(tab, 1s)
  dot(tab, 100.0, 0.0)
  wait(1s)
  with_dot = account(tab)
  expect with_dot.poured == without_dot.poured + 15_000
  for _ in 0..3 { _ = watch_show(tab, 1s) }
  tab.click("Undo")
  expect undo(tab).poured == with_dot.poured
  expect undo(tab).poured == without_dot.poured
  expect undo(tab) == two_puddles
}

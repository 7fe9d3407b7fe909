import test_tabs { css, wait }
import ./helpers { Account, account, hold, open_page, open_stopped, tap }

with test_tabs

test "the ledger counts wet, dry and spilled paint" {
  tab = open_stopped()
  expect account(tab) == Account { wet: 0, dry: 0, flung: 0, poured: 0 }
  tap(tab, 100.0, 0.0)
  tab.click("Blow dry")
  tab.click("Thick")
  tap(tab, 0.0, 100.0)
  tab.click("Fine")
  tap(tab, 420.0, 0.0)
  expect tab.texts(css(".ledger dt")) == ["Wet", "Dry", "Flung off", "Poured"]
  expect tab.texts(css(".ledger dd")) == ["36,000", "15,000", "6,000", "57,000"]
  bar = tab.bounding_box(css(".bar")).width
  for (index, part) in [(0, 36.0), (1, 15.0), (2, 6.0)] {
    expect tab.bounding_boxes(css(".bar > div"))[index].width.is_near(bar * part / 57.0, 0.5)
  }
}

test "the ledger adds up while drops are running and flying off" {
  set_time_limit(120s)
  tab = open_page()
  hold(tab, 300.0, 0.0, 1s)
  poured = account(tab).poured
  expect 59 * 15_000 <= poured <= 64 * 15_000
  tab.click("Whirl")
  for _ in 0..10 {
    wait(200ms)
    now = account(tab)
    expect now.wet + now.dry + now.flung == poured and now.poured == poured
  }

  expect account(tab).flung > 0
}

// The machine's shows, and whose card a show's is.
import test_tabs { BrowserTab, css, wait }
import ./helpers {
  Account, account, dots, drag, hold, open_page, open_show, open_with_two_dots, painted_around,
  shown_speed, tap, undo, watch_show,
}

with test_tabs

test "the page opens with a show, and the first press starts a card of one's own" {
  set_time_limit(120s)
  tab = open_show()
  wait(2s)
  expect painted_around(tab, 215.0) > 5 and account(tab).poured > 1_000_000
  expect tab.texts(css(".hint"))
    == ["This one is the machine's. Press on the card to start your own."]
  tap(tab, 100.0, 0.0)
  wait(500ms)
  expect account(tab).poured == 15_000 and shown_speed(tab) == "40 rpm"
  expect undo(tab).poured > 1_000_000
}

test "the opening show's card is put aside even after Blow dry, but not once Undo has given it back" {
  set_time_limit(120s)
  tab = open_show()
  wait(1s)
  tab.click("Blow dry")
  dried = account(tab)
  expect dried.dry > 0 and tab.has_text(css(".hint"), "This one is the machine's.")
  tap(tab, 100.0, 0.0)
  expect account(tab) == Account { wet: 15_000, dry: 0, flung: 0, poured: 15_000 }
  expect undo(tab) == dried
  tap(tab, 100.0, 0.0)
  expect account(tab) == Account { ..dried, wet: 15_000, poured: dried.poured + 15_000 }
}

test "sketching starts on a clean card, and not on the show's" {
  tab = open_show()
  wait(500ms)
  tab.click("Sketch rays")
  wait(500ms)
  expect account(tab).poured == 0
}

test "Surprise me takes a new card, and what it paints can be added to" {
  set_time_limit(120s)
  tab = open_page()
  tap(tab, 100.0, 0.0)
  tab.click("Surprise me")
  expect account(tab).poured == 0
  wait(500ms)
  tap(tab, 100.0, 0.0)
  expect account(tab).poured > 15_000
  tab.click("Undo")
  expect undo(tab).poured == 15_000
}

test "the sponge takes over from a show, and the opening show's card is put aside" {
  set_time_limit(120s)
  tab = open_show()
  wait(500ms)
  tab.click("Sponge")
  hold(tab, 0.0, 0.0, 100ms)
  expect account(tab) == dots(0)
  expect undo(tab).poured > 0
  tab.click("Surprise me")
  wait(500ms)
  poured = account(tab).poured
  hold(tab, 0.0, 0.0, 300ms)
  expect account(tab).poured == poured > 0
}

table Touch     | makes_it_mine: Bool {
  pour          | true
  sponge        | true
  sketch        | true
  clear_sketch  | true
  drip_and_spin | true
  whirl         | false
  raise         | false
  blow_dry      | false
  undo_and_redo | false
  change_mode   | false
}

fn apply(tab: BrowserTab, touch: Touch) {
  if touch is :sketch | :clear_sketch | :drip_and_spin | :change_mode { tab.click("Sketch rays") }
  match touch {
    :pour => tap(tab, 100.0, 0.0)
    :sponge => {
      tab.click("Sponge")
      tap(tab, 100.0, 0.0)
    }
    :sketch => drag(tab, [(0.0, 100.0), (0.0, 200.0)])
    :clear_sketch => tab.click("Clear sketch")
    :drip_and_spin => tab.click("Drip and spin")
    :whirl => tab.click("Whirl")
    :raise => {
      tab.type("Speed", "180")
      wait(500ms)
    }
    :blow_dry => tab.click("Blow dry")
    :undo_and_redo => for button in ["Undo", "Redo"] { tab.click(button) }
    :change_mode => {}
  }
}

test "a show's card is the machine's until I pour, sponge, change the sketch or press Drip and spin" {
  set_time_limit(960s)
  for touch in Touch.all {
    tab = open_with_two_dots()
    tab.click("Sketch rays")
    drag(tab, [(100.0, 0.0), (200.0, 0.0)])
    _ = watch_show(tab, 200ms)
    apply(tab, touch)
    for _ in 0..2 { _ = watch_show(tab, 200ms) }

    // A card of mine is a step, and so is the show that it was made from.
    for _ in 0..(if touch.makes_it_mine { 3 } else { 1 }) { expect undo(tab) != dots(2) }
    expect (touch, undo(tab)) == (touch, dots(2))
    tab.close()
  }
}

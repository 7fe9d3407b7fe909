// The sponge on the page.
import test_tabs { BrowserTab, css, wait }
import ./helpers {
  Account, Device, account, dots, drag, hold, look, open_page, open_show, open_sponging,
  open_stopped, open_strobing, painted_around, pixel_of, plan_text, point, pour_dot, seen_at,
  touch_screen, undo,
}

with test_tabs

fn chosen(tab: BrowserTab) -> List<Text> {
  tab.texts(css(`[aria-labelledby="nozzle-label"] [aria-pressed="true"]`))
}

fn hold_sponge(tab: BrowserTab, x: F64, y: F64, time: Duration) {
  tab.click("Sponge")
  hold(tab, x, y, time)
}

test "a tap of the sponge takes the red dot and leaves the blue, and Undo and Redo follow it" {
  set_time_limit(120s)
  tab = open_stopped()
  for (color, x) in [("Red", 100.0), ("Blue", -250.0)] {
    tab.click(color)
    pour_dot(tab, x, 0.0)
  }

  hold_sponge(tab, 100.0, 0.0, 0s)
  expect [100.0, -250.0].map(x => seen_at(tab, x, 0.0)) == ["paper", "blue"]
  expect account(tab) == dots(1, soaked: 1)
  expect undo(tab) == dots(2)
  look(tab)
  expect [100.0, -250.0].map(x => seen_at(tab, x, 0.0)) == ["red", "blue"]
  tab.click("Redo")
  look(tab)
  expect seen_at(tab, 100.0, 0.0) == "paper" and account(tab) == dots(1, soaked: 1)
}

// A pixel is two cells wide here. physics/card.tests checks the edge cell by cell.
test "a tap leaves a clean hole in a puddle, which doesn't close up" {
  set_time_limit(120s)
  tab = open_stopped()
  for button in ["Red", "Thick"] { tab.click(button) }
  hold(tab, 0.0, 0.0, 2s)
  hold_sponge(tab, 0.0, 0.0, 0s)
  wiped = account(tab)
  for pause in [0s, 5s] {
    wait(pause)
    expect [0.0, 15.0, 26.0].all(distance => painted_around(tab, distance) == 0)
    expect [33.0, 45.0, 55.0].all(distance => painted_around(tab, distance) == 60)
    expect account(tab) == wiped
  }
}

test "one jump of the hand wipes all that's on its way, at any frame rate, and is one step" {
  set_time_limit(120s)
  places = [(-200.0, 0.0), (0.0, 0.0), (200.0, 0.0), (0.0, 60.0)]
  for (frames_a_second, pause) in [(60, 0s), (60, 50ms), (2, 0s)] {
    tab = open_sponging(places)
    tab.set_frame_rate(frames_a_second)
    point(tab, -300.0, 0.0)
    tab.pointer_down()
    wait(pause)
    point(tab, 300.0, 0.0)
    wait(pause)
    tab.pointer_up()
    tab.hover(css("h1"))
    wait(600ms)
    expect places.map(((x, y)) => seen_at(tab, x, y)) == ["paper", "paper", "paper", "pink"]
    expect account(tab) == dots(1, soaked: 3)
    expect undo(tab) == dots(4)
    tab.close()
  }
}

test "held still at 40 rpm, the sponge wipes the outer ring and leaves the inner" {
  set_time_limit(120s)
  tab = open_page()
  tab.click("Fine")
  for x in [100.0, 200.0] { hold(tab, x, 0.0, 2s) }
  hold_sponge(tab, 200.0, 0.0, 2s)
  expect painted_around(tab, 200.0) == 0 and painted_around(tab, 100.0) == 60
  expect account(tab) == Account { wet: 720_000, dry: 0, flung: 720_000, poured: 1_440_000 }
}

test "at 180 rpm the sponge misses nothing, with the strobe on or off" {
  set_time_limit(120s)
  for is_strobing in [false, true] {
    tab = if is_strobing { open_strobing() } else { open_page() }
    tab.click("Fine")
    tab.type("Speed", "180")
    wait(500ms)
    hold(tab, 300.0, 0.0, 400ms)
    wait(2s)
    expect account(tab).wet > 100_000
    hold_sponge(tab, 300.0, 0.0, 1s)
    expect painted_around(tab, 300.0) == 0
    expect account(tab) == Account { wet: 0, dry: 0, flung: 144_000, poured: 144_000 }
    tab.close()
  }
}

test "the sponge does nothing until it's pressed, and a color brings back the last nozzle" {
  set_time_limit(120s)
  tab = open_sponging([(0.0, 0.0)])
  for button in ["Thick", "Sponge"] { tab.click(button) }
  for x in [-100.0, 0.0, 100.0] {
    point(tab, x, 0.0)
    wait(50ms)
  }

  expect chosen(tab) == ["Sponge"] and account(tab) == dots(1)
  tab.click("Blue")
  expect chosen(tab) == ["Thick"]
  hold(tab, 200.0, 0.0, 100ms)
  expect seen_at(tab, 200.0, 0.0) == "blue" and account(tab).wet == 180_000 + 6 * 36_000
  tab.click("Sponge")
  tab.press("c")
  expect chosen(tab) == ["Thick"] and tab.attribute("Violet", "aria-pressed") == "true"
  for button in ["Sponge", "Fine"] { tab.click(button) }
  expect chosen(tab) == ["Fine"]
}

test "Sketch rays is the same with the sponge in hand, which is still there afterward" {
  set_time_limit(120s)
  tab = open_sponging([(200.0, 0.0)])
  tab.click("Sketch rays")
  drag(tab, [(60.0, 0.0), (340.0, 0.0)])
  expect plan_text(tab).starts_with("8 drips, ") and account(tab) == dots(1)
  tab.click("Pour paint")
  expect chosen(tab) == ["Sponge"]
}

test "the sponge leaves dry paint" {
  set_time_limit(120s)
  tab = open_sponging([(100.0, 0.0)])
  tab.click("Blow dry")
  hold_sponge(tab, 100.0, 0.0, 100ms)
  expect seen_at(tab, 100.0, 0.0) == "pink"
  expect account(tab) == Account { wet: 0, dry: 180_000, flung: 0, poured: 180_000 }
}

test "putting the sponge down or leaving the mode ends its press, with its path wiped so far" {
  set_time_limit(120s)
  for control in ["Blue", "Fine", "Sketch rays"] {
    tab = open_sponging([(0.0, 0.0), (200.0, 0.0)])
    point(tab, -100.0, 0.0)
    tab.pointer_down()
    point(tab, 100.0, 0.0)
    tab.press_in(control, "enter")
    point(tab, 200.0, 0.0)
    wait(100ms)
    tab.pointer_up()
    expect (control, account(tab)) == (control, dots(1, soaked: 1))
    expect undo(tab) == dots(2)
    tab.close()
  }
}

test "picking the sponge up ends a pour, and Undo ends a wipe" {
  set_time_limit(120s)
  tab = open_stopped()
  point(tab, 100.0, 0.0)
  tab.pointer_down()
  wait(200ms)
  tab.press_in("Sponge", "enter")
  wait(100ms)
  tab.pointer_up()
  expect account(tab) == dots(1)
  tab.pointer_down()
  expect account(tab) == dots(0, soaked: 1)
  tab.press("ctrl+z")
  wait(100ms)
  tab.pointer_up()
  expect account(tab) == dots(1)
}

test "the sponge works by Space and the arrow keys" {
  set_time_limit(120s)
  tab = open_sponging([(120.0, 0.0), (120.0, 100.0), (120.0, 200.0)])
  tab.focus("The card")
  tab.key_down("space")
  for _ in 0..10 { tab.press("down") }
  tab.key_up("space")
  for _ in 0..10 { tab.press("down") }
  wait(50ms)
  expect account(tab) == dots(1, soaked: 2)
  expect undo(tab) == dots(3)
}

test "the sponge works by touch, and a second finger doesn't drag it about" {
  set_time_limit(120s)
  tab = open_stopped(touch_screen)
  for x in [-200.0, 0.0, 200.0] { pour_dot(tab, x, 0.0) }
  tab.tap("Sponge")
  tab.finger_down(css("canvas"), pixel_of(-200.0), pixel_of(0.0))
  tab.finger_down(css("canvas"), pixel_of(200.0), pixel_of(0.0), finger: 2)
  tab.finger_move(css("canvas"), pixel_of(210.0), pixel_of(0.0), finger: 2)
  tab.finger_move(css("canvas"), pixel_of(0.0), pixel_of(0.0))
  wait(50ms)
  tab.finger_up(finger: 2)
  tab.finger_up()
  expect account(tab) == dots(1, soaked: 2)
  expect undo(tab) == dots(3)
}

test "the pointer shows a sponge as wide as its reach, in place of the bottle" {
  set_time_limit(120s)
  tab = open_stopped()
  for (button, bottle) in [("Medium", "pink"), ("Sponge", "paper")] {
    tab.click(button)
    point(tab, 0.0, 0.0)
    wait(50ms)
    expect seen_at(tab, 60.0, -58.0) == bottle
    expect (seen_at(tab, -20.0, 15.0) == "paper") == (button == "Medium")
  }

  expect painted_around(tab, 27.0) == 60 and painted_around(tab, 33.0) == 0
  tab.click("Sketch rays")
  point(tab, 0.0, 0.0)
  wait(50ms)
  expect seen_at(tab, 0.0, 0.0) == "pink" and painted_around(tab, 15.0) == 0
}

test "the four choices fit on one line in a window 390 wide" {
  set_time_limit(120s)
  for has_touch in [false, true] {
    tab = open_show(Device { has_touch })
    tab.resize(390, 800)
    boxes = ["Fine", "Medium", "Thick", "Sponge"].map(label => tab.bounding_box(label))
    expect boxes.all(box => box.y == boxes[0].y and 0.0 < box.x and box.x + box.width < 390.0)
    for part in ["html", ".segmented", ".segmented :nth-child(2)", ".segmented :nth-child(4)"] {
      expect not tab.overflows_horizontally(css(part))
    }

    tab.close()
  }
}

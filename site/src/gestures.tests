// Presses by the mouse, a finger and Space.
import test_tabs { BrowserTab, css, wait }
import ./helpers {
  account, dots, drag, look, open_page, open_sketching, open_sponging, open_stopped, pixel_of,
  point, seen_at, touch_screen,
}

with test_tabs

test "a second finger neither pours nor ends the first one's stream" {
  tab = open_stopped(touch_screen)
  tab.finger_down(css("canvas"), pixel_of(100.0), pixel_of(0.0))
  tab.finger_down(css("canvas"), pixel_of(-200.0), pixel_of(0.0), finger: 2)
  tab.finger_move(css("canvas"), pixel_of(-200.0), pixel_of(50.0), finger: 2)
  wait(100ms)
  tab.finger_up(finger: 2)
  before = account(tab).poured
  wait(100ms)
  expect account(tab).poured > before
  tab.finger_up()
  wait(50ms)
  expect seen_at(tab, 100.0, 0.0) == "pink" and seen_at(tab, -200.0, 50.0) == "paper"

  // The bottle goes when the finger does.
  expect seen_at(tab, 160.0, -58.0) == "paper"
}

test "a touch that the browser takes over leaves no ray, and the next one works" {
  tab = open_sketching("×8", touch_screen)
  for is_canceled in [true, false] {
    tab.finger_down(css("canvas"), pixel_of(100.0), pixel_of(0.0))
    tab.finger_move(css("canvas"), pixel_of(300.0), pixel_of(0.0))
    if is_canceled { tab.cancel_touch() } else { tab.finger_up() }
    expect tab.is_disabled("Drip and spin") == is_canceled
  }
}

test "letting go away from the canvas ends the stream" {
  tab = open_page()
  point(tab, 100.0, 0.0)
  tab.pointer_down()
  wait(50ms)
  point(tab, 800.0, 0.0)
  wait(50ms)
  tab.pointer_up()
  before = account(tab)
  wait(200ms)
  expect account(tab).poured == before.poured and before.flung > 0
}

test "a double click that comes between two frames pours twice" {
  tab = open_stopped()
  tab.double_click(css("canvas"))
  wait(100ms)
  expect account(tab).poured == 30_000
}

test "at any frame rate, each tap leaves its own spot, and Undo takes them back one by one" {
  set_time_limit(120s)
  for frames_a_second in [2, 20, 60, 144] {
    tab = open_stopped()
    tab.set_frame_rate(frames_a_second)
    for x in [-100.0, 0.0, 100.0] {
      point(tab, x, 0.0)
      tab.pointer_down()
      tab.pointer_up()
    }

    tab.hover(css("h1"))
    wait(600ms)
    expect [-100.0, -50.0, 0.0, 50.0, 100.0].map(x => seen_at(tab, x, 0.0))
      == ["pink", "paper", "pink", "paper", "pink"]
    for taps in [3, 2, 1] {
      expect account(tab).poured == taps * 15_000
      tab.click("Undo")
    }

    tab.close()
  }
}

// A pointer that turns up away from where the hand was left.

const three_places: List<(F64, F64)> = [(-200.0, 0.0), (0.0, 0.0), (200.0, 0.0)]

// This can take the mouse off the drum, which `point` can only do while its button is down.
fn glide(tab: BrowserTab, places: [(F64, F64)], pause: Duration) {
  (canvas, page) = (tab.bounding_box(css("canvas")), tab.bounding_box(css("main")))
  for (x, y) in places {
    tab.point_at(css("main"), canvas.x - page.x + pixel_of(x), canvas.y - page.y + pixel_of(y))
    wait(pause)
  }
}

// The way round is slow enough for a puddle at (-350, 0) to spread past (-300, 0).
fn go_round_top_with_space_held(tab: BrowserTab) {
  tab.focus("The card")
  point(tab, -350.0, 0.0)
  tab.key_down("space")
  glide(tab, [(-500.0, 0.0), (-450.0, -450.0), (0.0, -500.0), (450.0, -450.0), (500.0, 0.0)], 800ms)
  glide(tab, [(470.0, 0.0)], 50ms)
  tab.key_up("space")
  look(tab)
}

test "with Space held, going round the outside of the drum wipes nothing" {
  set_time_limit(120s)
  tab = open_sponging(three_places)
  go_round_top_with_space_held(tab)
  expect account(tab) == dots(3)
}

test "with Space held, going round the outside of the drum pours no line across the card" {
  set_time_limit(120s)
  tab = open_sponging(three_places)
  tab.click("Blue")
  go_round_top_with_space_held(tab)
  expect seen_at(tab, -350.0, 0.0) == "blue"
  for x in -298..=380 by 20 { expect seen_at(tab, F64(x), 0.0) is "paper" | "pink" }
}

test "a mouse that comes onto the drum while Space is held wipes nothing, but its drag does" {
  set_time_limit(120s)
  tab = open_sponging(three_places)
  tab.focus("The card")
  tab.key_down("space")
  glide(tab, [(-470.0, 0.0)], 50ms)
  tab.key_up("space")
  expect account(tab) == dots(3)
  drag(tab, [(-300.0, 0.0), (300.0, 0.0)])
  expect account(tab) == dots(0, soaked: 3)
}

type Tool = sponge | bottle | pen

// There's a dot at (-100, 0), and the card has the focus.
fn open_with(tool: Tool) -> BrowserTab {
  tab = open_sponging([(-100.0, 0.0)])
  if tool != :sponge { tab.click("Blue") }
  if tool == :pen {
    for button in ["Sketch rays", "×1"] { tab.click(button) }
  }

  tab.focus("The card")
  look(tab)
  tab
}

// Whether the dot is wiped, poured on or sketched over by a press.
fn is_dot_touched(tool: Tool, press: fn(BrowserTab)) -> Bool {
  tab = open_with(tool)
  before = seen_at(tab, -100.0, 0.0)
  press(tab)
  look(tab)
  after = seen_at(tab, -100.0, 0.0)
  tab.close()
  after != before
}

fn hold_space(tab: BrowserTab, moves: fn()) {
  tab.key_down("space")
  wait(50ms)
  moves()
  wait(50ms)
  tab.key_up("space")
}

// From (-180, 0) to (-20, 0), well clear of the dot.
fn step_round_dot(tab: BrowserTab) {
  for (key, steps) in [("up", 7), ("right", 16), ("down", 7)] {
    for _ in 0..steps { tab.press(key) }
    wait(20ms)
  }
}

// Each of these puts the hand on one side of the dot, and then a pointer on the other.
type Parting =
  | mouse_goes_round
  | mouse_comes_in
  | focus_comes_back
  | keys_before_space
  | keys_with_space
  | keys_with_button
  | finger_drags
  | finger_taps

fn part(tab: BrowserTab, parting: Parting) {
  if parting != :mouse_comes_in { point(tab, -180.0, 0.0) }
  nudged = [(-184.0, 0.0)]
  match parting {
    :mouse_goes_round =>
      hold_space(tab, () => glide(tab, [(-500.0, 0.0), (0.0, -500.0), (100.0, 0.0)], 20ms))
    :mouse_comes_in => hold_space(tab, () => glide(tab, nudged, 0s))
    :focus_comes_back => {
      for control in ["Undo", "The card"] { tab.focus(control) }
      hold_space(tab, () => glide(tab, nudged, 0s))
    }
    :keys_before_space => {
      step_round_dot(tab)
      hold_space(tab, () => glide(tab, nudged, 0s))
    }
    :keys_with_space => hold_space(tab, () => {
      step_round_dot(tab)
      glide(tab, nudged, 0s)
    })
    :keys_with_button => {
      tab.pointer_down()
      step_round_dot(tab)
      glide(tab, nudged, 50ms)
      tab.pointer_up()
    }
    :finger_drags | :finger_taps => hold_space(tab, () => {
      tab.finger_down(css("canvas"), pixel_of(100.0), pixel_of(0.0))
      if parting == :finger_drags {
        tab.finger_move(css("canvas"), pixel_of(200.0), pixel_of(0.0))
      }

      wait(50ms)
      tab.finger_up()
      if parting == :finger_taps { tab.press("left") }
    })
  }
}

fn partings_that_touch_dot(tool: Tool) -> List<Parting> {
  var touching = List<Parting>()
  for parting in Parting.all {
    if is_dot_touched(tool, tab => part(tab, parting)) { touching.push(parting) }
  }

  touching
}

test "however the hand and the pointer are parted, nothing is wiped between them" {
  set_time_limit(240s)
  expect partings_that_touch_dot(:sponge) == []
}

test "however the hand and the pointer are parted, nothing is poured between them" {
  set_time_limit(240s)
  expect partings_that_touch_dot(:bottle) == []
}

test "however the hand and the pointer are parted, nothing is sketched between them" {
  set_time_limit(240s)
  expect partings_that_touch_dot(:pen) == []
}

test "a quick drag with Space held misses nothing, even if it goes straight on off the drum" {
  set_time_limit(240s)
  for tool in Tool.all {
    for path in [[(100.0, 0.0), (300.0, 0.0)], [(300.0, 0.0), (500.0, 0.0)]] {
      is_touched = is_dot_touched(tool, tab => {
        point(tab, -300.0, 0.0)
        hold_space(tab, () => glide(tab, path, 0s))
      })

      expect (tool, path, is_touched) == (tool, path, true)
    }
  }
}

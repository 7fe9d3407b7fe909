// Steps and questions that the page's tests share. Places are in cells from the spindle.
import test_tabs { BrowserTab, TestColor, becomes_true, css, open_blank_tab, wait }
import ./physics/color { Color, Tint, paper, rgb_of }

const canvas = "canvas"
pub const strobe_switch = "Strobe makes the card seem to stand still"

// On a device that asks for less motion, the strobe is on from the start.
pub data Device {
  has_touch: Bool = false,
  asks_for_less_motion: Bool = false,
  pixel_ratio: F64 = 1.0,
}

pub const touch_screen = Device { has_touch: true }

// A small window keeps the frames cheap.
pub fn open_show(device: Device = Device {}) -> BrowserTab {
  tab = open_blank_tab()
  if device.has_touch { tab.add_touch_screen() }
  tab.set_reduced_motion(device.asks_for_less_motion)
  tab.resize(960, 640, pixel_ratio: device.pixel_ratio)
  tab.visit("/")
  tab
}

// Going to the other mode and back ends the opening show before it has poured anything.
pub fn open_page(device: Device = Device {}) -> BrowserTab {
  tab = open_show(device)
  tab.click("Sketch rays")
  tab.click("Pour paint")
  wait(150ms)
  tab
}

pub fn open_stopped(device: Device = Device {}) -> BrowserTab {
  tab = open_page(device)
  tab.click("Stop")
  wait(500ms)
  tab
}

pub fn open_strobing() -> BrowserTab {
  tab = open_page()
  tab.click(strobe_switch)
  tab
}

pub fn open_sketching(copies: Str, device: Device = Device {}) -> BrowserTab {
  tab = open_page(device)
  tab.click("Sketch rays")
  tab.click(copies)
  tab
}

// The card is stopped, with a dot at each of the places, and the sponge is in hand.
pub fn open_sponging(places: [(F64, F64)]) -> BrowserTab {
  tab = open_stopped()
  for (x, y) in places { pour_dot(tab, x, y) }
  tab.click("Sponge")
  tab
}

pub fn open_with_two_dots() -> BrowserTab {
  tab = open_stopped()
  for (color, x) in [("Red", 100.0), ("Blue", 350.0)] {
    tab.click(color)
    pour_dot(tab, x, 0.0)
  }

  expect account(tab) == dots(2)
  tab
}

// In that window the canvas is 496 pixels wide, and it always shows 960 cells.
pub fn pixel_of(cells: F64) -> F64 { (cells / 960.0 + 0.5) * 496.0 }

pub fn point(tab: BrowserTab, x: F64, y: F64) {
  tab.point_at(css(canvas), pixel_of(x), pixel_of(y))
}

// Presses whatever is in hand for a while, and then moves it out of the way.
pub fn hold(tab: BrowserTab, x: F64, y: F64, time: Duration) {
  point(tab, x, y)
  tab.pointer_down()
  wait(time)
  tab.pointer_up()
  look(tab)
}

// A tap is a press that ends before the next tick. From Medium, it pours 15,000 units.
pub fn tap(tab: BrowserTab, x: F64, y: F64) {
  point(tab, x, y)
  tab.pointer_down()
  tab.pointer_up()
  look(tab)
}

// A dot is 0.2 seconds from Medium on the stopped card, which is 180,000 units.
pub fn pour_dot(tab: BrowserTab, x: F64, y: F64) { hold(tab, x, y, 200ms) }

pub fn drag(tab: BrowserTab, points: [(F64, F64)]) {
  for index, (x, y) in points {
    point(tab, x, y)
    if index == 0 { tab.pointer_down() }
  }

  tab.pointer_up()
  look(tab)
}

pub fn look(tab: BrowserTab) {
  wait(40ms)
  tab.hover(css("h1"))
  wait(40ms)
}

pub fn seen_at(tab: BrowserTab, x: F64, y: F64) -> Text {
  name_of(tab.color_at(css(canvas), pixel_of(x), pixel_of(y)))
}

// The name of the nearest paint, or "paper", or "other" if it's close to none.
pub fn name_of(seen: TestColor) -> Text {
  if difference(seen, paper) < 40 { return "paper" }
  nearest =
    Color.all.min_by(color => difference(seen, color.tint)) else panic("there are no colors")
  if difference(seen, nearest.tint) < 130 { nearest.name } else { "other" }
}

fn difference(seen: TestColor, tint: Tint) -> Int {
  rgb = rgb_of(tint)
  (seen.r - rgb.red).abs() + (seen.g - rgb.green).abs() + (seen.b - rgb.blue).abs()
}

// At how many of 60 places, on a circle round the spindle, a color is seen.
pub fn count_around(tab: BrowserTab, distance: F64, name: Str) -> Int {
  var count = 0
  for step in 0..60 {
    angle = F64(step * 6).to_radians()
    if seen_at(tab, distance * angle.cos(), distance * angle.sin()) == name { count += 1 }
  }

  count
}

pub fn painted_around(tab: BrowserTab, distance: F64) -> Int {
  60 - count_around(tab, distance, "paper")
}

pub data Account { wet: Int, dry: Int, flung: Int, poured: Int }

pub fn account(tab: BrowserTab) -> Account {
  figures = tab.texts(css(".ledger dd")).filter_map(text => text.replace(",", "").to_int())
  [wet, dry, flung, poured] = figures else panic("the ledger should have four figures")
  Account { wet, dry, flung, poured }
}

// The account of a card that has only had dots, of which the sponge may have taken some.
pub fn dots(left: Int, soaked: Int = 0) -> Account {
  Account {
    wet: left * 180_000,
    dry: 0,
    flung: soaked * 180_000,
    poured: (left + soaked) * 180_000,
  }
}

// Returns the account of the card that comes back.
pub fn undo(tab: BrowserTab) -> Account {
  tab.click("Undo")
  account(tab)
}

pub fn shown_speed(tab: BrowserTab) -> Text { tab.texts(css(".rpm")).join("") }

pub fn plan_text(tab: BrowserTab) -> Text { tab.texts(css(".plan")).join("") }

pub fn percents(tab: BrowserTab) -> List<Int> {
  plan_text(tab).words().list().filter_map(word => word.strip_suffix("%")?.to_int())
}

pub fn paint(tab: BrowserTab) {
  tab.click("Drip and spin")
  tab.set_frame_rate(20)
  expect becomes_true(10s * max(tab.count(css(".pass")), 1), () => tab.is_visible("Compare"))
  tab.set_frame_rate(60)
  look(tab)
}

// Returns what's on the show's card by then.
pub fn watch_show(tab: BrowserTab, time: Duration) -> Account {
  tab.click("Surprise me")
  wait(time)
  account(tab)
}

// The beads that are drawn for running drops. A second machine does just what the page's does, and
// so knows where each drop is.
import test_tabs { BrowserTab, wait }
import ./helpers { Device, account, open_stopped, pour_dot, seen_at }
import ./physics/bottle { Bottle }
import ./physics/color { Color }
import ./physics/drop { Drop }
import ./physics/geometry { Point, polar }
import ./physics/machine { Machine }

with test_tabs

// The strobe is on from the start, so the card isn't turned at all. There's a pixel to a cell.
fn open_whirling(color: Color) -> BrowserTab {
  tab = open_stopped(Device { asks_for_less_motion: true, pixel_ratio: 2.0 })
  tab.click(color.label)
  pour_dot(tab, 150.0, 0.0)
  expect account(tab).poured == 180_000
  tab.click("Whirl")
  tab
}

fn twin_with_dot(color: Color) -> Machine {
  var machine = Machine { is_strobing: true }
  bottle = Bottle { position: Point { x: 150.0 }, color, nozzle: :medium }
  for _ in 0..12 { _ = machine.tick(0, bottle) }
  machine
}

// A trail has its drop's color too, but it ends at the drop's middle, where the bead goes on.
fn nose_of(drop: Drop) -> Point {
  drop.position + polar(0.6 * drop.radius(), drop.position.angle())
}

fn seen(tab: BrowserTab, place: Point) -> Text { seen_at(tab, place.x, place.y) }

test "each running drop has a bead of its color at its place, and the card's left half is bare" {
  set_time_limit(120s)
  for color in [Color.blue, :red] {
    tab = open_whirling(color)
    var twin = twin_with_dot(color)
    for _ in 0..3 {
      wait(500ms)
      for _ in 0..30 { _ = twin.tick(140, none) }
      drops = twin.card.drops

      // Without their beads, these noses would be bare paper.
      expect drops.count(drop => twin.card.film.wet[nose_of(drop).cell()] == 0) >= 2
      for drop in drops {
        expect seen(tab, nose_of(drop)) == color.name
        expect seen(tab, drop.position * -1.0) == "paper"
      }
    }

    for degrees in 90..=270 by 5 {
      for distance in 0..=360 by 20 {
        expect seen(tab, polar(F64(distance), F64(degrees).to_radians())) == "paper"
      }
    }

    tab.close()
  }
}

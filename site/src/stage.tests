import test_tabs { wait }
import ./helpers {
  count_around, hold, look, open_page, open_stopped, painted_around, point, pour_dot, seen_at,
}

with test_tabs

test "a still hand draws a ring, and a whirl throws it into rays" {
  set_time_limit(120s)
  tab = open_page()
  tab.click("Thick")
  hold(tab, 120.0, 0.0, 1700ms)
  expect painted_around(tab, 120.0) == 60 and painted_around(tab, 220.0) == 0
  tab.click("Whirl")
  wait(2500ms)
  expect 10 < painted_around(tab, 220.0) < 50 and painted_around(tab, 80.0) == 0
}

test "on a stopped card, the chosen color lands under the pointer" {
  tab = open_stopped()
  tab.click("Green")
  pour_dot(tab, -150.0, 200.0)
  expect seen_at(tab, -150.0, 200.0) == "green" and seen_at(tab, 150.0, 200.0) == "paper"
}

test "two quick clicks leave two dots, and no line between them" {
  tab = open_stopped()
  for x in [-100.0, 100.0] {
    point(tab, x, 0.0)
    tab.pointer_down()
    tab.pointer_up()
    wait(20ms)
  }

  look(tab)
  expect [-100.0, 0.0, 100.0].map(x => seen_at(tab, x, 0.0)) == ["pink", "paper", "pink"]
}

test "a press that follows another before the next tick isn't joined to it" {
  tab = open_stopped()
  for x in [-100.0, 100.0] {
    point(tab, x, 0.0)
    tab.pointer_down()
    wait(50ms)
    tab.pointer_up()
  }

  look(tab)
  expect [-100.0, 0.0, 100.0].map(x => seen_at(tab, x, 0.0)) == ["pink", "paper", "pink"]
}

test "flung paint stains the drum, until there's a new card" {
  set_time_limit(120s)
  tab = open_page()
  tab.click("Thick")
  tab.click("Yellow")
  hold(tab, 370.0, 0.0, 1500ms)
  tab.click("Whirl")
  wait(1s)
  expect count_around(tab, 443.0, "yellow") > 10
  tab.click("New card")
  look(tab)
  expect count_around(tab, 443.0, "yellow") == 0
}

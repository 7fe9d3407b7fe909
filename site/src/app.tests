import test_tabs { css, open_tab, wait, TestColor }

with test_tabs

test "holding the bottle over the turning card draws a ring" {
  tab = open_tab("/")
  tab.point_at(css("canvas"), 680.0, 480.0)
  tab.pointer_down()
  wait(2s)
  tab.pointer_up()
  for (x, y) in [(280.0, 480.0), (480.0, 280.0), (480.0, 680.0)] {
    expect tab.color_at(css("canvas"), x, y).b < 150
  }

  expect tab.color_at(css("canvas"), 480.0, 480.0) == TestColor { r: 250, g: 244, b: 230, a: 255 }
}

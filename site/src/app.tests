import test_tabs { css, open_tab, wait }

with test_tabs

test "dragging paints a line" {
  tab = open_tab("/")
  tab.point_at(css("#sheet"), 100.0, 100.0)
  tab.pointer_down()
  tab.point_at(css("#sheet"), 300.0, 100.0)
  tab.pointer_up()
  wait(100ms)
  expect tab.color_at(css("#sheet"), 200.0, 100.0).r < 60
  expect tab.color_at(css("#sheet"), 200.0, 130.0).r > 240
}

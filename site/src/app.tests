import test_tabs { css, open_tab, wait }

with test_tabs

test "the map is there before anyone presses Play" {
  tab = open_tab("/")
  wait(100ms)
  expect tab.color_at(css("canvas"), 640.0, 300.0).a == 255
  tab.click("Play")
  expect tab.is_visible("Pause")
}

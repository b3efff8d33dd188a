import test_tabs { css, open_tab, wait }

test "the stage is painted" with test_tabs {
  tab = open_tab("/")
  wait(100ms)
  expect tab.color_at(css("canvas"), 5.0, 5.0).a == 255
}

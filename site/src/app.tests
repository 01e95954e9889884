import test_tabs { css, open_tab, wait }

test "the axle is painted in the middle of the drum" with test_tabs {
  tab = open_tab("/")
  tab.resize(600, 600)
  wait(100ms)
  color = tab.color_at(css("canvas"), 300.0, 300.0)
  expect color.r > color.g > color.b > 0
}

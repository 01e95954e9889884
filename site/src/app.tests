import test_tabs { css, open_tab, wait }

test "the bee stands below the middle of the picture, until Space makes her jump" with test_tabs {
  tab = open_tab("/")
  tab.resize(800, 800)
  tab.set_frame_rate(20)
  wait(5s)

  // This is the fur between two of her stripes.
  standing = tab.color_at(css("canvas"), 395.0, 547.0)
  expect (standing.r, standing.g, standing.b) == (255, 210, 60)
  tab.press("space")
  wait(200ms)
  expect tab.color_at(css("canvas"), 395.0, 547.0) != standing
}

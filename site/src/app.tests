import test_tabs { css, open_tab, wait }

test "the sky is painted" with test_tabs {
  tab = open_tab("/")
  tab.resize(800, 600)
  wait(100ms)
  sky = tab.color_at(css("canvas"), 700.0, 5.0)
  expect sky.b > sky.r
}

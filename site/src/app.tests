import test_tabs { css, open_tab, wait }

test "the stadium is drawn, with a dark sky above the runway" with test_tabs {
  tab = open_tab("/")
  wait(100ms)
  sky = tab.color_at(css("#scene"), 300.0, 5.0)
  expect sky.a == 255 and sky.r < sky.b < 90
}

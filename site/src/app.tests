import test_tabs { css, open_tab, wait }

test "the crater fades into the night" with test_tabs {
  tab = open_tab("/")
  wait(50ms)
  corner = tab.color_at(css("canvas"), 0.0, 0.0)
  expect corner.r < 20 and corner.a == 255
}

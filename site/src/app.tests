import test_tabs { css, open_tab, wait }

test "each chimney is printed in its own ink" with test_tabs {
  tab = open_tab("/")
  wait(100ms)
  (left, right) =
    (tab.color_at(css("canvas"), 510.0, 645.0), tab.color_at(css("canvas"), 766.0, 645.0))
  expect left.r > left.b and right.b > right.r
}

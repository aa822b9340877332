import test_tabs { css, open_tab, wait }

test "the slider folds the noodles, and back again" with test_tabs {
  tab = open_tab("/")
  wait(100ms)
  haze = tab.color_at(css("canvas"), 660.0, 300.0)
  tab.type("Folds", "10")
  wait(100ms)
  expect tab.color_at(css("canvas"), 660.0, 300.0) != haze
  tab.type("Folds", "0")
  wait(100ms)
  expect tab.color_at(css("canvas"), 660.0, 300.0) == haze
}

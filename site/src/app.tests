import test_tabs { css, open_tab, wait }

with test_tabs

test "the stage is painted from edge to edge, and follows the window's size" {
  tab = open_tab("/")
  tab.resize(900, 800)
  wait(100ms)
  sky = tab.color_at(css("canvas"), 895.0, 2.0)
  ground = tab.color_at(css("canvas"), 895.0, 366.0)
  expect sky.b > sky.r and ground.r > ground.b
}

import test_tabs { css, open_tab, wait }

with test_tabs

test "the page opens on a green globe in dark water" {
  tab = open_tab("/")
  wait(3s)
  wall = tab.color_at(css("canvas"), 640.0, 652.0)
  water = tab.color_at(css("canvas"), 100.0, 700.0)
  expect wall.g > water.g + 20 and wall.g > wall.r and water.g < 60
}

// The keeper never loses the lamp.
import test_tabs { BrowserTab, css, wait }
import ./pond/geometry { Circle, Vector }
import ./sight { is_in_sight, marker_near, wall_in_view }
import ./visitor { visit_first_drop }

with test_tabs

fn expect_marker_in_sight(tab: BrowserTab, near: Vector) -> Circle {
  marker = marker_near(tab, near) else panic("the marker isn't painted")
  expect is_in_sight(tab, marker)
  marker
}

fn move_lamp(tab: BrowserTab, lefts: Int, key: Str, times: Int) {
  for _ in 0..lefts { tab.press("left") }
  for _ in 0..times { tab.press(key) }
  wait(300ms)
}

test "the marker of a lamp that's above Marina is clear of the trail" {
  tab = visit_first_drop(1280, 800)
  marina = wall_in_view(tab)
  move_lamp(tab, 6, "up", 10)
  marker = expect_marker_in_sight(tab, Vector { x: marina.center.x })
  expect marker.center.y + marker.radius < marina.center.y - marina.radius
}

test "the marker of a lamp that's below Marina is clear of the hint and the tools" {
  tab = visit_first_drop(390, 760)
  marina = wall_in_view(tab)
  move_lamp(tab, 6, "down", 12)
  bottom = tab.bounding_box(css("canvas")).height
  marker = expect_marker_in_sight(tab, Vector { x: marina.center.x, y: bottom })
  expect marker.center.y - marker.radius > marina.center.y + marina.radius
}

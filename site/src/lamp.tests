// The keeper never loses the lamp.
import test_tabs { BrowserTab, css, wait }
import ./pond/geometry { Circle, Vector, toward }
import ./saves { Save, encode }
import ./testing/samples { alone, wild }
import ./testing/sight { color, is_in_sight, marker_near, wall_in_view }
import ./testing/visitor { visit_first_drop, visit_paused }

with test_tabs

fn expect_marker_in_sight(tab: BrowserTab, near: Vector) -> Circle {
  marker = marker_near(tab, near) else panic("the marker isn't painted")
  expect is_in_sight(tab, marker)
  marker
}

fn move_lamp(tab: BrowserTab, lefts: Int, key: Str, times: Int) {
  for _ in 0..lefts { tab.press("left") }
  for _ in 0..times { tab.press(key) }
  wait(300ms)
}

test "the marker of a lamp that's above Marina is clear of the trail" {
  tab = visit_first_drop(1280, 800)
  marina = wall_in_view(tab)
  move_lamp(tab, 6, "up", 10)
  marker = expect_marker_in_sight(tab, Vector { x: marina.center.x })
  expect marker.center.y + marker.radius < marina.center.y - marina.radius
}

test "the marker of a lamp that's below Marina is clear of the hint and the tools" {
  tab = visit_first_drop(390, 760)
  marina = wall_in_view(tab)
  move_lamp(tab, 6, "down", 12)
  bottom = tab.bounding_box(css("canvas")).height
  marker = expect_marker_in_sight(tab, Vector { x: marina.center.x, y: bottom })
  expect marker.center.y - marker.radius > marina.center.y + marina.radius
}

// The lamp has been moved, so a field note's notice is showing too.
test "in any window, the marker is in sight on the lamp's side, whichever that is" {
  set_time_limit(120s)
  way = toward(F64(each(0..8)) * 45.0.to_radians())
  var pond = alone(wild(34, 100), at: Vector {})
  pond.water.brightness = 100
  pond.water.move_lamp(way * 900.0)
  tab = visit_paused(encode(Save { pond }), by_touch: true)
  wait(2s)
  for (width, height) in [(320, 568), (640, 320), (761, 521), (768, 1024), (1280, 800)] {
    tab.resize(width, height)
    wait(300ms)
    picture = tab.bounding_box(css("canvas"))
    half = Vector { x: picture.width, y: picture.height } / 2.0
    edge = half + Vector { x: half.x * way.x.round(), y: half.y * way.y.round() }
    away = expect_marker_in_sight(tab, edge).center - half
    expect away.x * way.x + away.y * way.y > 0.7 * away.length()
  }
}

test "a lamp stays under the hand behind a control, and its marker is beside it once it's let go" {
  set_time_limit(120s)
  (width, height) = each((320, 568), (1280, 800))
  tab = visit_first_drop(width, height)
  for control in [".trail", ".suggestion", ".dock"] {
    box = tab.bounding_box(css(control))
    hand = Vector { x: box.x + box.width / 2.0, y: box.y + box.height / 2.0 }
    tab.point_at(css("canvas"), hand.x, 220.0)
    tab.pointer_down()
    tab.point_at(css("canvas"), hand.x, hand.y)
    wait(300ms)
    expect color(tab, hand).r > 220
    tab.pointer_up()
    wait(300ms)
    _ = expect_marker_in_sight(tab, hand)
  }
}

test "a notice doesn't hide the marker" {
  tab = visit_first_drop(1280, 800)
  move_lamp(tab, 14, "up", 2)
  notice = tab.bounding_box(css(".toast"))
  _ = expect_marker_in_sight(tab, Vector { y: notice.y })
}

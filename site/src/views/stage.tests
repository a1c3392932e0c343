import test_tabs { BrowserTab, css, wait }
import ../testing/sight { middle }
import ../testing/visitor { line, number, tap_at, visit, zoomed_on }

with test_tabs

// A paused view of the whole drop. Marina is at (352, 423), and the lamp is in the middle.
fn visit_still_drop() -> BrowserTab {
  tab = visit()
  tab.click("Pause")
  tab.click("Drop")
  wait(2s)
  tab
}

fn is_lamp_at(tab: BrowserTab, x: F64, y: F64) -> Bool {
  wait(300ms)
  tab.color_at(css("canvas"), x, y).r > 220
}

test "a drag carries the lamp, and the light on the family follows its distance" {
  tab = visit_still_drop()
  expect is_lamp_at(tab, middle.x, middle.y)
  tab.point_at(css("canvas"), middle.x, middle.y)
  tab.pointer_down()
  tab.point_at(css("canvas"), 552.0, 423.0)
  tab.pointer_up()
  expect is_lamp_at(tab, 552.0, 423.0) and not is_lamp_at(tab, middle.x, middle.y)

  // That's 200 pixels from her, which is just the distance where the light is halved.
  expect number(tab, ".light-level") == 45
  expect tab.is_disabled("Rinse") and zoomed_on(tab) == ["Drop"]
}

test "a tap on open water drops nutrients, and leaves the lamp alone" {
  tab = visit_still_drop()
  tap_at(tab, middle.x, 650.0)
  expect tab.is_enabled("Rinse") and is_lamp_at(tab, middle.x, middle.y)
}

test "a tap on another swimmer goes to her family, and drops no nutrients" {
  tab = visit_still_drop()
  tap_at(tab, 594.0, 561.0)
  expect line(tab)[0] == "Mother Haluna" and zoomed_on(tab) == ["Haluna"]
  expect tab.texts(css(".swimmer .fixed .amount")) == ["4 buds", "3,550 cells"]
  expect tab.is_disabled("Rinse")
}

test "the trail zooms to each generation, and the picture shows a granddaughter's buds" {
  tab = visit()
  tab.click("Pause")
  expect zoomed_on(tab) == ["Marina"]
  tab.click("Fenis")
  wait(3s)
  expect zoomed_on(tab) == ["Fenis"]

  // Her buds lie on a circle of 131 pixels round the middle. This counts the rosy stretches of it.
  rosy = List.filled_by(24, i => {
    angle = F64(i) * 15.0.to_radians()
    color =
      tab.color_at(css("canvas"), middle.x + 131.0 * angle.cos(), middle.y + 131.0 * angle.sin())
    color.r > color.g
  })

  expect List.filled_by(24, i => rosy[i] and not rosy[(i + 1) % 24]).count(ends => ends) == 3
}

test "the wheel zooms in and out, and stops at each end" {
  tab = visit()
  tab.click("Pause")
  for _ in 0..30 { tab.scroll_by(css("canvas"), 0.0, -200.0) }
  expect zoomed_on(tab) == ["Fenis"]
  for _ in 0..30 { tab.scroll_by(css("canvas"), 0.0, 200.0) }
  expect zoomed_on(tab) == ["Drop"]
}

test "a pinch zooms, and the finger that's left doesn't take the lamp" {
  tab = visit_still_drop()
  tab.finger_down(css("canvas"), 400.0, 600.0)
  tab.finger_down(css("canvas"), 450.0, 600.0, finger: 2)
  tab.finger_move(css("canvas"), 600.0, 600.0, finger: 2)
  light = number(tab, ".light-level")
  tab.finger_up(finger: 2)
  tab.finger_move(css("canvas"), 800.0, 200.0)
  tab.finger_up()
  expect zoomed_on(tab) == ["Marina"]
  expect number(tab, ".light-level") == light and light > 80 and tab.is_disabled("Rinse")
}

test "a drag that's interrupted lets go of the lamp" {
  tab = visit_still_drop()
  tab.finger_down(css("canvas"), middle.x, middle.y)
  tab.finger_move(css("canvas"), 752.0, 423.0)
  tab.cancel_touch()
  tab.click("Marina")
  wait(2s)

  // A lamp that was still held would have come in with the camera.
  expect number(tab, ".light-level") == 5 and tab.is_disabled("Rinse")
}

test "the camera stays with a daughter when she's born" {
  set_time_limit(120s)
  tab = visit()
  tab.click("Oselle")
  tab.click("Hurry")
  while line(tab)[0] == "Mother Marina" { wait(500ms) }
  expect line(tab)[0] == "Mother Oselle" and zoomed_on(tab) == ["Oselle"]
}

// In the paused first view, a unit of the drop is 400 / 202 pixels, so Marina's radius is 251. Her
// five daughters lie 150 pixels from her middle, and the first is straight to the right.
test "five daughters are painted in the mother, and a tap on one and then on hers goes three deep" {
  tab = visit()
  tab.click("Pause")
  wait(3s)
  greenness = List.filled_by(10, i => {
    angle = F64(i) * 36.0.to_radians()
    samples = [142.0, 150.0, 158.0].map(distance => {
      color = tab.color_at(
        css("canvas"),
        middle.x + distance * angle.cos(),
        middle.y + distance * angle.sin(),
      )
      color.g - color.b
    })

    samples.min() else 0
  })

  // Between cells, a daughter has about 20 more green than blue, and the mother's jelly has
  // under 5.
  expect greenness.map(amount => amount > 10) == List.filled_by(10, i => i % 2 == 0)

  tap_at(tab, 494.0, 543.0)
  expect zoomed_on(tab) == ["Tamora"]
  wait(3s)
  for i in 0..8 {
    angle = F64(i) * 11.0.to_radians()
    if zoomed_on(tab) == ["Tamora"] {
      tap_at(tab, middle.x + 165.0 * angle.cos(), middle.y + 165.0 * angle.sin())
    }
  }

  expect line(tab)[1] == "Daughter Tamora"
    and ["Granddaughter {zoomed_on(tab)[0]}"] == line(tab)[2..]
}

test "a right click drops nothing" {
  tab = visit_still_drop()
  tab.point_at(css("canvas"), middle.x, 650.0)
  tab.right_click(css("canvas"))
  expect tab.is_disabled("Rinse")
}

test "a lamp that's held still stays under the hand while the camera moves" {
  tab = visit_still_drop()
  tab.point_at(css("canvas"), middle.x, middle.y)
  tab.pointer_down()
  tab.point_at(css("canvas"), 752.0, 423.0)
  expect number(tab, ".light-level") == 5
  tab.press("i")
  wait(3s)
  expect is_lamp_at(tab, 752.0, 423.0) and number(tab, ".light-level") == 89
  tab.pointer_up()
}

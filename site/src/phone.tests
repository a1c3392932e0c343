// The page on a phone, either way up.
import test_tabs { BrowserTab, css, role, wait }
import ./notebook/goals { Goal }
import ./pond/geometry { Circle, Vector }
import ./pond/pond { Pond }
import ./saves { Save, encode }
import ./testing/samples {
  about_to_open, alone, full_notebook, fullest_shelf, just_before_opening, only_marina, quilanthe,
  wild,
}
import ./testing/sight { color, is_in_sight, wall_in_view, young_in }
import ./testing/visitor {
  mark_shown, papers, saved_jars, tap_at, visit, visit_filled_to, visit_first_drop, visit_paused,
  zoomed_on,
}

with test_tabs

// The smallest each way up, some common ones, and each side of the widths where the styles change.
const phones: List<(Int, Int)> = [
  (320, 568), (360, 640), (390, 760), (401, 568), (430, 932), (640, 320), (667, 375), (760, 390),
  (761, 320), (844, 390), (956, 440),
]

// The longest fringe adds 22% to her width.
fn expect_mother_in_sight(tab: BrowserTab) {
  wall = wall_in_view(tab)
  expect wall.radius * 2.0 >= 150.0
  expect is_in_sight(tab, Circle { ..wall, radius: wall.radius * 1.22 })
}

test "Marina and her five daughters are in sight on a small phone, under the longest hint too" {
  set_time_limit(120s)
  (width, height) = each((740, 340), (640, 320), (320, 568))
  longest = Goal.all.max_by(goal => goal.how.size) else panic("there are no goals")
  tab = visit_paused(encode(Save { pond: Pond(), notebook: full_notebook(lacking: longest) }))
  tab.resize(width, height)
  wait(4s)
  expect_mother_in_sight(tab)
  expect young_in(tab, wall_in_view(tab)).size == 5
  tab.click("Resume")
  wait(500ms)
  expect tab.texts(css(".suggestion")) == [longest.how]
  expect_mother_in_sight(tab)
  for paper in papers {
    tab.click(paper)
    expect not tab.overflows_horizontally(css("html, .bench, .dock"))
  }
}

test "a phone that's turned shows the same moment, and a tap finds Tamora where she's painted" {
  tab = visit_first_drop(390, 760)
  figures = tab.texts(css(".report, .generation"))
  tab.resize(760, 390)
  wait(1s)
  expect tab.is_visible("Resume") and zoomed_on(tab) == ["Marina"]
  expect tab.texts(css(".report, .generation")) == figures

  // She's the lowest of the five.
  tamora = young_in(tab, wall_in_view(tab)).max_by(it => it.y) else panic("none is painted")
  tap_at(tab, tamora.x, tamora.y)
  expect zoomed_on(tab) == ["Tamora"] and tab.is_disabled("Rinse")
}

test "the dimmer can be slid on the narrowest touch screen" {
  tab = visit_first_drop(320, 568, by_touch: true)
  expect tab.bounding_box("Lamp brightness").width >= 50.0
}

test "a mother of any size is in sight on any phone" {
  set_time_limit(120s)
  (size, by_touch) = each((0, true), (100, true), (0, false), (100, false), (50, true))
  tab = visit_paused(encode(Save { pond: alone(wild(34, size)) }), by_touch: by_touch)
  wait(4s)
  for (width, height) in phones {
    tab.resize(width, height)
    wait(300ms)
    expect_mother_in_sight(tab)
  }
}

test "no hint covers the largest mother, or moves her" {
  set_time_limit(120s)
  goal = each(Goal.all)
  save = Save { pond: alone(wild(34, 100)), notebook: full_notebook(lacking: goal) }
  tab = visit_paused(encode(save), by_touch: true)
  for (width, height) in [(320, 568), (640, 320)] {
    tab.resize(width, height)
    wait(3s)
    paused = wall_in_view(tab)
    tab.click("Resume")
    wait(300ms)
    expect tab.texts(css(".suggestion")) == [goal.how]
    expect_mother_in_sight(tab)
    expect wall_in_view(tab).center.distance_to(paused.center) <= 1.0
    tab.click("Pause")
  }
}

test "in the whole drop, no control hides a mother at its very top or bottom" {
  set_time_limit(120s)
  pond = alone(wild(34, 100), at: Vector { y: each(-840.0, 840.0) })
  tab = visit_paused(encode(Save { pond }), by_touch: true)
  tab.click("Drop")
  wait(2s)
  for (width, height) in phones {
    tab.resize(width, height)
    wait(300ms)
    wall = wall_in_view(tab)
    expect wall.radius > 10.0 and is_in_sight(tab, wall)
  }
}

// Whether each match is in the window, large enough to aim at, and clear of the others.
fn are_in_reach(tab: BrowserTab, selector: Str, width: Int, height: Int) -> Bool {
  boxes = tab.bounding_boxes(css(selector))
  boxes.all(box => {
    0.0 <= box.x <= F64(width) - box.width
      and 0.0 <= box.y <= F64(height) - box.height
      and min(box.width, box.height) >= 16.0
      and boxes.count(other => other.overlaps(box)) == 1
  })
}

// Quilanthe has the longest name, and her row in the tree is as long as one can be.
test "every tool and tab is in reach on any phone, and nothing scrolls sideways" {
  set_time_limit(120s)
  save = Save { pond: alone(quilanthe()), notebook: full_notebook(lacking: :dewdrop) }
  tab = visit_paused(encode(save), by_touch: each(true, false))
  for (width, height) in phones {
    tab.resize(width, height)
    expect are_in_reach(tab, ".trail button, .suggestion, .dock :is(button, input)", width, height)
    expect tab.bounding_box("Lamp brightness").width >= 50.0
    for paper in papers {
      tab.click(role(:tab, paper))
      expect tab.texts(css("[role=tab][aria-selected=true]")) == [paper]
      expect not tab.overflows_horizontally(css("html, .bench, .dock, .trail, .family"))
    }
  }
}

test "in every layout, a tap picks the daughter under it, and the lamp stays under a finger" {
  set_time_limit(120s)
  (width, height) = each((320, 568), (430, 932), (640, 320), (844, 390), (768, 1024), (1280, 800))
  tab = visit_first_drop(width, height, by_touch: true)
  wall = wall_in_view(tab)
  daughters = young_in(tab, wall).sorted_by(it => (it - wall.center).angle())
  for i, name in ["Brenette", "Jununa", "Oselle", "Tamora", "Velia"] {
    tap_at(tab, daughters[i].x, daughters[i].y)
    expect zoomed_on(tab) == [name] and tab.is_disabled("Rinse")
    tab.click("Marina")
  }

  tab.finger_down(css("canvas"), wall.center.x, wall.center.y)
  for way in [Vector { x: -0.9, y: -0.8 }, Vector { x: 0.9, y: 0.8 }] {
    finger = wall.center + way * wall.radius
    tab.finger_move(css("canvas"), finger.x, finger.y)
    wait(300ms)
    expect color(tab, finger).r > 220
  }
}

// Marina has just opened, and the drop is paused again.
fn let_her_open(tab: BrowserTab) {
  tab.click("Resume")
  wait(2500ms)
  tab.click("Pause")
}

test "the notices of an opening can be read beside the picture on a phone held sideways" {
  tab = visit_paused(encode(Save { pond: about_to_open(true) }))
  tab.resize(844, 390)
  let_her_open(tab)
  expect tab.has_text(css(".toast"), "Field note: An opening")
  expect tab.has_text(css(".toast"), "Marina has opened")
  picture = tab.bounding_box(css("canvas"))
  expect tab.bounding_boxes(css(".toast")).all(notice => not notice.overlaps(picture))
  expect are_in_reach(tab, ".toast", 844, 390)
}

// Three show at once, and a warning comes on top of those.
test "on any phone, the most notices that can show are all clear of the picture and the tools" {
  set_time_limit(120s)
  var pond = alone(wild(100, 100, first_id: 164))
  pond.water.brightness = 100
  pond.water.move_lamp(pond.followed().position)
  damaged = encode(Save { pond: just_before_opening(pond) }).replace(`"diary":[]`, `"diary":1`)
  tab = visit_paused(damaged, by_touch: each(true, false))
  let_her_open(tab)
  expect tab.count(css(".toast")) == 4 and tab.has_text(css(".toast"), "Quilanthe has opened")
  for (width, height) in phones {
    tab.resize(width, height)
    picture = tab.bounding_box(css("canvas"))
    expect tab.bounding_boxes(css(".toast")).all(notice => not notice.overlaps(picture))
    expect are_in_reach(tab, ".toast, .suggestion, .dock", width, height)
  }
}

test "on any phone, the fullest shelf fits, and a jar can be unfolded, emptied and filled by touch" {
  set_time_limit(240s)
  tab = visit_paused(encode(fullest_shelf()), by_touch: true)
  tab.tap("Jars")
  tab.tap("Unfold jar 6")
  expect tab.count(css(".granddaughters li")) == 64 and tab.count(css(".best")) == 18
  for (width, height) in phones {
    tab.resize(width, height)
    expect not tab.overflows_horizontally(css("html, .bench, [role=tablist], .jar, .figures li"))
    expect not tab.overflows_horizontally(css(".jar h2, .jar button, .brood li"))
    expect tab.bounding_box(css("main")).y == 0.0
    tab.tap("Put back Quilanthe, jar 6")
    wait(6s)
    expect tab.count(css(".vacancy")) == 1
    tab.tap("Keep in a jar")
    wait(6s)
    tab.tap("Unfold jar 6")
  }
}

test "on any phone, every mark is in reach, and can be set by touch" {
  set_time_limit(240s)
  tab = visit_filled_to(80, by_touch: true)
  for (width, height) in phones {
    tab.resize(width, height)
    for choice in ["90% full", "Never", "100% full"] {
      tab.tap(css("#mark"))
      expect are_in_reach(tab, "[role=menuitemradio]", width, height)
      tab.tap(role(:menuitemradio, choice))
      expect mark_shown(tab) == choice
    }

    expect not tab.overflows_horizontally(css("html, .bench, .generation, .mark-choice"))
  }

  tab.tap(css("#mark"))
  tab.tap(role(:menuitemradio, "75% full"))
  expect saved_jars(tab) == only_marina
}

test "it fits a phone, with the picture and every tool in sight" {
  tab = visit()
  tab.click("Pause")
  tab.resize(each(320, 390), 700)
  for paper in papers {
    tab.click(paper)
    expect not tab.overflows_horizontally(css("html, .bench, .dock"))
  }

  expect tab.bounding_box(css("canvas")).height > 350.0
  boxes = tab.bounding_boxes(css(".trail, .suggestion, .dock"))
  expect boxes.all(box => box.x >= 0.0) and not boxes[1].overlaps(boxes[2])
}

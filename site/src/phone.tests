// The page on a phone, either way up.
import test_tabs { BrowserTab, css, wait }
import ./notebook/goals { Goal }
import ./notebook/notebook { Find, Notebook }
import ./pond/geometry { Circle }
import ./pond/pond { Pond }
import ./saves { Kept, encode }
import ./sight { is_in_sight, wall_in_view, young_in }
import ./visitor { line, tap_at, visit_first_drop, visit_with, zoomed_on }

with test_tabs

// The longest fringe adds a fifth to her width.
fn expect_mother_in_sight(tab: BrowserTab) {
  wall = wall_in_view(tab)
  expect wall.radius * 2.0 >= 150.0
  expect is_in_sight(tab, Circle { ..wall, radius: wall.radius * 1.2 })
}

// A notebook in which this is the only thing left to try, so that it's the hint.
fn lacking(goal: Goal) -> Notebook {
  Notebook { finds: Goal.all.filter(it => it != goal).map(it => Find { goal: it, globe_id: 0 }) }
}

test "Marina and her five daughters are in sight on a small phone, under the longest hint too" {
  set_time_limit(120s)
  (width, height) = each((740, 340), (640, 320), (320, 568))
  longest = Goal.all.max_by(goal => goal.how.size) else panic("there are no goals")
  tab = visit_with(encode(Kept { pond: Pond(), notebook: lacking(longest) }))
  tab.resize(width, height)
  wait(4s)
  expect_mother_in_sight(tab)
  expect young_in(tab, wall_in_view(tab)).size == 5
  tab.click("Resume")
  wait(500ms)
  expect tab.texts(css(".suggestion")) == [longest.how]
  expect_mother_in_sight(tab)
  for paper in ["Traits", "Family", "Field notes", "Diary"] {
    tab.click(paper)
    expect not tab.overflows_horizontally(css("html, .bench, .dock"))
  }
}

test "a phone that's turned shows the same moment, and a tap finds Tamora where she's painted" {
  tab = visit_first_drop(390, 760)
  figures = tab.texts(css(".report, .generation"))
  tab.resize(760, 390)
  wait(1s)
  expect tab.is_visible("Resume") and zoomed_on(tab) == ["Marina"]
  expect tab.texts(css(".report, .generation")) == figures

  // She's the lowest of the five.
  tamora = young_in(tab, wall_in_view(tab)).max_by(it => it.y) else panic("none is painted")
  tap_at(tab, tamora.x, tamora.y)
  expect zoomed_on(tab) == ["Tamora"] and tab.is_disabled("Rinse")
}

test "the dimmer can be slid on the narrowest touch screen" {
  tab = visit_first_drop(320, 568, by_touch: true)
  expect tab.bounding_box("Lamp brightness").width >= 50.0
}

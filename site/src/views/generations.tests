import test_tabs { BrowserTab, css, wait }
import ../testing/visitor { line, number, pick_mark, visit, visit_having_kept }

with test_tabs

test "the cards show a mother, a daughter and a granddaughter, and what's fixed in each" {
  tab = visit()
  expect line(tab) == ["Mother Marina", "Daughter Oselle", "Granddaughter Fenis"]
  expect tab.texts(css(".fixed .amount")) == ["5 buds", "2,800 cells", "5 buds"]
  expect tab.texts(css(".forming dt")) == ["Strength", "Size", "Buds"]
  expect tab.texts(css(".later .amount")) == ["Not yet", "Not yet", "Not yet"]
}

test "the mother opens when her room is full, and her daughter keeps the size that she had reached" {
  set_time_limit(120s)
  tab = visit()
  var filled = 0, cells = 0, power = 0
  while line(tab)[0] == "Mother Marina" {
    filled = number(tab, ".room strong")
    cells = number(tab, ".daughter .forming .amount")
    power = number(tab, ".swimmer .forming .amount")
    wait(500ms)
  }

  expect 98 <= filled <= 100 and power > 60
  expect line(tab)[..2] == ["Mother Oselle", "Daughter Fenis"]
  fixed = number(tab, ".swimmer .fixed.of-daughter .amount")
  expect 0 <= fixed - cells <= 10
  wait(5s)
  expect number(tab, ".swimmer .fixed.of-daughter .amount") == fixed
}

// How far along `whole` the middle or the end of `part` is, in percent.
fn percent_along(tab: BrowserTab, whole: Str, part: Str, point: F64) -> F64 {
  (outer, inner) = (tab.bounding_box(css(whole)), tab.bounding_box(css("{whole} {part}")))
  (inner.x + inner.width * point - outer.x) / outer.width * 100.0
}

test "the bars and the map's marker agree with the figures" {
  tab = visit()
  tab.click("Pause")
  filled = F64(number(tab, ".room strong"))
  expect percent_along(tab, ".room .bar", "span", 1.0).is_near(filled, 0.5)

  // 2,800 cells is 60% of the way from 1,000 to 4,000.
  expect percent_along(tab, ".swimmer .of-daughter .bar", "span", 1.0).is_near(60.0, 0.5)

  // The marker keeps 6% from each edge.
  light = F64(number(tab, ".light-level"))
  expect percent_along(tab, ".map", ".marker", 0.5).is_near(6.0 + 0.88 * light, 1.5)
  (map, marker) = (tab.bounding_box(css(".map")), tab.bounding_box(css(".marker")))
  height = (map.y + map.height - marker.y - marker.height / 2.0) / map.height * 100.0
  expect height.is_near(6.0 + 0.88 * F64(number(tab, ".food-level")), 1.5)
}

test "a mark shows at its place on her bar of room" {
  tab = visit_having_kept(0)
  expect tab.count(css(".notch")) == 0
  for percent in [75, 90, 100] {
    pick_mark(tab, "{percent}% full")
    (bar, notch) = (tab.bounding_box(css(".room .bar")), tab.bounding_box(css(".notch")))
    expect ((notch.x + notch.width / 2.0 - bar.x) / bar.width * 100.0).is_near(F64(percent), 0.5)
    expect notch.overlaps(bar)
  }
}

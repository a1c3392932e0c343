import test_tabs { BrowserTab, css, wait }
import ./testing/sight { middle }
import ./testing/visitor { line, number, papers, visit }

with test_tabs

test "the page opens on a green globe in dark water" {
  tab = visit()
  wait(3s)
  wall = tab.color_at(css("canvas"), middle.x, 650.0)
  water = tab.color_at(css("canvas"), 60.0, 700.0)
  expect wall.g > water.g + 20 and wall.g > wall.r and water.g < 60
}

test "the cards show a mother, a daughter and a granddaughter, and what's fixed in each" {
  tab = visit()
  expect line(tab) == ["Mother Marina", "Daughter Oselle", "Granddaughter Fenis"]
  expect tab.texts(css(".fixed .amount")) == ["5 buds", "2,800 cells", "5 buds"]
  expect tab.texts(css(".forming dt")) == ["Strength", "Size", "Buds"]
  expect tab.texts(css(".later .amount")) == ["Not yet", "Not yet", "Not yet"]
}

test "the mother opens when her room is full, and her daughter keeps the size that she had reached" {
  set_time_limit(120s)
  tab = visit()
  var filled = 0, cells = 0, power = 0
  while line(tab)[0] == "Mother Marina" {
    filled = number(tab, ".room strong")
    cells = number(tab, ".daughter .forming .amount")
    power = number(tab, ".swimmer .forming .amount")
    wait(500ms)
  }

  expect 98 <= filled <= 100 and power > 60
  expect line(tab)[..2] == ["Mother Oselle", "Daughter Fenis"]
  fixed = number(tab, ".swimmer .fixed.of-daughter .amount")
  expect 0 <= fixed - cells <= 10
  wait(5s)
  expect number(tab, ".swimmer .fixed.of-daughter .amount") == fixed
}

test "it fits a phone, with the picture and every tool in sight" {
  tab = visit()
  tab.click("Pause")
  tab.resize(each(320, 390), 700)
  for paper in papers {
    tab.click(paper)
    expect not tab.overflows_horizontally(css("html, .bench, .dock"))
  }

  expect tab.bounding_box(css("canvas")).height > 350.0
  boxes = tab.bounding_boxes(css(".trail, .suggestion, .dock"))
  expect boxes.all(box => box.x >= 0.0) and not boxes[1].overlaps(boxes[2])
}

// How far along `whole` the middle or the end of `part` is, in percent.
fn percent_along(tab: BrowserTab, whole: Str, part: Str, point: F64) -> F64 {
  (outer, inner) = (tab.bounding_box(css(whole)), tab.bounding_box(css("{whole} {part}")))
  (inner.x + inner.width * point - outer.x) / outer.width * 100.0
}

test "the bars and the map's marker agree with the figures" {
  tab = visit()
  tab.click("Pause")
  filled = F64(number(tab, ".room strong"))
  expect percent_along(tab, ".room .bar", "span", 1.0).is_near(filled, 0.5)

  // 2,800 cells is 60% of the way from 1,000 to 4,000.
  expect percent_along(tab, ".swimmer .of-daughter .bar", "span", 1.0).is_near(60.0, 0.5)

  // The marker keeps 6% from each edge.
  light = F64(number(tab, ".light-level"))
  expect percent_along(tab, ".map", ".marker", 0.5).is_near(6.0 + 0.88 * light, 1.5)
  (map, marker) = (tab.bounding_box(css(".map")), tab.bounding_box(css(".marker")))
  height = (map.y + map.height - marker.y - marker.height / 2.0) / map.height * 100.0
  expect height.is_near(6.0 + 0.88 * F64(number(tab, ".food-level")), 1.5)
}

test "random play doesn't break it" {
  set_time_limit(240s)
  tab = visit()
  tab.resize(800, 500)
  tab.run_random_steps(40)
  expect tab.count(css(".eyepiece canvas")) == 1
}

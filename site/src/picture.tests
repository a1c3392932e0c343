// The picture is true to the family. These tests go by the pixels that the page paints.
import test_tabs { BrowserTab, css, role, wait }
import ./life/globe { Globe, growth_per_bud }
import ./pond/geometry { Circle, Vector }
import ./saves { Kept, encode }
import ./sight { wall_in_view, young_in }
import ./visitor { alone, number, visit_first_drop, visit_with, wild }

with test_tabs

// At 1280 by 800, this is the middle of the picture.
const middle = Vector { x: 448.0, y: 400.0 }

fn visit_alone(mother: Globe) -> BrowserTab {
  tab = visit_with(encode(Kept { pond: alone(mother) }))
  wait(4s)
  tab
}

// Zooms to the followed daughter, who's stop 2 on the trail, or granddaughter, and counts what's
// painted inside her.
fn count_inside(tab: BrowserTab, stop: Int) -> Int {
  tab.click(role(:button, tab.texts(css(".trail button"))[stop]))
  wait(3s)
  young_in(tab, Circle { center: middle, radius: if stop == 2 { 276.0 } else { 258.0 } }).size
}

test "Tamara is painted with seven daughters and seven in each, and Osilda with three and three" {
  set_time_limit(120s)
  (name, count) = each(("Tamara", 7), ("Osilda", 3))
  tab = visit_first_drop()
  tab.click("Family")
  tab.click(css("[role=treeitem]", showing: name))
  wait(4s)
  expect young_in(tab, wall_in_view(tab)).size == count
  expect count_inside(tab, 2) == count
}

test "a mother and her daughter are painted with as many young as their cards say" {
  set_time_limit(120s)
  (buds, count) = each((0, 3), (17, 4), (34, 5), (50, 6), (67, 7), (84, 8))
  tab = visit_alone(wild(buds, 50))
  expect number(tab, ".swimmer .of-granddaughter .amount") == count
  expect number(tab, ".daughter .of-granddaughter .amount") == count
  expect young_in(tab, wall_in_view(tab)).size == count
  expect count_inside(tab, 2) == count
}

test "a granddaughter is painted with as many buds as her card says" {
  set_time_limit(120s)
  count = each(3..=8)
  var mother = wild(0, 0)

  // A new bud starts small, so this lets it swell.
  while mother.young[0].young[0].buds.growth < (count - 3) * growth_per_bud + growth_per_bud / 5 {
    mother.live_a_moment(0, 100)
  }

  tab = visit_alone(mother)
  expect number(tab, ".granddaughter .forming .amount") == count
  expect count_inside(tab, 3) == count
}

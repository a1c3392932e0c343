// Only the panel scrolls.
import test_tabs { BoundingBox, BrowserTab, css, role }
import ./visitor { visit_first_drop }

with test_tabs

fn places(tab: BrowserTab) -> List<BoundingBox> {
  tab.bounding_boxes(css("main, .eyepiece canvas, .trail, .dock, .bench"))
}

test "on a phone, the Traits tab stops at the granddaughter's card, and the picture stays put" {
  tab = visit_first_drop(375, 667, by_touch: true)
  before = places(tab)
  for _ in 0..8 { tab.scroll_by(css(".bench"), 0.0, 300.0) }
  expect places(tab) == before
  card = tab.bounding_box(css(".generation.granddaughter"))
  expect card.y >= tab.bounding_box(css(".bench")).y and 640.0 < card.y + card.height <= 667.0
}

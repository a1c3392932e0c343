// Only the panel scrolls.
import test_tabs { BoundingBox, BrowserTab, css, role }
import ./saves { encode }
import ./testing/samples { fullest_shelf }
import ./testing/visitor { papers, visit_first_drop, visit_paused }

with test_tabs

fn places(tab: BrowserTab) -> List<BoundingBox> {
  tab.bounding_boxes(css("main, .eyepiece canvas, .trail, .dock, .bench"))
}

test "on a phone, the Traits tab stops at the granddaughter's card, and the picture stays put" {
  tab = visit_first_drop(375, 667, by_touch: true)
  before = places(tab)
  for _ in 0..8 { tab.scroll_by(css(".bench"), 0.0, 300.0) }
  expect places(tab) == before
  card = tab.bounding_box(css(".generation.granddaughter"))
  expect card.y >= tab.bounding_box(css(".bench")).y and 640.0 < card.y + card.height <= 667.0
}

// The last two are smaller than any phone.
const windows: List<(Int, Int)> = [
  (320, 568), (375, 667), (390, 844), (640, 320), (844, 390), (700, 800), (1280, 560), (500, 320),
  (280, 280),
]

type Means = wheel | finger | keys

// Each of these goes at least most of the panel's height. The wheel and the finger are at its edge,
// clear of any list that scrolls by itself.
fn scroll_down(tab: BrowserTab, means: Means) {
  panel = tab.bounding_box(css(".bench"))
  match means {
    :wheel => {
      tab.point_at(css(".bench"), 6.0, 6.0)
      tab.scroll_by(css(".bench"), 400.0, 2000.0)
    }
    :finger => {
      tab.finger_down(css(".bench"), 6.0, panel.height - 2.0)
      tab.finger_move(css(".bench"), 6.0, -panel.y)
      tab.finger_up()
    }
    :keys => for key in ["pagedown", "end"] { tab.press(key) }
  }
}

fn paper_end(tab: BrowserTab) -> F64 {
  paper = tab.bounding_box(css(".paper"))
  paper.y + paper.height
}

test "the granddaughter's card can be reached by wheel, finger or keys" {
  set_time_limit(120s)
  means = each(Means.all)
  tab = visit_first_drop(320, 568, by_touch: means == :finger)
  tab.focus(role(:tabpanel))
  while paper_end(tab) > 568.0 { scroll_down(tab, means) }
  expect tab.bounding_box(css(".generation.granddaughter")).y >= tab.bounding_box(css(".bench")).y
}

test "in any window, every tab of the panel stops at its end, and nothing else moves" {
  set_time_limit(480s)
  var save = fullest_shelf()
  for _ in 0..100 { save.notebook.record(save.pond.followed()) }
  means = each(Means.all)
  tab = visit_paused(encode(save), by_touch: means == :finger)
  for (width, height) in windows {
    tab.resize(width, height)
    before = places(tab)
    expect before.all(box => box.y >= 0.0 and box.y + box.height <= F64(height) + 0.1)
    panel = tab.bounding_box(css(".bench"))
    for paper in papers {
      // The keys scroll smoothly, in real time, so a click could miss a tab that's still moving.
      tab.press_in(role(:tab, paper), "enter")
      expect tab.texts(css("[role=tab][aria-selected=true]")) == [paper]
      tab.focus(role(:tabpanel))
      while paper_end(tab) > panel.y + panel.height { scroll_down(tab, :wheel) }
      for _ in 0..3 { scroll_down(tab, means) }
      expect places(tab) == before
    }
  }
}

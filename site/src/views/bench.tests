import test_tabs { css, role }
import ../testing/visitor { papers, visit_first_drop }

with test_tabs

// The ring is the outer two pixels of a tab.
test "each tab's focus ring is clear of its letters, and all five are on one line" {
  set_time_limit(120s)
  tab = visit_first_drop(by_touch: each(false, true))
  for (width, height) in [(1280, 800), (401, 568), (320, 568), (640, 320)] {
    tab.resize(width, height)
    tab.press_in(role(:tab, "Traits"), "home")
    for paper in papers {
      expect tab.is_focused(role(:tab, paper))
      ring = tab.bounding_box(role(:tab, paper))
      word = tab.bounding_box(css("[role=tab] span", text: paper))
      expect min(word.x - ring.x, ring.x + ring.width - word.x - word.width) >= 5.0
      expect min(word.y - ring.y, ring.y + ring.height - word.y - word.height) >= 5.0
      tab.press("right")
    }

    boxes = tab.bounding_boxes(role(:tab))
    expect boxes.size == 5 and boxes.all(box => box.y == boxes[0].y)
    expect not tab.overflows_horizontally(css("html, .bench, [role=tablist]"))
  }
}

// Time on the page: pausing, hurrying, and what happens at an opening.
import test_tabs { css, wait }
import ../saves { Save, encode }
import ../testing/samples { about_to_open }
import ../testing/visitor { line, number, saved_in, visit, visit_paused }

with test_tabs

test "nothing grows while it's paused, even in a hurry" {
  tab = visit()
  tab.click("Pause")
  tab.click("Hurry")
  before = tab.texts(css(".generation"))
  wait(2s)
  expect tab.texts(css(".generation")) == before
  tab.click("Resume")
  wait(1s)
  expect tab.texts(css(".generation")) != before
}

test "a second in a hurry does the work of four" {
  set_time_limit(120s)
  tab = visit()
  tab.click("Hurry")
  wait(2s)
  hurried = number(tab, ".room strong")
  other = visit(browser: "unhurried")
  wait(8s)
  expect (number(other, ".room strong") - hurried).abs() <= 1
}

test "no time passes while the tab is hidden, or between visits" {
  tab = visit()
  wait(1s)
  tab.hide()
  wait(1m)
  tab.show()
  wait(1s)
  tab.close()
  wait(1m)
  later = visit()
  wait(1s)
  later.reload()
  expect 2.0 < saved_in(later).pond.seconds < 4.0
}

test "an opening is announced, with what the followed daughter was given" {
  set_time_limit(120s)
  tab = visit()
  tab.click("Hurry")
  while line(tab)[0] == "Mother Marina" { wait(500ms) }
  [cells] = tab.texts(css(".swimmer .fixed.of-daughter .amount")) else panic("she has no size")
  expect tab.has_text(
    css(".toast"),
    "Marina has opened. Oselle rolls out with {cells} and 5 daughters of her own.",
  )
}

test "a neighbor's opening is neither announced nor written in the diary" {
  tab = visit_paused(encode(Save { pond: about_to_open(false) }))
  tab.click("Resume")
  wait(3s)
  expect tab.count(css(".toast"), showing: "has opened") == 0
  wait(3s)
  expect saved_in(tab).pond.swimmers.size > 4 and saved_in(tab).notebook.diary.is_empty()
}

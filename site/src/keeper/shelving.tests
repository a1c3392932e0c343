// Keeping a family in a jar, as the keeper does it.
import test_tabs { css, role, wait }
import ../pond/pond { Pond }
import ../saves { Kept, encode }
import ../testing/samples { first_stock, only_marina }
import ../testing/visitor {
  choose, has_swimmers, last_notice, line, saved_in, saved_jars, visit, visit_having_kept,
  visit_paused, zoomed_on,
}

with test_tabs

test "at any zoom, the card's button and J each keep Marina at once, and Osilda is followed" {
  set_time_limit(120s)
  tab = visit_having_kept(0)
  stop = each("Drop", "Marina", "Oselle", "Fenis")
  tab.click(stop)
  if each(true, false) { tab.click("Keep in a jar") } else { tab.press("j") }
  expect last_notice(tab) == "Marina is in jar 1." and line(tab)[0] == "Mother Osilda"
  expect zoomed_on(tab) == [if stop == "Drop" { "Drop" } else { "Osilda" }]
  saved = saved_in(tab)
  expect saved.shelf[0]?.swimmer == Pond().watched() and saved.pond.swimmers.size == 3
  expect saved.notebook.diary.is_empty() and tab.is_visible("Resume")
}

test "J keeps her straight after she's chosen in the tree" {
  tab = visit_having_kept(0)
  choose(tab, ["Brenette", "Ondony"])
  expect tab.is_focused(css("[role=tree]"))
  tab.press("j")
  expect saved_jars(tab) == only_marina

  // Now no name in the tree begins with J.
  tab.press("j")
  expect saved_jars(tab) == ["Marina", "Osilda", "", "", "", ""]
}

test "a newborn is kept from a running drop, which runs on" {
  var pond = Pond()
  while pond.watched().generation < 2 { pond.advance(0.1) }
  tab = visit_paused(encode(Kept { pond }))
  tab.click("Resume")
  wait(500ms)
  tab.press("j")
  jarred = saved_in(tab).shelf[0] else panic("she wasn't kept")
  expect name_of(jarred.swimmer.globe.id) == "Oselle" and jarred.swimmer.age < 1.0
  wait(6s)
  expect saved_in(tab).shelf[0] == jarred and saved_in(tab).pond.seconds > pond.seconds + 1.0
}

test "the last swimmer is refused, and nothing changes" {
  tab = visit_having_kept(0)
  for _ in 0..3 { tab.press("j") }
  before = saved_in(tab)
  tab.press("j")
  expect last_notice(tab) == "Haluna is the drop’s last swimmer, so she stays."
  expect saved_jars(tab) == ["Marina", "Osilda", "Tamara", "", "", ""] and saved_in(tab) == before
}

test "a J that's held down keeps only one" {
  tab = visit_having_kept(0)
  tab.key_down("j")
  for _ in 0..3 { tab.key_repeat("j") }
  tab.key_up("j")
  expect saved_jars(tab) == only_marina
}

test "a fresh drop keeps the shelf, as its dialog says" {
  tab = visit_having_kept(3)
  tab.click("Family")
  tab.click("Draw a fresh drop")
  expect tab.has_text(css("dialog"), "Your shelf of jars, field notes and diary are kept.")
  tab.click("Let them go")
  expect saved_in(tab).shelf == first_stock(kept: 3).shelf and saved_in(tab).pond.swimmers.size == 4
}

test "the help lists J" {
  tab = visit()
  tab.click("How it works")
  expect tab.texts(css(".keys"))[0].contains("Keep in a jar J")
}

test "J in the tree keeps the mother who's followed, and not the one whose row the keys are on" {
  tab = visit_having_kept(0)
  choose(tab, ["Marina"])
  tab.press("end")
  row_id = tab.attribute(css("[role=tree]"), "aria-activedescendant") else panic("no row has them")
  expect tab.has_text(css("[id='{row_id}']"), "Haluna")
  tab.press("j")
  expect saved_jars(tab) == only_marina and zoomed_on(tab) == ["Osilda"]
  expect tab.count(css("[role=treeitem]"), showing: "Haluna") == 1
  for _ in 0..2 { tab.press("j") }
  expect tab.is_visible(role(:img, "A drop of pond water with 1 swimmer"))
}

test "putting her back draws the camera out to her from a granddaughter, but not in from the drop" {
  tab = visit_having_kept(0)
  tab.press("j")
  (before, after) = each(("Junanthe", "Marina"), ("Drop", "Drop"))
  for step in [before, "Jars", "Put back Marina, jar 1"] { tab.click(step) }
  expect tab.texts(css(".trail button")) == ["Drop", "Marina", "Oselle", "Fenis"]
  expect zoomed_on(tab) == [after]
}

test "a fresh drop has its own water and zoom, and leaves Pause and Hurry as they were" {
  tab = visit_having_kept(0)
  tab.type("Lamp brightness", "20")
  for step in ["Add nutrients", "Hurry", "Fenis", "Family", "Draw a fresh drop", "Let them go"] {
    tab.click(step)
  }

  expect has_swimmers(tab, 4)
  expect tab.value("Lamp brightness") == "90" and tab.is_disabled("Rinse")
  mother = saved_in(tab).pond.watched().globe
  expect mother.id != 0 and zoomed_on(tab) == [name_of(mother.id)]
  expect tab.is_visible("Resume") and tab.attribute("Hurry", "aria-pressed") == "true"
  tab.reload()
  expect tab.attribute("Hurry", "aria-pressed") == "false"
}

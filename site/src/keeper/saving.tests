// When the page saves, and what it does if the browser has no room.
import test_tabs { BrowserTab, css, wait }
import ../saves { Save, encode }
import ../testing/samples { about_to_open, only_marina }
import ../testing/visitor { number, saved_in, saved_jars, visit, visit_having_kept, visit_paused }

with test_tabs

fn cards(tab: BrowserTab) -> List<Text> { tab.texts(css(".generation")) }

test "the drop, the lamp and the field notes are as they were left at the next visit" {
  tab = visit()
  tab.type("Lamp brightness", "20")
  tab.click("Add nutrients")
  wait(3s)
  tab.click("Pause")
  before = cards(tab)
  tab.set_reduced_motion(true)
  tab.reload()
  expect cards(tab) == before and tab.value("Lamp brightness") == "20" and tab.is_enabled("Rinse")
  expect tab.has_text(css(".suggestion"), "Paused")
  tab.click("Field notes")
  expect tab.texts(css(".found h2")) == ["A meal for three · seen with Marina"]
}

test "the followed mother's opening is saved at once, with her entry in the diary" {
  tab = visit_paused(encode(Save { pond: about_to_open(true) }))
  tab.click("Resume")
  wait(3s)
  expect saved_in(tab).pond.followed().generation == 2
  expect saved_in(tab).notebook.diary.map(entry => entry.name) == ["Marina"]
}

test "the drop goes on when there's no room to save it" {
  tab = visit()
  tab.set_storage_full(true)
  wait(6s)
  filled = number(tab, ".room strong")
  wait(2s)
  expect number(tab, ".room strong") > filled
}

test "a paused drop whose save failed is saved as the keeper leaves, if there's room by then" {
  tab = visit()
  wait(1s)
  tab.set_storage_full(true)
  tab.click("Add nutrients")
  tab.click("Pause")
  wait(6s)
  tab.set_storage_full(false)
  tab.reload()
  expect tab.is_enabled("Rinse")
}

test "whatever was done while the browser was full is saved at the next occasion with room" {
  set_time_limit(120s)
  tab = visit_paused(encode(Save { pond: about_to_open(true) }))
  tab.set_storage_full(true)
  tab.click("Resume")
  tab.type("Lamp brightness", "40")
  wait(3s)
  if each(true, false) { tab.click("Pause") }
  tab.hide()
  tab.show()
  expect saved_in(tab).notebook.diary.is_empty()

  tab.set_storage_full(false)
  if each(true, false) { wait(5s) } else { tab.hide() }
  saved = saved_in(tab)
  expect saved.pond.followed().generation == 2 and saved.pond.water.brightness == 40
  expect saved.notebook.diary.size == 1 and saved.notebook.find_of(:opening) is not none
}

test "families that are kept while the browser is full are saved once there's room" {
  tab = visit_having_kept(1)
  tab.set_storage_full(true)
  for _ in 0..2 { tab.press("j") }
  expect saved_jars(tab) == only_marina
  tab.set_storage_full(false)
  wait(5s)
  expect saved_jars(tab) == ["Marina", "Osilda", "Tamara", "", "", ""]
  expect saved_in(tab).pond.swimmers.size == 1
}

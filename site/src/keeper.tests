import test_tabs { BrowserTab, css, role, wait }
import ./notebook/notebook { Find, Notebook }
import ./pond/pond { Pond }
import ./saves { Kept, encode }
import ./testing/samples { about_to_open, sample }
import ./testing/visitor { line, number, saved_in, visit, visit_paused }

with test_tabs

fn cards(tab: BrowserTab) -> List<Text> { tab.texts(css(".generation")) }

test "the drop, the lamp and the field notes are as they were left at the next visit" {
  tab = visit()
  tab.type("Lamp brightness", "20")
  tab.click("Add nutrients")
  wait(3s)
  tab.click("Pause")
  before = cards(tab)
  tab.set_reduced_motion(true)
  tab.reload()
  expect cards(tab) == before and tab.value("Lamp brightness") == "20" and tab.is_enabled("Rinse")
  expect tab.has_text(css(".suggestion"), "Paused")
  tab.click("Field notes")
  expect tab.texts(css(".found h2")) == ["A meal for three · seen with Marina"]
}

test "a later visit shows what an earlier one made" {
  var earlier = Pond()
  earlier.water.brightness = 0
  while earlier.watched().generation < 3 {
    earlier.water.add_pinch(earlier.watched().position)
    earlier.advance(5.0)
  }

  tab = visit_paused(encode(Kept { pond: earlier }))
  expect line(tab)[0] == "Mother Fenis"
  expect tab.texts(css(".daughter .fixed")) == ["Buds , fixed 8 buds dim, rich"]
  expect tab.texts(css(".swimmer .fixed.of-daughter")) == ["Size , fixed 1,000 cells dim, rich"]
}

test "saved text that's damaged, or that breaks the rules, gives a fresh drop" {
  var tended = Pond()
  _ = tended.watch(31)
  text = encode(Kept { pond: tended })
  tab = visit_paused(
    each(
      text.first_bytes(500),
      text.replace(`"stage":"granddaughter"`, `"stage":"swimmer"`),
      text.replace(`"id":7,`, `"id":6,`),
      text.replace(`"next_id":`, `"next_id":0,"was":`),
      `{"pond":{"swimmers":[],"next_id":0}}`,
    )
  )
  expect line(tab)[0] == "Mother Marina"
}

test "a damaged drop doesn't take the field notes and the diary with it, and the keeper is told" {
  var written = Notebook { finds: [Find { goal: :racer, globe_id: 0 }] }
  written.record(Pond().watched())
  tab = visit_paused(encode(Kept { pond: Pond(), notebook: written }).replace(`"id":7,`, `"id":6,`))
  tab.click("Field notes")
  expect tab.texts(css(".found h2")) == ["A racer · seen with Marina"]
  expect tab.has_text(css(".toast"), "couldn’t be read")
  tab.click("Resume")
  wait(1s)
  expect saved_in(tab).notebook == written
  expect tab.stored(:local, "drop.unread")?.contains(`"racer"`) == true
}

test "a damaged notebook doesn't take the globes with it" {
  tab = visit_paused(encode(sample()).replace(`"racer"`, `"moss"`))
  expect tab.has_text(css(".toast"), "couldn’t be read")
  tab.type("Lamp brightness", "5")
  tab.hide()
  expect saved_in(tab).pond.swimmers == sample().pond.swimmers
}

test "a saved number that the page could never have reached doesn't stop it" {
  (sound, wrong) = each(
    (`"since_moment":0,"moments":0`, `"since_moment":0,"moments":72057594037927934`),
    (`"age":7.5,"birth_radius":0`, `"age":0,"birth_radius":-50`),
  )
  text = encode(Kept { pond: Pond() })
  expect text.contains(sound)
  tab = visit_paused(text.replace(sound, wrong))
  tab.click("Resume")
  wait(1s)
  filled = number(tab, ".room strong")
  wait(1s)
  expect number(tab, ".room strong") > filled
}

test "nothing is said of damage when the save is sound, or when there's none yet" {
  tab = if each(true, false) { visit_paused(encode(sample())) } else { visit() }
  expect tab.count(css(".toast"), showing: "couldn’t be read") == 0
}

test "the followed mother's opening is saved at once, with her entry in the diary" {
  tab = visit_paused(encode(Kept { pond: about_to_open(true) }))
  tab.click("Resume")
  wait(3s)
  expect saved_in(tab).pond.watched().generation == 2
  expect saved_in(tab).notebook.diary.map(entry => entry.name) == ["Marina"]
}

test "a neighbor's opening is neither announced nor written in the diary" {
  tab = visit_paused(encode(Kept { pond: about_to_open(false) }))
  tab.click("Resume")
  wait(3s)
  expect tab.count(css(".toast"), showing: "has opened") == 0
  wait(3s)
  expect saved_in(tab).pond.swimmers.size > 4 and saved_in(tab).notebook.diary.is_empty()
}

test "no time passes while the tab is hidden, or between visits" {
  tab = visit()
  wait(1s)
  tab.hide()
  wait(1m)
  tab.show()
  wait(1s)
  tab.close()
  wait(1m)
  later = visit()
  wait(1s)
  later.reload()
  expect 2.0 < saved_in(later).pond.seconds < 4.0
}

test "the tab that was opened or resumed last tends the drop, and the other stands by" {
  set_time_limit(120s)
  first = visit()
  first.click("Add nutrients")
  wait(1s)
  second = visit()
  wait(1s)
  expect first.is_visible("Resume") and first.has_text(css(".toast"), "Another tab")
  expect second.is_enabled("Rinse") and second.is_visible("Pause")
  second.click("Rinse")
  wait(5s)
  expect first.is_disabled("Rinse") and second.is_visible("Pause")
  first.click("Resume")
  wait(6s)
  expect first.is_visible("Pause") and second.is_visible("Resume")
}

test "the drop goes on when there's no room to save it" {
  tab = visit()
  tab.set_storage_full(true)
  wait(6s)
  filled = number(tab, ".room strong")
  wait(2s)
  expect number(tab, ".room strong") > filled
}

test "a paused drop whose save failed is saved as the keeper leaves, if there's room by then" {
  tab = visit()
  wait(1s)
  tab.set_storage_full(true)
  tab.click("Add nutrients")
  tab.click("Pause")
  wait(6s)
  tab.set_storage_full(false)
  tab.reload()
  expect tab.is_enabled("Rinse")
}

test "whatever was done while the browser was full is saved at the next occasion with room" {
  set_time_limit(120s)
  tab = visit_paused(encode(Kept { pond: about_to_open(true) }))
  tab.set_storage_full(true)
  tab.click("Resume")
  tab.type("Lamp brightness", "40")
  wait(3s)
  if each(true, false) { tab.click("Pause") }
  tab.hide()
  tab.show()
  expect saved_in(tab).notebook.diary.is_empty()

  tab.set_storage_full(false)
  if each(true, false) { wait(5s) } else { tab.hide() }
  saved = saved_in(tab)
  expect saved.pond.watched().generation == 2 and saved.pond.water.brightness == 40
  expect saved.notebook.diary.size == 1 and saved.notebook.find_of(:opening) is not none
}

test "a fresh drop is drawn only when that's confirmed, and the field notes outlast it" {
  tab = visit()
  tab.click("Fenis")
  wait(500ms)
  tab.click("Family")
  tab.click("Draw a fresh drop")
  tab.click("Cancel")
  expect tab.count(role(:button, "Marina")) == 1
  tab.click("Draw a fresh drop")
  tab.click("Let them go")
  tab.reload()
  expect line(tab)[0] != "Mother Marina"
  tab.click("Field notes")
  expect tab.texts(css(".found h2")) == ["Three deep · seen with Marina"]
}

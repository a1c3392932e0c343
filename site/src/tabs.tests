// The page in one tab, while the test plays the part of another.
import test_tabs { BrowserTab, css, wait }
import ./pond/pond { Pond }
import ./saves { Kept, decode, encode }
import ./visitor { line, saved_in, visit }

with test_tabs

// The other tab takes the saved drop, runs it for a while and saves it.
fn tend_elsewhere(tab: BrowserTab, seconds: F64 = 1.0, is_heard: Bool = true) -> Kept {
  var theirs = saved_in(tab)
  for gone in theirs.pond.advance(seconds) {
    if gone.was_watched { theirs.notebook.record(gone.swimmer.globe) }
  }

  tab.store(:local, "drop", encode(theirs), is_heard: is_heard)
  theirs
}

fn visit_and_settle() -> BrowserTab {
  tab = visit()
  wait(1s)
  tab
}

test "a tab that has just been resumed isn't paused by the other's last save" {
  tab = visit_and_settle()
  _ = tend_elsewhere(tab)
  tab.click("Resume")
  _ = tend_elsewhere(tab)
  wait(1s)
  expect tab.is_visible("Pause")
}

test "nutrients that are added in a tab that stands by aren't undone by the other" {
  tab = visit_and_settle()
  _ = tend_elsewhere(tab)
  wait(1s)
  tab.click("Add nutrients")
  wait(1s)
  _ = tend_elsewhere(tab)
  expect tab.is_enabled("Rinse")
}

test "a field note isn't lost when the other tab takes over a moment later" {
  tab = visit_and_settle()
  tab.click("Fenis")
  wait(500ms)
  tab.click("Marina")
  _ = tend_elsewhere(tab)
  tab.click("Field notes")
  expect tab.texts(css(".found h2")) == ["Three deep · seen with Marina"]
}

test "a tab that was frozen doesn't write its old drop over the generations that it missed" {
  tab = visit_and_settle()
  tab.hide()
  theirs = tend_elsewhere(tab, seconds: 40.0, is_heard: false)
  tab.show()
  wait(6s)
  expect saved_in(tab).notebook.diary == theirs.notebook.diary
  expect line(tab)[0] == "Mother Oselle"
}

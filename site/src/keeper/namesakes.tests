// Marina is kept, the saved drop is damaged, and she's put back beside the Marina of the new one.
import test_tabs { BrowserTab, css, wait }
import ../saves { encode }
import ../testing/samples { first_stock, save_of }
import ../testing/sight { in_whole_drop, middle }
import ../testing/visitor { last_notice, pond_in, saved_in, tap_at, trail, visit_paused, zoomed_on }
import ../words/names { name_of }

with test_tabs

fn visit_both_marinas() -> BrowserTab {
  tab = visit_paused(encode(save_of(first_stock(kept: 1))).replace(`"next_id":122`, `"next_id":-1`))
  expect last_notice(tab) == "Part of what was saved couldn’t be read, so it starts afresh."
  expect trail(tab) == ["Marina", "Oselle", "Fenis"]
  tab.click("Jars")
  expect tab.texts(css(".figures")) == ["5 buds 2,800 cells strength 27 57% full"]
  tab.click("Put back Marina, jar 1")
  tab
}

// Whether the mother who's followed is the one from the jar.
fn follows_the_first(tab: BrowserTab) -> Bool { pond_in(tab).followed().globe.id == 0 }

// Rows are in the order of their ids, so hers comes first.
fn choose_marina(tab: BrowserTab, is_from_jar: Bool) {
  tab.click("Family")
  tab.press_in(css("[role=tree]"), "home")
  if not is_from_jar {
    for _ in 0..if follows_the_first(tab) { 6 } else { 1 } { tab.press("down") }
  }

  tab.press("enter")
}

test "both Marinas outlast a reload, and each, or her Oselle, can be chosen in the tree" {
  tab = visit_both_marinas()
  tab.reload()
  expect saved_in(tab).pond.swimmers.map(it => name_of(it.globe.id))
    == ["Marina", "Marina", "Tamara", "Osilda", "Haluna"]
  for is_from_jar in [false, true] {
    choose_marina(tab, is_from_jar)
    expect trail(tab)[0] == "Marina" and follows_the_first(tab) == is_from_jar
    tab.click(css("[role=treeitem]", showing: "Oselle"))
    expect zoomed_on(tab) == ["Oselle"]
    expect follows_the_first(tab) == is_from_jar
  }
}

test "each Marina, and then her Oselle, can be chosen by a tap" {
  set_time_limit(120s)
  tab = visit_both_marinas()
  marinas = saved_in(tab).pond.swimmers[..2]
  for i in [1, 0] {
    tab.click("Drop")
    wait(3s)
    at = in_whole_drop(marinas[i]).center
    tab.click("Traits")
    tap_at(tab, at.x, at.y)
    wait(3s)

    // Oselle lies straight to the right of her mother's middle.
    tap_at(tab, middle.x + 150.0, middle.y)
    expect zoomed_on(tab) == ["Oselle"]
    expect follows_the_first(tab) == (i == 0)
  }
}

test "following the one from the jar to her opening earns An heirloom, and the other doesn't" {
  set_time_limit(120s)
  tab = visit_both_marinas()
  is_from_jar = each(true, false)
  choose_marina(tab, is_from_jar)
  tab.click("Field notes")
  for key in ["n", "h", "p"] { tab.press(key) }
  wait(1s)
  expect not tab.has_text(css(".found"), "An heirloom")
  while trail(tab)[0] == "Marina" { wait(500ms) }

  // Meanwhile the other opens too, unseen, and then the daughter who's followed.
  while trail(tab)[0] == "Oselle" { wait(500ms) }
  expect tab.texts(css(".found h2")).has("An heirloom · seen with Marina") == is_from_jar
  expect (saved_in(tab).notebook.find_of(:heirloom) is not none) == is_from_jar
}

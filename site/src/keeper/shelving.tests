// Keeping, putting back, pouring away and a fresh drop, as the keeper does them.
import test_tabs { BrowserTab, css, role, wait }
import ../pond/pond { Departure, Pond }
import ../saves { Save, decode, encode }
import ../testing/samples { first_stock, only_marina, save_of, two_jars }
import ../testing/visitor {
  choose, figures_of, has_swimmers, keep_marina_by_ondony, last_notice, line, names_shown, pond_in,
  saved_in, saved_jars, trail, visit, visit_having_kept, visit_paused, zoomed_on,
}

with test_tabs

// Keeping.

test "at any zoom, the card's button and J each keep Marina at once, and Osilda is followed" {
  set_time_limit(120s)
  tab = visit_having_kept(0)
  stop = each("Drop", "Marina", "Oselle", "Fenis")
  tab.click(stop)
  if each(true, false) { tab.click("Keep in a jar") } else { tab.press("j") }
  expect last_notice(tab) == "Marina is in jar 1." and line(tab)[0] == "Mother Osilda"
  expect zoomed_on(tab) == [if stop == "Drop" { "Drop" } else { "Osilda" }]
  saved = saved_in(tab)
  expect saved.shelf[0]?.swimmer == Pond().followed() and saved.pond.swimmers.size == 3
  expect saved.notebook.diary.is_empty() and tab.is_visible("Resume")
}

test "J keeps her straight after she's chosen in the tree" {
  tab = visit_having_kept(0)
  choose(tab, ["Brenette", "Ondony"])
  expect tab.is_focused(css("[role=tree]"))
  tab.press("j")
  expect saved_jars(tab) == only_marina

  // Now no name in the tree begins with J.
  tab.press("j")
  expect saved_jars(tab) == ["Marina", "Osilda", "", "", "", ""]
}

test "a newborn is kept from a running drop, which runs on" {
  var pond = Pond()
  while pond.followed().generation < 2 { pond.advance(0.1) }
  tab = visit_paused(encode(Save { pond }))
  tab.click("Resume")
  wait(500ms)
  tab.press("j")
  jarred = saved_in(tab).shelf[0] else panic("she wasn't kept")
  expect name_of(jarred.swimmer.globe.id) == "Oselle" and jarred.swimmer.age < 1.0
  wait(6s)
  expect saved_in(tab).shelf[0] == jarred and saved_in(tab).pond.seconds > pond.seconds + 1.0
}

test "the last swimmer is refused, and nothing changes" {
  tab = visit_having_kept(0)
  for _ in 0..3 { tab.press("j") }
  before = saved_in(tab)
  tab.press("j")
  expect last_notice(tab) == "Haluna is the drop’s last swimmer, so she stays."
  expect saved_jars(tab) == ["Marina", "Osilda", "Tamara", "", "", ""] and saved_in(tab) == before
}

test "a J that's held down keeps only one" {
  tab = visit_having_kept(0)
  tab.key_down("j")
  for _ in 0..3 { tab.key_repeat("j") }
  tab.key_up("j")
  expect saved_jars(tab) == only_marina
}

test "J in the tree keeps the mother who's followed, and not the one whose row the keys are on" {
  tab = visit_having_kept(0)
  choose(tab, ["Marina"])
  tab.press("end")
  row_id = tab.attribute(css("[role=tree]"), "aria-activedescendant") else panic("no row has them")
  expect tab.has_text(css("[id='{row_id}']"), "Haluna")
  tab.press("j")
  expect saved_jars(tab) == only_marina and zoomed_on(tab) == ["Osilda"]
  expect tab.count(css("[role=treeitem]"), showing: "Haluna") == 1
  for _ in 0..2 { tab.press("j") }
  expect tab.is_visible(role(:img, "A drop of pond water with 1 swimmer"))
}

// Putting back.

test "after a hurried minute and a reload, Marina comes back as she was, and goes on to open" {
  set_time_limit(240s)
  tab = keep_marina_by_ondony()
  before = figures_of(tab, 1)
  for key in ["p", "n", "h"] { tab.press(key) }
  wait(1m)
  tab.press("p")
  tab.reload()
  tab.click("Jars")
  expect figures_of(tab, 1) == before
  diary = saved_in(tab).notebook.diary

  tab.click("Put back Marina, jar 1")
  expect names_shown(tab)[0] == "Empty" and last_notice(tab) == "Marina is back in the drop."
  expect tab.is_visible("Resume") and trail(tab) == ["Marina", "Brenette", "Ondony"]
  expect saved_in(tab).pond.followed().globe == Pond().followed().globe

  for key in ["p", "h"] { tab.press(key) }
  while trail(tab)[0] == "Marina" { wait(250ms) }
  saved = saved_in(tab)
  born = saved.pond.swimmers.filter(it => it.mother_id == 0).map(it => it.globe.id).sorted()
  expect born.map(id => name_of(id)) == ["Oselle", "Tamora", "Velia", "Brenette", "Jununa"]
  expect saved.notebook.diary[diary.size..].map(entry => entry.name) == ["Marina"]
  expect trail(tab)[..2] == ["Brenette", "Ondony"] and saved.notebook.find_of(:heirloom) is none
}

test "putting her back draws the camera out to her from a granddaughter, but not in from the drop" {
  tab = visit_having_kept(0)
  tab.press("j")
  (before, after) = each(("Junanthe", "Marina"), ("Drop", "Drop"))
  for step in [before, "Jars", "Put back Marina, jar 1"] { tab.click(step) }
  expect tab.texts(css(".trail button")) == ["Drop", "Marina", "Oselle", "Fenis"]
  expect zoomed_on(tab) == [after]
}

// Marina is in a jar. In a later drop there are twelve, and none will open within two seconds.
fn twelve_and_marina() -> Stock {
  var stock = first_stock(kept: 1)
  stock.draw_fresh_drop(0)
  loop {
    stock.advance(0.5)
    var ahead = copy stock
    if stock.pond.swimmers.size == 12 and ahead.advance(2.0).is_empty() { return stock }
  }
}

test "a thirteenth is let in, and within two seconds one who's no sister of hers has left" {
  tab = visit_paused(encode(save_of(twelve_and_marina())))
  tab.click("Jars")
  tab.click("Put back Marina, jar 1")
  crowd = saved_in(tab).pond.swimmers
  expect crowd.size == 13 and crowd[1..].any(it => it.mother_id is none)
  tab.press("p")
  wait(2s)
  tab.hide()
  stayed = saved_in(tab).pond.swimmers.map(it => it.globe.id)
  left = crowd.filter(it => not stayed.has(it.globe.id))
  expect stayed.size == 12 and left.size == 1 and left[0].mother_id is not none
}

// Marina was kept from the first drop, which has since run for 80 seconds.
fn visit_crowd() -> BrowserTab {
  var stock = first_stock(kept: 1)
  for _ in 0..320 { stock.advance(0.25) }
  tab = visit_paused(encode(save_of(stock)))
  expect trail(tab)[0] == "Tamessa" and has_swimmers(tab, 12)
  tab
}

fn names_in(tab: BrowserTab) -> List<Text> { pond_in(tab).swimmers.map(it => name_of(it.globe.id)) }

// The page runs for two seconds. The rest of her life is played from its save, which is quicker.
fn resume_and_expect_marina_to_open(tab: BrowserTab) {
  tab.click("Resume")
  wait(2s)
  var pond = pond_in(tab)
  expect pond.swimmers.any(it => it.globe.id == 0)
  var last = List<Departure>()
  while pond.swimmers.any(it => it.globe.id == 0) { last = pond.advance(0.1) }
  expect last.any(gone => gone.swimmer.globe.id == 0 and gone.fate == :opened)
  expect (pond.swimmers + last.map(gone => gone.swimmer)).count(it => it.mother_id == 0) == 5
}

test "Marina and Tamessa are both put back in a crowd, and Marina stays until she opens" {
  set_time_limit(120s)
  tab = visit_crowd()
  tab.press("j")
  for step in ["Jars", "Put back Marina, jar 1", "Put back Tamessa, jar 2"] { tab.click(step) }
  expect has_swimmers(tab, 13)
  resume_and_expect_marina_to_open(tab)
  expect has_swimmers(tab, 12) and names_in(tab).has("Tamessa")
  tab.click("Hurry")
  wait(8s)
  expect not names_in(tab).has("Marina")
  expect saved_in(tab).notebook.diary.all(entry => entry.name != "Marina")
}

test "she stays while another is followed, after a reload, and far from the lamp" {
  set_time_limit(120s)
  tab = visit_crowd()
  for step in ["Jars", "Put back Marina, jar 1"] { tab.click(step) }
  choose(tab, ["Tamessa"])
  tab.reload()
  tab.set_frame_rate(4)
  if each(false, true) {
    at = saved_in(tab).pond.swimmers.first_where(it => it.globe.id == 0)?.position
      else panic("gone")
    for _ in 0..23 {
      tab.press(if at.x > 0.0 { "left" } else { "right" })
    }
  }

  expect trail(tab)[0] == "Tamessa"
  resume_and_expect_marina_to_open(tab)
}

test "a family from an older save's jar stays in a crowd too" {
  set_time_limit(120s)
  tab = visit_paused(two_jars)
  tab.click("Jars")
  var later = decode(two_jars) else panic("the page has just read it")
  while later.pond.swimmers.size < 12 { later.pond.advance(1.0) }
  tab.store(:local, "drop", encode(later))
  followed = trail(tab)[0]
  tab.click("Put back Marina, jar 1")
  choose(tab, [followed])
  tab.reload()
  tab.set_frame_rate(4)
  resume_and_expect_marina_to_open(tab)
}

// Pouring away, and a fresh drop.

test "a full shelf refuses J, and a jar is poured away only after a yes" {
  tab = visit_having_kept(3)
  tab.click("Family")
  tab.click("Draw a fresh drop")
  tab.click("Let them go")
  for _ in 0..4 { tab.press("j") }
  expect last_notice(tab) == "Every jar is taken, so {trail(tab)[0]} stays in the drop."

  tab.click("Jars")
  full = saved_in(tab)
  tab.click("Pour away Osilda, jar 2")
  expect tab.has_text(css("dialog"), "Pour Osilda away?")
  tab.click("Cancel")
  expect saved_in(tab) == full and names_shown(tab)[1] == "Osilda"

  tab.click("Pour away Osilda, jar 2")
  tab.click("Pour her away")
  expect names_shown(tab)[..3] == ["Marina", "Empty", "Tamara"] and saved_jars(tab)[1] == ""
  expect saved_in(tab).pond == full.pond and full.pond.swimmers.size == 1
  tab.press("j")
  expect last_notice(tab) == "{trail(tab)[0]} is the drop’s last swimmer, so she stays."
}

test "a fresh drop is drawn only when that's confirmed, and the field notes outlast it" {
  tab = visit()
  tab.click("Fenis")
  wait(500ms)
  tab.click("Family")
  tab.click("Draw a fresh drop")
  tab.click("Cancel")
  expect tab.count(role(:button, "Marina")) == 1
  tab.click("Draw a fresh drop")
  tab.click("Let them go")
  tab.reload()
  expect line(tab)[0] != "Mother Marina"
  tab.click("Field notes")
  expect tab.texts(css(".found h2")) == ["Three deep · seen with Marina"]
}

test "a fresh drop keeps the shelf, as its dialog says" {
  tab = visit_having_kept(3)
  tab.click("Family")
  tab.click("Draw a fresh drop")
  expect tab.has_text(css("dialog"), "Your shelf of jars, field notes and diary are kept.")
  tab.click("Let them go")
  expect saved_in(tab).shelf == first_stock(kept: 3).shelf and saved_in(tab).pond.swimmers.size == 4
}

test "a fresh drop has its own water and zoom, and leaves Pause and Hurry as they were" {
  tab = visit_having_kept(0)
  tab.type("Lamp brightness", "20")
  for step in ["Add nutrients", "Hurry", "Fenis", "Family", "Draw a fresh drop", "Let them go"] {
    tab.click(step)
  }

  expect has_swimmers(tab, 4)
  expect tab.value("Lamp brightness") == "90" and tab.is_disabled("Rinse")
  mother = saved_in(tab).pond.followed().globe
  expect mother.id != 0 and zoomed_on(tab) == [name_of(mother.id)]
  expect tab.is_visible("Resume") and tab.attribute("Hurry", "aria-pressed") == "true"
  tab.reload()
  expect tab.attribute("Hurry", "aria-pressed") == "false"
}

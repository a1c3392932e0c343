// Two tabs share one shelf.
import test_tabs { BrowserTab, css, wait }
import ./life/mark { Mark }
import ./pond/geometry { Vector }
import ./pond/pond { Pond }
import ./saves { Kept, encode }
import ./shelf/stock { Stock }
import ./testing/samples { first_stock, full_notebook, jar_at, kept_of, no_jars, only_marina }
import ./testing/visitor {
  choose, figures_of, last_notice, mark_clicks, mark_shown, names_shown, number, saved_in,
  saved_jars, set_mark, trail, visit, visit_filled_to, visit_having_kept, visit_paused,
}
import ./words/names { name_of }
import ./words/readings { crowding }

with test_tabs

const too_late = "Another tab got there first, so nothing was done."

test "a yes for Marina doesn't pour away Haluna, whom the other tab has put in her jar" {
  (first, second) = (visit_having_kept(1), visit_paused())
  for tab in [first, second] { tab.click("Jars") }
  first.click("Pour away Marina, jar 1")
  second.click("Put back Marina, jar 1")
  choose(second, ["Haluna"])
  second.press("j")
  wait(1s)
  if first.is_visible("Pour her away") { first.click("Pour her away") }
  wait(1s)
  for tab in [first, second] {
    tab.click("Jars")
    expect names_shown(tab) == ["Haluna", "Empty", "Empty", "Empty", "Empty", "Empty"]
    tab.click("Family")
    expect tab.count(css("[role=treeitem]"), showing: "Marina") == 1
  }
}

test "two tabs that take turns at the shelf lose nobody" {
  (first, second) = (visit_having_kept(0), visit_paused())
  for tab in [first, second, first] {
    tab.press("j")
    wait(300ms)
  }

  second.click("Jars")
  second.click("Put back Osilda, jar 2")
  wait(300ms)
  expect saved_jars(first) == ["Marina", "", "Tamara", "", "", ""] and trail(first)[0] == "Osilda"
  expect saved_in(first).pond.swimmers.map(it => name_of(it.globe.id)) == ["Osilda", "Haluna"]
}

// The other tab's save, which this one may have been too slow or too frozen to hear.
fn save_elsewhere(tab: BrowserTab, theirs: Stock, is_heard: Bool = false) {
  tab.store(:local, "drop", encode(kept_of(theirs)), is_heard: is_heard)
}

fn expect_nothing_done(tab: BrowserTab, theirs: Stock) {
  wait(6s)
  expect saved_in(tab).pond == theirs.pond and saved_in(tab).shelf == theirs.shelf
}

// Marina has been poured away, put back, or put back and then kept again in the same jar.
fn marina_moved() -> Stock {
  var theirs = first_stock(kept: 1)
  way = each("poured", "put back", "kept again")
  marina = jar_at(theirs, 0)
  expect if way == "poured" { theirs.pour_away(marina) } else { theirs.put_back(marina) }
  if way == "kept again" { expect theirs.keep(1) == 0 }
  theirs
}

test "Put back does nothing if the other tab has moved her" {
  set_time_limit(120s)
  tab = visit_having_kept(1)
  tab.click("Jars")
  theirs = marina_moved()
  save_elsewhere(tab, theirs)
  tab.click("Put back Marina, jar 1")
  expect last_notice(tab) == too_late
  expect_nothing_done(tab, theirs)
}

test "nor does a yes to pouring her away" {
  set_time_limit(120s)
  tab = visit_having_kept(1)
  tab.click("Jars")
  tab.click("Pour away Marina, jar 1")
  theirs = marina_moved()
  save_elsewhere(tab, theirs)
  tab.click("Pour her away")
  expect last_notice(tab) == too_late
  expect_nothing_done(tab, theirs)
}

test "nor does a yes to a fresh drop, which was to have left her safe in her jar" {
  set_time_limit(120s)
  tab = visit_having_kept(1)
  tab.click("Family")
  tab.click("Draw a fresh drop")
  var theirs = first_stock(kept: 1)
  expect theirs.put_back(jar_at(theirs, 0))
  save_elsewhere(tab, theirs, is_heard: each(true, false))
  tab.click("Let them go")
  expect last_notice(tab) == too_late
  expect_nothing_done(tab, theirs)
}

test "a J for Marina, whom the other tab has kept, neither copies her nor keeps Osilda" {
  tab = visit_having_kept(0)
  save_elsewhere(tab, first_stock(kept: 1))
  tab.press("j")
  expect last_notice(tab) == too_late
  expect_nothing_done(tab, first_stock(kept: 1))
}

test "a press for a family that the other tab hasn't moved adds to what that tab did" {
  tab = visit_having_kept(1)
  tab.click("Jars")
  save_elsewhere(tab, first_stock(kept: 3))
  tab.click("Put back Marina, jar 1")
  expect saved_jars(tab) == ["", "Osilda", "Tamara", "", "", ""]
  expect saved_in(tab).pond.swimmers.map(it => name_of(it.globe.id)) == ["Marina", "Haluna"]
}

test "a mark is gone after a reload, and when another tab takes over" {
  set_time_limit(120s)
  first = visit_having_kept(0)
  set_mark(first, "75% full")
  first.reload()
  expect mark_shown(first) == "Never"
  set_mark(first, "75% full")
  second = visit_paused()
  second.click("Resume")
  wait(15s)
  expect number(second, ".room strong") > 75
  expect mark_shown(first) == "Never" and mark_shown(second) == "Never"
  expect saved_jars(first) == no_jars
}

test "a mark keeps nobody if the other tab turns out to have taken over just before it's reached" {
  set_time_limit(120s)
  tab = visit_filled_to(74)
  set_mark(tab, "75% full")
  tab.click("Resume")
  wait(250ms)
  expect mark_shown(tab) == "75% full"

  // There Marina is short of the mark, past it, or in a jar.
  var theirs = first_stock(kept: each(0, 1))
  theirs.advance(each(0.0, 15.0))
  save_elsewhere(tab, theirs)
  wait(1500ms)
  expect mark_shown(tab) == "Never" and tab.is_visible("Resume")
  expect_nothing_done(tab, theirs)
}

test "a mark for Marina, whom the other tab has kept, isn't set for Osilda" {
  tab = visit_having_kept(0)
  save_elsewhere(tab, first_stock(kept: 1))
  set_mark(tab, "75% full")
  expect last_notice(tab) == too_late and mark_shown(tab) == "Never"
}

test "a mark that's set in a tab that was behind is for Marina as the other tab left her" {
  tab = visit_filled_to(80)
  save_elsewhere(tab, first_stock())
  set_mark(tab, "75% full")
  wait(6s)
  expect mark_shown(tab) == "75% full" and saved_jars(tab) == no_jars
}

test "a yes to a fresh drop doesn't lose one whom the mark kept, and the other tab put back" {
  tab = visit_filled_to(88)
  set_mark(tab, "90% full")
  for step in ["Resume", "Family", "Draw a fresh drop"] { tab.click(step) }
  wait(2s)
  var theirs = Stock.of(saved_in(tab).pond, shelf: saved_in(tab).shelf) else panic("it was saved")
  expect theirs.put_back(jar_at(theirs, 0))
  save_elsewhere(tab, theirs)
  tab.click("Let them go")
  expect last_notice(tab) == too_late
  expect_nothing_done(tab, theirs)
}

const paused_here = "Another tab is tending this drop, so it’s paused here."

// The second window runs, and the first has paused for it.
fn two_windows_on(pond: Pond) -> (BrowserTab, BrowserTab) {
  first = visit_paused(encode(Kept { pond }))
  first.click("Resume")
  wait(1s)
  first.set_reduced_motion(false)
  second = visit()
  wait(1s)
  expect first.is_visible("Resume") and last_notice(first) == paused_here
  (first, second)
}

test "a field note that follows a keeping in the second window doesn't stop that window" {
  set_time_limit(120s)
  var pond = Pond()
  _ = pond.watch(101)
  pond.advance(42.0)
  (first, second) = two_windows_on(pond)
  if each(true, false) { second.press("j") } else { set_mark(second, "75% full") }
  wait(1s)
  expect saved_jars(second)[0] == "Haluna" and trail(second)[0] == "Junola"
  expect second.count(css(".toast"), showing: "Another tab") == 0
  wait(9s)
  expect second.is_visible("Pause") and first.is_visible("Resume")
  expect saved_in(second).notebook.finds.count(find => find.goal == :opening) == 1
}

test "a mark that's set in the paused window takes the drop over, and stays until the other does" {
  set_time_limit(120s)
  (first, second) = two_windows_on(Pond())
  set_mark(first, "90% full")
  wait(500ms)
  expect second.is_visible("Resume") and last_notice(second) == paused_here
  wait(10s)
  expect first.is_visible("Resume") and mark_shown(first) == "90% full"

  is_resumed_there = each(true, false)
  resumed = if is_resumed_there { first } else { second }
  for tool in ["Hurry", "Resume"] { resumed.click(tool) }
  if is_resumed_there {
    wait(6s)
    first.click("Jars")
    expect saved_jars(first) == only_marina and figures_of(first, 1)[3] == "90% full"
  } else {
    wait(500ms)
    expect mark_shown(first) == "Never" and mark_shown(second) == "Never"
    wait(7s)
    expect saved_in(second).notebook.diary.map(entry => entry.name) == ["Marina"]
  }
}

// Osilda is past 75%, and so is kept at once by that mark.
fn with_a_jar_and_a_pinch() -> Stock {
  var stock = first_stock(kept: 1)
  while crowding(stock.pond.watched().globe) < 80 { stock.advance(0.5) }
  stock.change_water(water => water.add_pinch(Vector {}))
  stock
}

// Another tab stops just when what's stored changes.
test "in a tab that stands by, every change takes the drop over at once, and no mere look does" {
  set_time_limit(240s)
  changes: List<List<Text>> = [
    ["Resume"],
    ["Add nutrients"],
    ["Rinse"],
    ["Keep in a jar"],
    ["Jars", "Put back Marina, jar 1"],
    ["Jars", "Pour away Marina, jar 1", "Pour her away"],
    ["Family", "Draw a fresh drop", "Let them go"],
  ]
  looks: List<List<Text>> = [["Drop"], ["Hurry"], ["Diary"], mark_clicks("Never")]
  theirs = with_a_jar_and_a_pinch()
  notebook = full_notebook()
  text = encode(Kept { ..kept_of(theirs), notebook })
  tab = visit_having_kept(0)
  for steps in looks + Mark.all.map(mark => mark_clicks("{mark.percent}% full")) + changes {
    tab.store(:local, "drop", text)
    tab.click("Traits")
    for step in steps { tab.click(step) }
    wait(300ms)
    expect (tab.stored(:local, "drop") == text) == looks.has(steps)
  }
}

test "two windows that set marks in turn each take over, and only the last has one" {
  set_time_limit(120s)
  (first, second) = two_windows_on(Pond())
  for (setter, other) in [(first, second), (second, first), (first, second)] {
    set_mark(setter, "90% full")
    wait(300ms)
    expect mark_shown(setter) == "90% full" and mark_shown(other) == "Never"
    expect setter.is_visible("Resume") and other.is_visible("Resume")
  }
}

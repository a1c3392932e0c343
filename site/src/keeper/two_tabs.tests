// The page in two tabs. In some tests both are open, and in the rest the test plays the other's
// part by writing its saves.
import test_tabs { BrowserTab, css, wait }
import ../life/mark { Mark }
import ../pond/geometry { Vector }
import ../pond/pond { Pond }
import ../saves { Save, encode }
import ../shelf/stock { Stock }
import ../testing/samples { first_stock, full_notebook, jar_at, no_jars, only_marina, save_of }
import ../testing/visitor {
  choose, figures_of, last_notice, line, mark_clicks, mark_shown, names_shown, number, pick_mark,
  saved_in, saved_jars, trail, visit, visit_filled_to, visit_having_kept, visit_paused,
}
import ../words/names { name_of }

with test_tabs

const too_late = "Another tab got there first, so nothing was done."

const paused_here = "Another tab is tending this drop, so it’s paused here."

// The second window runs, and the first has paused for it.
fn two_windows_on(pond: Pond) -> (BrowserTab, BrowserTab) {
  first = visit_paused(encode(Save { pond }))
  first.click("Resume")
  wait(1s)
  first.set_reduced_motion(false)
  second = visit()
  wait(1s)
  expect first.is_visible("Resume") and last_notice(first) == paused_here
  (first, second)
}

// The other tab's save, which this one may have been too slow or too frozen to hear.
fn save_elsewhere(tab: BrowserTab, theirs: Stock, is_heard: Bool = false) {
  tab.store(:local, "drop", encode(save_of(theirs)), is_heard: is_heard)
}

// The other tab takes the saved drop, runs it for a while and saves it.
fn tend_elsewhere(tab: BrowserTab, seconds: F64 = 1.0, is_heard: Bool = true) -> Save {
  var theirs = saved_in(tab)
  for gone in theirs.pond.advance(seconds) {
    if gone.was_followed { theirs.notebook.record(gone.swimmer) }
  }

  theirs.notebook.earn(:looking(theirs.pond, 1))
  tab.store(:local, "drop", encode(theirs), is_heard: is_heard)
  theirs
}

fn visit_and_settle() -> BrowserTab {
  tab = visit()
  wait(1s)
  tab
}

fn expect_nothing_done(tab: BrowserTab, theirs: Stock) {
  wait(6s)
  expect saved_in(tab).pond == theirs.pond and saved_in(tab).shelf == theirs.shelf
}

// Which tab tends the drop.

test "the tab that was opened or resumed last tends the drop, and the other stands by" {
  set_time_limit(120s)
  first = visit()
  first.click("Add nutrients")
  wait(1s)
  second = visit()
  wait(1s)
  expect first.is_visible("Resume") and first.has_text(css(".toast"), "Another tab")
  expect second.is_enabled("Rinse") and second.is_visible("Pause")
  second.click("Rinse")
  wait(5s)
  expect first.is_disabled("Rinse") and second.is_visible("Pause")
  first.click("Resume")
  wait(6s)
  expect first.is_visible("Pause") and second.is_visible("Resume")
}

test "a tab that has just been resumed isn't paused by the other's last save" {
  tab = visit_and_settle()
  _ = tend_elsewhere(tab)
  tab.click("Resume")
  _ = tend_elsewhere(tab)
  wait(1s)
  expect tab.is_visible("Pause")
}

test "nutrients that are added in a tab that stands by aren't undone by the other" {
  tab = visit_and_settle()
  _ = tend_elsewhere(tab)
  wait(1s)
  tab.click("Add nutrients")
  wait(1s)
  _ = tend_elsewhere(tab)
  expect tab.is_enabled("Rinse")
}

test "a field note isn't lost when the other tab takes over a moment later" {
  tab = visit_and_settle()
  tab.click("Fenis")
  wait(500ms)
  tab.click("Marina")
  _ = tend_elsewhere(tab)
  tab.click("Field notes")
  expect tab.texts(css(".found h2")) == ["Three deep · seen with Marina"]
}

test "a tab that was frozen doesn't write its old drop over the generations that it missed" {
  tab = visit_and_settle()
  tab.hide()
  theirs = tend_elsewhere(tab, seconds: 40.0, is_heard: false)
  tab.show()
  wait(6s)
  expect saved_in(tab).notebook.diary == theirs.notebook.diary
  expect line(tab)[0] == "Mother Oselle"
}

type Deed = resume | feed | dim | move_lamp | choose | look_deep

fn carry_out(tab: BrowserTab, deed: Deed) {
  match deed {
    :resume => tab.press("p")
    :feed => tab.press("n")
    :dim => tab.press("d")
    :move_lamp => tab.press("left")
    :choose => {
      tab.click("Family")
      tab.click(css("[role=treeitem]", showing: "Velia"))
    }
    :look_deep => for _ in 0..2 { tab.press("i") }
  }
}

fn shows_in(deed: Deed, was: Save, now: Save) -> Bool {
  match deed {
    :resume => now.pond.seconds > was.pond.seconds
    :feed => now.pond.water.pinches.size == 1
    :dim => now.pond.water.brightness == 80
    :move_lamp => now.pond.water.lamp.x == -40.0
    :choose => name_of(now.pond.followed().globe.id) == "Velia"
    :look_deep => now.notebook.find_of(:depth) is not none
  }
}

test "a tab that's behind saves nothing until it's used, and then adds to the other's work at once" {
  set_time_limit(120s)
  tab = visit_and_settle()
  is_frozen = each(false, true)
  tab.hide()
  theirs = tend_elsewhere(tab, seconds: 40.0, is_heard: not is_frozen)
  tab.show()
  wait(1s)
  expect saved_in(tab) == theirs and tab.is_visible("Resume")

  deed = Deed.all[each(0..Deed.all.size)]
  carry_out(tab, deed)
  wait(300ms)
  ours = saved_in(tab)
  expect shows_in(deed, theirs, ours) and not shows_in(deed, theirs, theirs)
  expect ours.pond.seconds >= theirs.pond.seconds and ours.notebook.diary == theirs.notebook.diary
  expect theirs.notebook.finds.all(find => ours.notebook.finds.has(find))
}

test "no occasion to save writes over a save that this tab hasn't heard of" {
  set_time_limit(120s)
  tab = visit_and_settle()
  theirs = tend_elsewhere(tab, seconds: 40.0, is_heard: false)
  match each("timer", "hiding", "field note", "reload") {
    "timer" => wait(5s)
    "hiding" => tab.hide()
    "field note" => {
      carry_out(tab, :move_lamp)
      wait(300ms)
    }
    else => tab.reload()
  }

  expect saved_in(tab).pond.seconds >= theirs.pond.seconds
  expect saved_in(tab).notebook.diary == theirs.notebook.diary
}

// What another tab might leave under the drop's key. The drops meet goals that their notebooks
// don't have yet, and after those come a save that this tab can't read, and none at all.
fn odd_saves() -> List<Text?> {
  var pond = Pond(), saves = List<Text?>()
  for (brightness, is_fed) in [(100, false), (0, true), (0, true), (100, true), (100, true)] {
    pond.water.brightness = brightness
    for _ in 0..10 {
      if is_fed { pond.water.add_pinch(pond.followed().position) }
      pond.water.move_lamp(pond.followed().position)
      pond.advance(4.0)
    }

    saves.push(encode(Save { pond }))
  }

  saves + [some(`{"pond":`), none]
}

test "a tab that isn't touched writes nothing, whatever it hears and whatever it was doing" {
  set_time_limit(120s)
  tab = visit_and_settle()
  steps: List<Text> =
    each([], ["Pause"], ["Fenis", "Hurry"], ["Family", "Add nutrients"], mark_clicks("100% full"))
  for step in steps { tab.click(step) }
  wait(500ms)
  tab.set_frame_rate(1)
  is_heard = each(true, false)
  for theirs in odd_saves() {
    tab.store(:local, "drop", theirs, is_heard: is_heard)
    wait(5s)
    tab.hide()
    tab.show()
    wait(1s)
    expect tab.stored(:local, "drop") == theirs and tab.is_visible("Resume")
  }
}

test "a field note that follows a keeping in the second window doesn't stop that window" {
  set_time_limit(120s)
  var pond = Pond()
  _ = pond.follow(101)
  pond.advance(42.0)
  (first, second) = two_windows_on(pond)
  if each(true, false) { second.press("j") } else { pick_mark(second, "75% full") }
  wait(1s)
  expect saved_jars(second)[0] == "Haluna" and trail(second)[0] == "Junola"
  expect second.count(css(".toast"), showing: "Another tab") == 0
  wait(9s)
  expect second.is_visible("Pause") and first.is_visible("Resume")
  expect saved_in(second).notebook.finds.count(find => find.goal == :opening) == 1
}

// Osilda is past 75%, and so is kept at once by that mark.
fn with_a_jar_and_a_pinch() -> Stock {
  var stock = first_stock(kept: 1)
  while stock.pond.followed().globe.percent_full() < 80 { stock.advance(0.5) }
  stock.change_water(water => water.add_pinch(Vector {}))
  stock
}

// Another tab stops just when what's stored changes.
test "in a tab that stands by, every change takes the drop over at once, and no mere look does" {
  set_time_limit(240s)
  changes: List<List<Text>> = [
    ["Resume"],
    ["Add nutrients"],
    ["Rinse"],
    ["Keep in a jar"],
    ["Jars", "Put back Marina, jar 1"],
    ["Jars", "Pour away Marina, jar 1", "Pour her away"],
    ["Family", "Draw a fresh drop", "Let them go"],
  ]
  looks: List<List<Text>> = [["Drop"], ["Hurry"], ["Diary"], mark_clicks("Never")]
  theirs = with_a_jar_and_a_pinch()
  notebook = full_notebook()
  text = encode(Save { ..save_of(theirs), notebook })
  tab = visit_having_kept(0)
  for steps in looks + Mark.all.map(mark => mark_clicks("{mark.percent}% full")) + changes {
    tab.store(:local, "drop", text)
    tab.click("Traits")
    for step in steps { tab.click(step) }
    wait(300ms)
    expect (tab.stored(:local, "drop") == text) == looks.has(steps)
  }
}

// The shelf that they share.

test "a yes for Marina doesn't pour away Haluna, whom the other tab has put in her jar" {
  (first, second) = (visit_having_kept(1), visit_paused())
  for tab in [first, second] { tab.click("Jars") }
  first.click("Pour away Marina, jar 1")
  second.click("Put back Marina, jar 1")
  choose(second, ["Haluna"])
  second.press("j")
  wait(1s)
  if first.is_visible("Pour her away") { first.click("Pour her away") }
  wait(1s)
  for tab in [first, second] {
    tab.click("Jars")
    expect names_shown(tab) == ["Haluna", "Empty", "Empty", "Empty", "Empty", "Empty"]
    tab.click("Family")
    expect tab.count(css("[role=treeitem]"), showing: "Marina") == 1
  }
}

test "two tabs that take turns at the shelf lose nobody" {
  (first, second) = (visit_having_kept(0), visit_paused())
  for tab in [first, second, first] {
    tab.press("j")
    wait(300ms)
  }

  second.click("Jars")
  second.click("Put back Osilda, jar 2")
  wait(300ms)
  expect saved_jars(first) == ["Marina", "", "Tamara", "", "", ""] and trail(first)[0] == "Osilda"
  expect saved_in(first).pond.swimmers.map(it => name_of(it.globe.id)) == ["Osilda", "Haluna"]
}

// Marina has been poured away, put back, or put back and then kept again in the same jar.
fn marina_moved() -> Stock {
  var theirs = first_stock(kept: 1)
  way = each("poured", "put back", "kept again")
  marina = jar_at(theirs, 0)
  expect if way == "poured" { theirs.pour_away(marina) } else { theirs.put_back(marina) }
  if way == "kept again" { expect theirs.keep(1) == 0 }
  theirs
}

test "Put back does nothing if the other tab has moved her" {
  set_time_limit(120s)
  tab = visit_having_kept(1)
  tab.click("Jars")
  theirs = marina_moved()
  save_elsewhere(tab, theirs)
  tab.click("Put back Marina, jar 1")
  expect last_notice(tab) == too_late
  expect_nothing_done(tab, theirs)
}

test "nor does a yes to pouring her away" {
  set_time_limit(120s)
  tab = visit_having_kept(1)
  tab.click("Jars")
  tab.click("Pour away Marina, jar 1")
  theirs = marina_moved()
  save_elsewhere(tab, theirs)
  tab.click("Pour her away")
  expect last_notice(tab) == too_late
  expect_nothing_done(tab, theirs)
}

test "nor does a yes to a fresh drop, which was to have left her safe in her jar" {
  set_time_limit(120s)
  tab = visit_having_kept(1)
  tab.click("Family")
  tab.click("Draw a fresh drop")
  var theirs = first_stock(kept: 1)
  expect theirs.put_back(jar_at(theirs, 0))
  save_elsewhere(tab, theirs, is_heard: each(true, false))
  tab.click("Let them go")
  expect last_notice(tab) == too_late
  expect_nothing_done(tab, theirs)
}

test "a J for Marina, whom the other tab has kept, neither copies her nor keeps Osilda" {
  tab = visit_having_kept(0)
  save_elsewhere(tab, first_stock(kept: 1))
  tab.press("j")
  expect last_notice(tab) == too_late
  expect_nothing_done(tab, first_stock(kept: 1))
}

test "a press for a family that the other tab hasn't moved adds to what that tab did" {
  tab = visit_having_kept(1)
  tab.click("Jars")
  save_elsewhere(tab, first_stock(kept: 3))
  tab.click("Put back Marina, jar 1")
  expect saved_jars(tab) == ["", "Osilda", "Tamara", "", "", ""]
  expect saved_in(tab).pond.swimmers.map(it => name_of(it.globe.id)) == ["Marina", "Haluna"]
}

// The mark.

test "a mark is gone after a reload, and when another tab takes over" {
  set_time_limit(120s)
  first = visit_having_kept(0)
  pick_mark(first, "75% full")
  first.reload()
  expect mark_shown(first) == "Never"
  pick_mark(first, "75% full")
  second = visit_paused()
  second.click("Resume")
  wait(15s)
  expect number(second, ".room strong") > 75
  expect mark_shown(first) == "Never" and mark_shown(second) == "Never"
  expect saved_jars(first) == no_jars
}

test "a mark keeps nobody if the other tab turns out to have taken over just before it's reached" {
  set_time_limit(120s)
  tab = visit_filled_to(74)
  pick_mark(tab, "75% full")
  tab.click("Resume")
  wait(250ms)
  expect mark_shown(tab) == "75% full"

  // There Marina is short of the mark, past it, or in a jar.
  var theirs = first_stock(kept: each(0, 1))
  theirs.advance(each(0.0, 15.0))
  save_elsewhere(tab, theirs)
  wait(1500ms)
  expect mark_shown(tab) == "Never" and tab.is_visible("Resume")
  expect_nothing_done(tab, theirs)
}

test "a mark for Marina, whom the other tab has kept, isn't set for Osilda" {
  tab = visit_having_kept(0)
  save_elsewhere(tab, first_stock(kept: 1))
  pick_mark(tab, "75% full")
  expect last_notice(tab) == too_late and mark_shown(tab) == "Never"
}

test "a mark that's set in a tab that was behind is for Marina as the other tab left her" {
  tab = visit_filled_to(80)
  save_elsewhere(tab, first_stock())
  pick_mark(tab, "75% full")
  wait(6s)
  expect mark_shown(tab) == "75% full" and saved_jars(tab) == no_jars
}

test "a yes to a fresh drop doesn't lose one whom the mark kept, and the other tab put back" {
  tab = visit_filled_to(88)
  pick_mark(tab, "90% full")
  for step in ["Resume", "Family", "Draw a fresh drop"] { tab.click(step) }
  wait(2s)
  var theirs = Stock.of(saved_in(tab).pond, shelf: saved_in(tab).shelf) else panic("it was saved")
  expect theirs.put_back(jar_at(theirs, 0))
  save_elsewhere(tab, theirs)
  tab.click("Let them go")
  expect last_notice(tab) == too_late
  expect_nothing_done(tab, theirs)
}

test "a mark that's set in the paused window takes the drop over, and stays until the other does" {
  set_time_limit(120s)
  (first, second) = two_windows_on(Pond())
  pick_mark(first, "90% full")
  wait(500ms)
  expect second.is_visible("Resume") and last_notice(second) == paused_here
  wait(10s)
  expect first.is_visible("Resume") and mark_shown(first) == "90% full"

  is_resumed_there = each(true, false)
  resumed = if is_resumed_there { first } else { second }
  for tool in ["Hurry", "Resume"] { resumed.click(tool) }
  if is_resumed_there {
    wait(6s)
    first.click("Jars")
    expect saved_jars(first) == only_marina and figures_of(first, 1)[3] == "90% full"
  } else {
    wait(500ms)
    expect mark_shown(first) == "Never" and mark_shown(second) == "Never"
    wait(7s)
    expect saved_in(second).notebook.diary.map(entry => entry.name) == ["Marina"]
  }
}

test "two windows that set marks in turn each take over, and only the last has one" {
  set_time_limit(120s)
  (first, second) = two_windows_on(Pond())
  for (setter, other) in [(first, second), (second, first), (first, second)] {
    pick_mark(setter, "90% full")
    wait(300ms)
    expect mark_shown(setter) == "90% full" and mark_shown(other) == "Never"
    expect setter.is_visible("Resume") and other.is_visible("Resume")
  }
}

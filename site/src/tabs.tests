// The page in one tab, while the test plays the part of another.
import test_tabs { BrowserTab, css, wait }
import ./pond/pond { Pond }
import ./saves { Kept, encode }
import ./testing/visitor { line, mark_clicks, saved_in, visit }
import ./words/names { name_of }

with test_tabs

// The other tab takes the saved drop, runs it for a while and saves it.
fn tend_elsewhere(tab: BrowserTab, seconds: F64 = 1.0, is_heard: Bool = true) -> Kept {
  var theirs = saved_in(tab)
  for gone in theirs.pond.advance(seconds) {
    if gone.was_watched { theirs.notebook.record(gone.swimmer) }
  }

  theirs.notebook.finds += theirs.notebook.new_finds(theirs.pond, 1)
  tab.store(:local, "drop", encode(theirs), is_heard: is_heard)
  theirs
}

fn visit_and_settle() -> BrowserTab {
  tab = visit()
  wait(1s)
  tab
}

test "a tab that has just been resumed isn't paused by the other's last save" {
  tab = visit_and_settle()
  _ = tend_elsewhere(tab)
  tab.click("Resume")
  _ = tend_elsewhere(tab)
  wait(1s)
  expect tab.is_visible("Pause")
}

test "nutrients that are added in a tab that stands by aren't undone by the other" {
  tab = visit_and_settle()
  _ = tend_elsewhere(tab)
  wait(1s)
  tab.click("Add nutrients")
  wait(1s)
  _ = tend_elsewhere(tab)
  expect tab.is_enabled("Rinse")
}

test "a field note isn't lost when the other tab takes over a moment later" {
  tab = visit_and_settle()
  tab.click("Fenis")
  wait(500ms)
  tab.click("Marina")
  _ = tend_elsewhere(tab)
  tab.click("Field notes")
  expect tab.texts(css(".found h2")) == ["Three deep · seen with Marina"]
}

test "a tab that was frozen doesn't write its old drop over the generations that it missed" {
  tab = visit_and_settle()
  tab.hide()
  theirs = tend_elsewhere(tab, seconds: 40.0, is_heard: false)
  tab.show()
  wait(6s)
  expect saved_in(tab).notebook.diary == theirs.notebook.diary
  expect line(tab)[0] == "Mother Oselle"
}

type Deed = resume | feed | dim | move_lamp | choose | look_deep

fn carry_out(tab: BrowserTab, deed: Deed) {
  match deed {
    :resume => tab.press("p")
    :feed => tab.press("n")
    :dim => tab.press("d")
    :move_lamp => tab.press("left")
    :choose => {
      tab.click("Family")
      tab.click(css("[role=treeitem]", showing: "Velia"))
    }
    :look_deep => for _ in 0..2 { tab.press("i") }
  }
}

fn shows_in(deed: Deed, was: Kept, now: Kept) -> Bool {
  match deed {
    :resume => now.pond.seconds > was.pond.seconds
    :feed => now.pond.water.pinches.size == 1
    :dim => now.pond.water.brightness == 80
    :move_lamp => now.pond.water.lamp.x == -40.0
    :choose => name_of(now.pond.watched().globe.id) == "Velia"
    :look_deep => now.notebook.find_of(:depth) is not none
  }
}

test "a tab that's behind saves nothing until it's used, and then adds to the other's work at once" {
  set_time_limit(120s)
  tab = visit_and_settle()
  is_frozen = each(false, true)
  tab.hide()
  theirs = tend_elsewhere(tab, seconds: 40.0, is_heard: not is_frozen)
  tab.show()
  wait(1s)
  expect saved_in(tab) == theirs and tab.is_visible("Resume")

  deed = Deed.all[each(0..Deed.all.size)]
  carry_out(tab, deed)
  wait(300ms)
  ours = saved_in(tab)
  expect shows_in(deed, theirs, ours) and not shows_in(deed, theirs, theirs)
  expect ours.pond.seconds >= theirs.pond.seconds and ours.notebook.diary == theirs.notebook.diary
  expect theirs.notebook.finds.all(find => ours.notebook.finds.has(find))
}

test "no occasion to save writes over a save that this tab hasn't heard of" {
  set_time_limit(120s)
  tab = visit_and_settle()
  theirs = tend_elsewhere(tab, seconds: 40.0, is_heard: false)
  match each("timer", "hiding", "field note", "reload") {
    "timer" => wait(5s)
    "hiding" => tab.hide()
    "field note" => {
      carry_out(tab, :move_lamp)
      wait(300ms)
    }
    else => tab.reload()
  }

  expect saved_in(tab).pond.seconds >= theirs.pond.seconds
  expect saved_in(tab).notebook.diary == theirs.notebook.diary
}

// What another tab might leave under the drop's key. The drops meet goals that their notebooks
// don't have yet, and after those come a save that this tab can't read, and none at all.
fn odd_saves() -> List<Text?> {
  var pond = Pond(), saves = List<Text?>()
  for (brightness, is_fed) in [(100, false), (0, true), (0, true), (100, true), (100, true)] {
    pond.water.brightness = brightness
    for _ in 0..10 {
      if is_fed { pond.water.add_pinch(pond.watched().position) }
      pond.water.move_lamp(pond.watched().position)
      pond.advance(4.0)
    }

    saves.push(encode(Kept { pond }))
  }

  saves + [some(`{"pond":`), none]
}

test "a tab that isn't touched writes nothing, whatever it hears and whatever it was doing" {
  set_time_limit(120s)
  tab = visit_and_settle()
  steps: List<Text> =
    each([], ["Pause"], ["Fenis", "Hurry"], ["Family", "Add nutrients"], mark_clicks("100% full"))
  for step in steps { tab.click(step) }
  wait(500ms)
  tab.set_frame_rate(1)
  is_heard = each(true, false)
  for theirs in odd_saves() {
    tab.store(:local, "drop", theirs, is_heard: is_heard)
    wait(5s)
    tab.hide()
    tab.show()
    wait(1s)
    expect tab.stored(:local, "drop") == theirs and tab.is_visible("Resume")
  }
}

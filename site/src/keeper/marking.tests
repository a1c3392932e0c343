// Setting a mark, as the keeper does it.
import test_tabs { BrowserTab, css, role, wait }
import ../notebook/goals { Goal }
import ../pond/pond { Pond }
import ../saves { Save, encode }
import ../shelf/stock { Stock }
import ../testing/samples { first_stock, no_jars, only_marina, save_of }
import ../testing/visitor {
  choose, figures_of, has_swimmers, last_notice, mark_clicks, mark_shown, number, pick_mark,
  saved_in, saved_jars, trail, visit_filled_to, visit_having_kept, visit_paused,
}

with test_tabs

fn hurry_for(tab: BrowserTab, pond_time: Duration) {
  for tool in ["Hurry", "Resume"] { tab.click(tool) }
  wait(pond_time / 4)
}

test "at 75% Marina is kept as by J, and Osilda passes 75% and stays" {
  set_time_limit(120s)
  tab = visit_having_kept(0)
  expect mark_shown(tab) == "Never"
  pick_mark(tab, "75% full")
  tab.click("Resume")
  wait(11s)
  expect mark_shown(tab) == "75% full" and trail(tab)[0] == "Marina"
  wait(2s)
  expect last_notice(tab) == "Marina is in jar 1." and mark_shown(tab) == "Never"
  expect trail(tab)[0] == "Osilda" and saved_jars(tab) == only_marina
  expect has_swimmers(tab, 3)
  expect saved_in(tab).notebook.diary.is_empty()

  tab.click("Hurry")
  while number(tab, ".room strong") < 80 { wait(500ms) }
  expect trail(tab)[0] == "Osilda" and saved_jars(tab) == only_marina
  tab.click("Jars")
  expect figures_of(tab, 1) == ["5 buds", "2,800 cells", "strength 50", "75% full"]
}

test "she's kept at 90% in a hurry behind another tab of the panel, and comes back with no mark" {
  set_time_limit(120s)
  tab = visit_having_kept(0)
  pick_mark(tab, "90% full")
  choose(tab, ["Brenette", "Ondony"])
  hurry_for(tab, 20s)
  expect trail(tab)[0] == "Marina"
  wait(750ms)
  expect saved_jars(tab) == only_marina
  expect tab.attribute("Hurry", "aria-pressed") == "true" and tab.is_visible("Pause")

  tab.reload()
  tab.click("Jars")
  expect figures_of(tab, 1)[2..] == ["strength 67", "90% full"]
  tab.click("Put back Marina, jar 1")
  tab.click("Traits")
  expect trail(tab) == ["Marina", "Brenette", "Ondony"] and mark_shown(tab) == "Never"
  hurry_for(tab, 8s)
  expect saved_in(tab).notebook.diary.map(entry => entry.name) == ["Marina"]
  expect trail(tab)[0] == "Brenette" and saved_jars(tab) == no_jars
}

// A hurried frame of a quarter of a second is the longest that there can be.
test "at 100% she's kept before she opens, in the longest frames too, and the drop loses no time" {
  set_time_limit(120s)
  tab = visit_filled_to(each(95, 96, 97))
  start = saved_in(tab).pond.seconds
  pick_mark(tab, "100% full")
  tab.click("Add nutrients")
  hurry_for(tab, 6s)
  tab.hide()
  expect saved_jars(tab) == only_marina and saved_in(tab).notebook.diary.is_empty()
  expect (saved_in(tab).pond.seconds - start).is_near(6.0, 0.05)
  tab.show()
  tab.click("Jars")
  expect figures_of(tab, 1)[3] == "99% full"
}

test "following another swimmer takes the mark away for good" {
  set_time_limit(120s)
  tab = visit_having_kept(0)
  pick_mark(tab, "75% full")
  choose(tab, ["Tamara", "Marina"])
  tab.click("Traits")
  expect mark_shown(tab) == "Never" and trail(tab)[0] == "Marina"
  hurry_for(tab, 30s)
  expect saved_in(tab).notebook.diary.map(entry => entry.name) == ["Marina"]
  expect saved_jars(tab) == no_jars
}

test "so do J, putting a family back, a fresh drop and Never, but not zooming" {
  set_time_limit(120s)
  tab = visit_having_kept(1)
  pick_mark(tab, "90% full")
  for stop in ["Drop"] + trail(tab) { tab.click(stop) }
  expect mark_shown(tab) == "90% full"
  steps: List<Text> = each(
    ["Keep in a jar"],
    ["Jars", "Put back Marina, jar 1"],
    ["Family", "Draw a fresh drop", "Let them go"],
    mark_clicks("Never"),
  )
  for step in steps + ["Traits"] { tab.click(step) }
  expect mark_shown(tab) == "Never" and tab.count(css(".notch")) == 0
}

test "the last swimmer is refused at her mark, once, and goes on to open" {
  set_time_limit(120s)
  tab = visit_having_kept(0)
  for _ in 0..3 { tab.press("j") }
  pick_mark(tab, "75% full")
  hurry_for(tab, 40s)
  expect mark_shown(tab) == "75% full"
  wait(750ms)
  expect tab.count(css(".toast"), showing: "Haluna is the drop’s last swimmer, so she stays.") == 1
  expect mark_shown(tab) == "Never"
  wait(2500ms)
  expect trail(tab)[0] == "Haluna" and tab.count(css(".toast"), showing: "she stays") == 1
  wait(1s)
  expect saved_in(tab).notebook.diary.map(entry => entry.name) == ["Haluna"]
  expect saved_jars(tab) == ["Marina", "Osilda", "Tamara", "", "", ""]
}

fn full_shelf_and_fresh_drop() -> Stock {
  var stock = first_stock(kept: 3)
  stock.draw_fresh_drop(0)
  for place in 3..6 { expect stock.keep(0) == place }
  stock.draw_fresh_drop(0)
  stock
}

test "a mark can be set by a full shelf, and what counts is whether there's a jar at the time" {
  set_time_limit(120s)
  stock = full_shelf_and_fresh_drop()
  tab = visit_paused(encode(save_of(stock)))
  name = trail(tab)[0]
  pick_mark(tab, "90% full")
  tab.press("j")
  expect mark_shown(tab) == "90% full"
  wait(6s)

  is_poured = each(true, false)
  if is_poured {
    for step in ["Jars", "Pour away Osilda, jar 2", "Pour her away", "Traits"] { tab.click(step) }
  }

  hurry_for(tab, 1s)
  while mark_shown(tab) != "Never" { wait(250ms) }
  if is_poured {
    expect last_notice(tab) == "{name} is in jar 2." and saved_jars(tab)[1] == name
  } else {
    expect last_notice(tab) == "Every jar is taken, so {name} stays in the drop."
    expect 90 <= number(tab, ".room strong") <= 92 and saved_in(tab).shelf == stock.shelf
  }
}

// Marina is fed so late that the food reaches her granddaughters just as she's 75% full.
fn fed_just_in_time() -> Pond {
  var pond = Pond()
  loop {
    pond.advance(0.1)
    var fed = copy pond
    fed.water.add_pinch(fed.followed().position)
    var before = copy fed
    while not Goal.meal.is_met(:looking(fed, 1)) {
      before = fed
      fed.advance(0.1)
    }

    if fed.followed().globe.percent_full() == 75 { return before }
  }
}

test "a field note that she earns in her last frame isn't lost" {
  tab = visit_paused(encode(Save { pond: fed_just_in_time() }))
  pick_mark(tab, "75% full")
  expect saved_jars(tab) == no_jars
  hurry_for(tab, 2s)
  expect saved_jars(tab) == only_marina and saved_in(tab).notebook.find_of(:meal)?.globe_id == 0
}

test "a list that was opened for Marina closes when she's kept or opens, so no pick is for the next" {
  tab = visit_filled_to(97)
  is_marked = each(true, false)
  if is_marked { pick_mark(tab, "100% full") }
  tab.click("Resume")
  tab.click(css("#mark"))
  wait(500ms)
  expect tab.count(role(:menuitemradio)) == 4
  wait(2500ms)
  expect trail(tab)[0] == if is_marked { "Osilda" } else { "Oselle" }
  expect tab.count(role(:menuitemradio)) == 0 and tab.is_focused(css("#mark"))
}

test "if she's kept while a fresh drop is being asked about, the yes counts and her jar stays" {
  tab = visit_filled_to(88)
  pick_mark(tab, "90% full")
  for step in ["Resume", "Family", "Draw a fresh drop"] { tab.click(step) }
  wait(2s)
  expect saved_jars(tab) == only_marina
  tab.click("Let them go")
  expect saved_in(tab).pond.swimmers.size == 4 and saved_jars(tab) == only_marina
  expect last_notice(tab) == "Marina is in jar 1."
}

test "a mark outlasts saves that fail, and her jar is saved once there's room" {
  tab = visit_filled_to(80)
  pick_mark(tab, "90% full")
  tab.set_storage_full(true)
  hurry_for(tab, 8s)
  expect trail(tab)[0] == "Osilda" and saved_jars(tab) == no_jars
  tab.set_storage_full(false)
  tab.hide()
  expect saved_jars(tab) == only_marina
}

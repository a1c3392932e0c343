import test_tabs { css, wait }
import ../pond/pond { Pond }
import ../saves { Save, encode }
import ../testing/samples { full_notebook }
import ../testing/visitor { choose, saved_in, visit, visit_first_drop, visit_paused }

with test_tabs

test "the suggestions lead a newcomer through the tools, and each is noted once" {
  tab = visit()
  expect tab.has_text(css(".suggestion"), "move the lamp")
  tab.point_at(css("canvas"), 700.0, 300.0)
  tab.pointer_down()
  tab.point_at(css("canvas"), 600.0, 200.0)
  tab.pointer_up()
  wait(500ms)
  expect tab.has_text(css(".suggestion"), "Add nutrients")
  tab.click("Add nutrients")
  wait(3s)
  expect tab.has_text(css(".suggestion"), "Tap a daughter")
  for _ in 0..2 {
    tab.click("Fenis")
    wait(500ms)
    tab.click("Marina")
  }

  expect tab.has_text(css(".suggestion"), "outgrow her")
  expect tab.count(css(".toast"), showing: "Three deep") == 1
  tab.click("Field notes")
  expect tab.texts(css(".tally")) == ["3 of 10 seen"]
  expect tab.texts(css(".found h2")) == [
    "Toward the light · seen with Marina",
    "A meal for three · seen with Marina",
    "Three deep · seen with Marina",
  ]
}

// In this drop, under the brightest lamp, the first mother gets to 90 in the moment that she opens.
test "a mother who reaches a note's figure in her last moment earns it" {
  var pond = Pond(9)
  pond.water.brightness = 100
  while pond.followed().globe.power() < 89 { pond.advance(0.1) }
  tab = visit_paused(encode(Save { pond }))
  tab.click("Resume")
  wait(2s)
  expect saved_in(tab).notebook.diary.map(entry => entry.strength) == [90]
  expect tab.count(css(".toast"), showing: "A racer") == 1
  tab.click("Field notes")
  expect tab.texts(css(".found h2")).has("A racer · seen with {name_of(9)}")
}

test "a daughter whose mother opened unseen earns An opening, with no notice and no diary entry" {
  set_time_limit(120s)
  tab = visit_first_drop()
  choose(tab, ["Haluna"])
  tab.click("Resume")
  for _ in 0..30 {
    wait(1s)
    expect tab.count(css(".toast")) == 0
  }

  tab.click("Pause")
  expect tab.count(css("[role=treeitem]"), showing: "Marina") == 0
  choose(tab, ["Oselle"])
  wait(500ms)
  tab.click("Field notes")
  expect tab.texts(css(".found h2")) == ["An opening · seen with Oselle"]
  tab.click("Diary")
  expect tab.has_text(css(".paper"), "When a mother you’re following opens")
}

test "with all ten notes earned, the only hint is that it's paused" {
  notebook = full_notebook()
  tab = visit_paused(encode(Save { pond: Pond(), notebook }))
  for step in ["Field notes", "Resume"] { tab.click(step) }
  wait(1s)
  expect tab.texts(css(".tally")) == ["10 of 10 seen"] and tab.count(css(".suggestion")) == 0
  tab.click("Pause")
  expect tab.texts(css(".suggestion")) == ["Paused. Nothing grows until you resume."]
}

import test_tabs { css, wait }
import ../pond/pond { Pond }
import ../saves { Kept, encode }
import ../visitor { line, saved_in, visit, visit_with }

with test_tabs

test "the suggestions lead a newcomer through the tools, and each is noted once" {
  tab = visit()
  expect tab.has_text(css(".suggestion"), "move the lamp")
  tab.point_at(css("canvas"), 700.0, 300.0)
  tab.pointer_down()
  tab.point_at(css("canvas"), 600.0, 200.0)
  tab.pointer_up()
  wait(500ms)
  expect tab.has_text(css(".suggestion"), "Add nutrients")
  tab.click("Add nutrients")
  wait(3s)
  expect tab.has_text(css(".suggestion"), "Tap a daughter")
  for _ in 0..2 {
    tab.click("Fenis")
    wait(500ms)
    tab.click("Marina")
  }

  expect tab.has_text(css(".suggestion"), "outgrow her")
  expect tab.count(css(".toast"), showing: "Three deep") == 1
  tab.click("Field notes")
  expect tab.texts(css(".tally")) == ["3 of 10 seen"]
  expect tab.texts(css(".found h2")) == [
    "Toward the light · seen with Marina",
    "A meal for three · seen with Marina",
    "Three deep · seen with Marina",
  ]
}

test "an opening is announced, with what the watched daughter was given" {
  set_time_limit(120s)
  tab = visit()
  tab.click("Hurry")
  while line(tab)[0] == "Mother Marina" { wait(500ms) }
  [cells] = tab.texts(css(".swimmer .fixed.of-daughter .amount")) else panic("she has no size")
  expect tab.has_text(
    css(".toast"),
    "Marina has opened. Oselle rolls out with {cells} and 5 daughters of her own.",
  )
}

// In this drop, under the brightest lamp, the first mother gets to 90 in the moment that she opens.
test "a mother who reaches a note's figure in her last moment earns it" {
  var pond = Pond(9)
  pond.water.brightness = 100
  while pond.watched().globe.power() < 89 { pond.advance(0.1) }
  tab = visit_with(encode(Kept { pond }))
  tab.click("Resume")
  wait(2s)
  expect saved_in(tab).notebook.diary.map(entry => entry.strength) == [90]
  expect tab.count(css(".toast"), showing: "A racer") == 1
  tab.click("Field notes")
  expect tab.texts(css(".found h2")).has("A racer · seen with {name_of(9)}")
}

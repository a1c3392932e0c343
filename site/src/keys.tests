import test_tabs { BrowserTab, css, role }
import ./testing/samples { no_jars, only_marina }
import ./testing/visitor {
  mark_shown, number, pick_mark, saved_in, saved_jars, visit, visit_filled_to, zoomed_on,
}

with test_tabs

test "each tool has a key" {
  tab = visit()
  tab.press("p")
  expect tab.is_visible("Resume")
  tab.press("n")
  expect tab.is_enabled("Rinse")
  tab.press("r")
  expect tab.is_disabled("Rinse")
  tab.press("h")
  expect tab.attribute("Hurry", "aria-pressed") == "true"
  for key in ["b", "b", "d", "d", "d"] { tab.press(key) }
  expect tab.value("Lamp brightness") == "70"
  for key in ["i", "i", "i", "o"] { tab.press(key) }
  expect zoomed_on(tab) == ["Oselle"]
}

test "the arrows move the lamp" {
  tab = visit()
  tab.press("p")

  // Marina is at (-250, 60), so this leaves the lamp at (240, -120), which is 522 from her.
  for _ in 0..7 { tab.press("right") }
  for key in ["left", "up", "up", "up", "up", "down"] { tab.press(key) }
  expect number(tab, ".light-level") == 45
}

test "the dimmer, the tabs and the tree keep their own keys" {
  tab = visit()
  tab.press("p")
  light = number(tab, ".light-level")
  for key in ["left", "left", "up", "up"] { tab.press_in("Lamp brightness", key) }
  tab.press("left")
  expect tab.value("Lamp brightness") == "85"
  tab.press("right")
  tab.press_in(role(:tab, "Traits"), "right")
  tab.press_in(css("[role=tree]"), "h")
  tab.press("up")
  expect number(tab, ".light-level") == light and tab.attribute("Hurry", "aria-pressed") == "false"
}

test "the shelf can be worked by the keys alone, and the focus stays at a jar that's emptied" {
  tab = visit()
  for key in ["p", "j", "j"] { tab.press(key) }
  tab.press_in(role(:tab, "Traits"), "end")
  while not tab.is_focused("Put back Marina, jar 1") { tab.press("tab") }
  tab.press("enter")
  expect zoomed_on(tab) == ["Marina"] and tab.is_focused(css("[aria-label='Jar 1']"))
  for key in ["tab", "tab", "tab", "space"] { tab.press(key) }
  expect tab.is_visible("Inside Osilda, jar 2")
  for key in ["shift+tab", "enter", "j", "escape"] { tab.press(key) }
  expect tab.count(css(".vacancy")) == 5 and tab.is_focused("Pour away Osilda, jar 2")
  tab.press("enter")
  tab.press_in("Pour her away", "enter")
  expect tab.count(css(".vacancy")) == 6 and tab.is_focused(css("[aria-label='Jar 2']"))
}

fn tab_to_the_mark(tab: BrowserTab) {
  tab.focus(role(:tab, "Traits"))
  while not tab.is_focused(css("#mark")) { tab.press("tab") }
}

test "passing over 75% on the way to 90% keeps nobody, and picking it keeps her at once" {
  set_time_limit(120s)
  tab = visit_filled_to(80)
  before = saved_in(tab).pond
  tab_to_the_mark(tab)
  for key in [each("enter", "space", "down"), "down", "down", "enter"] { tab.press(key) }
  expect mark_shown(tab) == "90% full" and saved_jars(tab) == no_jars
  for key in ["enter", "up", each("escape", "tab")] { tab.press(key) }
  expect mark_shown(tab) == "90% full" and saved_jars(tab) == no_jars

  tab_to_the_mark(tab)
  for key in ["enter", "up", "enter"] { tab.press(key) }
  expect saved_in(tab).shelf[0]?.swimmer == before.followed() and mark_shown(tab) == "Never"
  expect tab.is_visible("Resume") and tab.is_focused(css("#mark"))
  expect saved_in(tab).pond.water == before.water
}

test "the letters work their tools while the mark's choice has the focus" {
  tab = visit_filled_to(80)
  pick_mark(tab, "90% full")
  expect tab.is_focused(css("#mark"))
  for key in ["n", "d", "h", "p"] { tab.press(key) }
  expect tab.is_enabled("Rinse") and tab.value("Lamp brightness") == "80"
  expect tab.attribute("Hurry", "aria-pressed") == "true" and tab.is_visible("Pause")
  expect tab.count(role(:menuitemradio)) == 0 and mark_shown(tab) == "90% full"
  tab.press("j")
  expect saved_jars(tab) == only_marina
}

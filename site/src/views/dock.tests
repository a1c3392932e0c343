import test_tabs { css, role, wait }
import ../testing/visitor { number, visit, visit_first_drop }

with test_tabs

test "plain water under the lamp is bright and lean, which favors the mother" {
  tab = visit()
  tab.click("Hurry")
  wait(4s)
  expect tab.texts(css(".report h2")) == ["Bright, lean"]
  expect tab.has_text(css(".forecast"), "Marina’s strength")
  expect number(tab, ".light-level") == 90 and 10 <= number(tab, ".food-level") <= 20
}

test "nutrients turn the care toward the daughters, and a rinse takes them away" {
  tab = visit()
  expect tab.is_disabled("Rinse")
  tab.click("Add nutrients")
  wait(4s)
  expect tab.texts(css(".report h2")) == ["Bright, rich"]
  expect tab.has_text(css(".forecast"), "Oselle’s size")
  expect tab.texts(css(".forming .note")) == ["resting", "growing fast", "creeping up"]
  tab.click("Rinse")
  expect tab.is_disabled("Rinse")
  wait(6s)
  expect tab.texts(css(".report h2")) == ["Bright, lean"]
}

test "nutrients under a dim lamp give the granddaughter more buds" {
  tab = visit()
  tab.type("Lamp brightness", "0")
  tab.click("Add nutrients")
  tab.click("Hurry")
  wait(3s)
  expect number(tab, ".light-level") == 0
  expect tab.has_text(css(".forecast"), "Fenis’s buds")
  expect number(tab, ".granddaughter .forming .amount") == 5
  expect tab.texts(css(".forming .note")) == ["resting", "resting", "growing fast"]
}

test "the keeper is told when the family is far from the lamp, and not when it's only dimmed" {
  tab = visit()
  tab.click("Pause")
  tab.type("Lamp brightness", "10")
  expect not tab.is_visible("They’re far from the lamp.")
  for _ in 0..8 { tab.press_in(role(:button, "Resume"), "right") }
  expect tab.is_visible("They’re far from the lamp.")
}

test "plain water in the dark is dim and lean, which does little for anyone" {
  tab = visit_first_drop()
  tab.type("Lamp brightness", "0")
  tab.click("Resume")
  wait(10s)
  expect tab.texts(css(".report h2")) == ["Dim, lean"]
  expect tab.texts(css(".forecast")) == ["This does little for any of the three."]
}

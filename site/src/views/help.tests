import test_tabs { css, role }
import ../testing/visitor { visit, visit_having_kept }

with test_tabs

test "the help lists the keys, which do nothing while it's open" {
  tab = visit()
  tab.click("How it works")
  expect tab.has_text(role(:dialog), "Add nutrients")
  tab.press("n")
  tab.click("Back to the drop")
  expect tab.count(role(:dialog)) == 0 and tab.is_disabled("Rinse")
}

// That's a laptop's window at 200% zoom.
test "the help says how to move the lamp by the keys in a narrow window" {
  tab = visit()
  tab.resize(640, 400)
  tab.click("How it works")
  expect tab.has_text(role(:dialog), "Lamp left")
}

test "every key is listed, and fits, in a window of any width" {
  tab = visit()
  tab.resize(each(320, 760, 761, 1280), 600)
  tab.click("How it works")
  expect keys.commands.all(command => tab.has_text(role(:dialog), command.label))
  expect not tab.overflows_horizontally(role(:dialog))
  expect tab.bounding_box(css("dialog h2")).y > 0.0
}

test "the help lists J" {
  tab = visit()
  tab.click("How it works")
  expect tab.texts(css(".keys"))[0].contains("Keep in a jar J")
}

test "the help mentions the mark" {
  tab = visit_having_kept(0)
  tab.click("How it works")
  expect tab.has_text(role(:dialog), "Set “Keep her at” on her card")
}

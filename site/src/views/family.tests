import test_tabs { BrowserTab, css, role, wait }
import ../saves { Save, encode }
import ../testing/samples { about_to_open }
import ../testing/visitor { line, visit, visit_paused, zoomed_on }

with test_tabs

test "the tree lists the swimmers, and the followed one's daughters" {
  tab = visit()
  tab.click("Pause")
  tab.click("Family")
  rows = tab.texts(role(:treeitem))
  expect rows.map(row => row.cut(' ').0)
    == ["Marina", "Oselle", "Tamora", "Velia", "Brenette", "Jununa", "Tamara", "Osilda", "Haluna"]
  expect rows[0] == "Marina 5 buds · 2,800 cells · strength 27"
  expect rows[1].starts_with("Oselle 5 buds · 1,") and rows[1].ends_with(" cells")
}

test "a swimmer's row names her strength, and an unborn globe's names none" {
  tab = visit()
  tab.click("Pause")
  tab.click("Family")
  rows = tab.texts(role(:treeitem))
  expect rows[6] == "Tamara 7 buds · 2,050 cells · strength 17"
  expect rows.filter(row => row.contains("strength")).map(row => row.cut(' ').0)
    == ["Marina", "Tamara", "Osilda", "Haluna"]
}

test "choosing a daughter, and then one of hers, moves the line and the camera to them" {
  tab = visit()
  tab.click("Pause")
  tab.click("Family")
  tab.click(css("[role=treeitem]", showing: "Velia"))
  expect zoomed_on(tab) == ["Velia"]
  tab.press("down")
  tab.press("down")
  tab.press("enter")
  expect zoomed_on(tab) == ["Yaressa"]
  tab.click("Traits")
  expect line(tab) == ["Mother Marina", "Daughter Velia", "Granddaughter Yaressa"]
}

test "after an opening, the tree lists the new mother's daughters" {
  tab = visit_paused(encode(Save { pond: about_to_open(true) }))
  tab.click("Family")
  tab.click("Resume")
  wait(3s)
  expect tab.texts(role(:treeitem))[..2].map(row => row.cut(' ').0) == ["Oselle", "Fenis"]
}

// The trail names the followed mother and daughter.
fn expect_followed_daughter_listed(tab: BrowserTab) {
  daughter = tab.texts(css(".trail button"))[2]
  expect tab.texts(role(:treeitem)).any(row => row.starts_with("{daughter} "))
}

test "however a mother comes to be followed, and at any zoom, the tree lists her daughters" {
  set_time_limit(120s)
  tab = visit_paused(encode(Save { pond: about_to_open(true) }))
  tab.click("Family")
  tab.click(role(:button, each("Drop", "Marina", "Oselle", "Fenis")))
  tab.click("Resume")
  wait(3s)
  tab.click("Pause")
  expect_followed_daughter_listed(tab)
  for name in ["Velia", "Haluna", "Oselle"] {
    tab.click(css("[role=treeitem]", showing: name))
    expect_followed_daughter_listed(tab)
  }

  tab.click("Draw a fresh drop")
  tab.click("Let them go")
  expect_followed_daughter_listed(tab)
}

import test_tabs { BrowserTab, css, wait }
import ../testing/visitor { line, number, visit, visit_first_drop }

with test_tabs

test "the diary is empty at first, and then has the traits that the mother ended with" {
  set_time_limit(120s)
  tab = visit()
  tab.click("Diary")
  expect tab.has_text(css(".paper"), "When a mother you’re following opens")
  tab.click("Traits")
  tab.click("Hurry")
  var power = 0
  while line(tab)[0] == "Mother Marina" {
    power = number(tab, ".swimmer .forming .amount")
    wait(250ms)
  }

  tab.click("Diary")
  cells = tab.texts(css(".diary td"))
  expect cells.size == 5 and cells[..4] == ["1", "Marina", "5", "2,800"]

  // She gains about 2 in the last second, after her card was read.
  expect 0 <= (cells[4].to_int() else 0) - power <= 3
}

// Each row's number and name.
fn rows(tab: BrowserTab) -> List<Text> {
  tab.texts(css(".diary td")).chunks(5).list().map(cells => "{cells[0]} {cells[1]}")
}

test "the latest mother is listed first, and each keeps her number when they're sorted by name" {
  set_time_limit(240s)
  tab = visit_first_drop()
  for step in ["Diary", "Hurry", "Resume"] { tab.click(step) }
  while rows(tab).size < 3 { wait(1s) }
  expect rows(tab) == ["3 Fenis", "2 Oselle", "1 Marina"]
  tab.click("Mother")
  expect rows(tab) == ["3 Fenis", "1 Marina", "2 Oselle"]
  tab.click("Mother")
  expect rows(tab) == ["2 Oselle", "1 Marina", "3 Fenis"]
}

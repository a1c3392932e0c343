import test_tabs { css, wait }
import ../visitor { line, number, visit }

with test_tabs

test "the diary is empty at first, and then has the traits that the mother ended with" {
  set_time_limit(120s)
  tab = visit()
  tab.click("Diary")
  expect tab.has_text(css(".paper"), "When a mother you’re following opens")
  tab.click("Traits")
  tab.click("Hurry")
  var power = 0
  while line(tab)[0] == "Mother Marina" {
    power = number(tab, ".swimmer .forming .amount")
    wait(250ms)
  }

  tab.click("Diary")
  cells = tab.texts(css(".diary td"))
  expect cells.size == 5 and cells[..4] == ["1", "Marina", "5", "2,800"]

  // She gains about 2 in the last second, after her card was read.
  expect 0 <= (cells[4].to_int() else 0) - power <= 3
}

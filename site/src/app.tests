import test_tabs { css, wait }
import ./testing/visitor { last_notice, line, names_shown, number, visit }

with test_tabs

test "README.md's first afternoon goes as it says, however soon the visitor pauses" {
  set_time_limit(240s)
  tab = visit()
  wait(each(0s, 2s, 4s, 5s))
  tab.click("Pause")
  expect line(tab) == ["Mother Marina", "Daughter Oselle", "Granddaughter Fenis"]
  expect tab.texts(css(".swimmer .fixed .amount")) == ["5 buds", "2,800 cells"]
  expect number(tab, ".granddaughter .forming .amount") == 3

  tab.type("Lamp brightness", "0")
  for tool in ["Add nutrients", "Resume"] { tab.click(tool) }
  wait(5s)
  expect tab.texts(css(".report h2")) == ["Dim, rich"]
  expect tab.has_text(css(".forecast"), "Fenis’s buds")

  wait(12s)
  expect line(tab)[0] == "Mother Marina"
  wait(8s)
  expect line(tab)[..2] == ["Mother Oselle", "Daughter Fenis"]
  expect 1500 <= number(tab, ".swimmer .fixed.of-daughter .amount") <= 1600
  expect 5 <= number(tab, ".daughter .fixed .amount") <= 6

  tab.click("Keep in a jar")
  expect last_notice(tab) == "Oselle is in jar 1."
  tab.click("Jars")
  expect names_shown(tab)[0] == "Oselle"
}

test "random play doesn't break it" {
  set_time_limit(240s)
  tab = visit()
  tab.resize(800, 500)
  tab.run_random_steps(40)
  expect tab.count(css(".eyepiece canvas")) == 1
}

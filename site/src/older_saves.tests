// Saves that earlier versions of the page wrote.
import json
import test_tabs { css }
import ./notebook/goals { Goal }
import ./notebook/notebook { Find, Notebook }
import ./pond/pond { Pond }
import ./saves { Save, decode, encode }
import ./shelf/jar { empty_shelf }
import ./testing/samples { first_version, sample, two_jars }
import ./testing/visitor { has_swimmers, names_shown, trail, visit_paused }

test "a drop that the first version saved is read as it was" {
  expect json.encode_deep(json.decode<Pond>(first_version))
    == first_version.trim()
      .replace(`"next_id":`, `"first_id":0,"next_id":`)
      .replace(`}],"favorite_id":`, `,"was_put_back":false}],"favorite_id":`)
}

test "a save from before there were jars has an empty shelf" {
  expect decode("\{\"pond\":{first_version}}") == Save { pond: sample().pond, shelf: empty_shelf }
}

test "a save from before there were jars, with every note of its day, has 9 of 10" with test_tabs {
  finds = Goal.all[..9].map(goal => Find { goal, globe_id: 0 })
  today = encode(Save { pond: Pond(), notebook: Notebook { finds } })
  before =
    today.replace(`"first_id":0,`, "").replace(`,"shelf":[null,null,null,null,null,null]`, "")
  expect not before.contains("shelf") and not before.contains("first_id")
  tab = visit_paused(before)
  tab.click("Field notes")
  expect tab.texts(css(".tally")) == ["9 of 10 seen"] and tab.count(css(".toast")) == 0
  expect tab.texts(css(".goals h2"))[9] == "An heirloom"
  tab.click("Jars")
  expect tab.count(css(".vacancy")) == 6
}

test "a save from before putting back was recorded loads whole" with test_tabs {
  tab = visit_paused(two_jars)
  expect tab.count(css(".toast")) == 0 and trail(tab)[0] == "Tamara" and has_swimmers(tab, 2)
  tab.click("Field notes")
  expect tab.texts(css(".found h2"))
    == ["An opening · seen with Tamessa", "A racer · seen with Osilda"]
  tab.click("Diary")
  expect tab.has_text(css(".diary"), "Osilda")
  tab.click("Jars")
  expect names_shown(tab)[..3] == ["Marina", "Osilda", "Empty"]
}

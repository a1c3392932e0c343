// What a visit starts with, from a sound save or a damaged one.
import json
import test_tabs { css, wait }
import ../notebook/notebook { Find, Notebook }
import ../pond/pond { Pond }
import ../saves { encode }
import ../testing/samples { first_stock, sample, save_of }
import ../testing/visitor {
  last_notice, line, names_shown, number, saved_in, trail, visit, visit_having_kept, visit_paused,
}

with test_tabs

test "a later visit shows what an earlier one made" {
  var earlier = Pond()
  earlier.water.brightness = 0
  while earlier.followed().generation < 3 {
    earlier.water.add_pinch(earlier.followed().position)
    earlier.advance(5.0)
  }

  tab = visit_paused(encode(Save { pond: earlier }))
  expect line(tab)[0] == "Mother Fenis"
  expect tab.texts(css(".daughter .fixed")) == ["Buds , fixed 8 buds dim, rich"]
  expect tab.texts(css(".swimmer .fixed.of-daughter")) == ["Size , fixed 1,000 cells dim, rich"]
}

test "nothing is said of damage when the save is sound, or when there's none yet" {
  tab = if each(true, false) { visit_paused(encode(sample())) } else { visit() }
  expect tab.count(css(".toast"), showing: "couldn’t be read") == 0
}

test "saved text that's damaged, or that breaks the rules, gives a fresh drop" {
  var tended = Pond()
  _ = tended.follow(31)
  text = encode(Save { pond: tended })
  tab = visit_paused(
    each(
      text.first_bytes(500),
      text.replace(`"stage":"granddaughter"`, `"stage":"swimmer"`),
      text.replace(`"id":7,`, `"id":6,`),
      text.replace(`"next_id":`, `"next_id":0,"was":`),
      `{"pond":{"swimmers":[],"next_id":0}}`,
    )
  )
  expect line(tab)[0] == "Mother Marina"
}

test "a damaged drop doesn't take the field notes and the diary with it, and the keeper is told" {
  var written = Notebook { finds: [Find { goal: :racer, globe_id: 0 }] }
  written.record(Pond().followed())
  tab = visit_paused(encode(Save { pond: Pond(), notebook: written }).replace(`"id":7,`, `"id":6,`))
  tab.click("Field notes")
  expect tab.texts(css(".found h2")) == ["A racer · seen with Marina"]
  expect tab.has_text(css(".toast"), "couldn’t be read")
  tab.click("Resume")
  wait(1s)
  expect saved_in(tab).notebook == written
  expect tab.stored(:local, "drop.unread")?.contains(`"racer"`) == true
}

test "a damaged notebook doesn't take the globes with it" {
  tab = visit_paused(encode(sample()).replace(`"racer"`, `"moss"`))
  expect tab.has_text(css(".toast"), "couldn’t be read")
  tab.type("Lamp brightness", "5")
  tab.hide()
  expect saved_in(tab).pond.swimmers == sample().pond.swimmers
}

test "a saved number that the page could never have reached doesn't stop it" {
  (sound, wrong) = each(
    (`"since_moment":0,"moments":0`, `"since_moment":0,"moments":72057594037927934`),
    (`"age":7.5,"birth_radius":0`, `"age":0,"birth_radius":-50`),
  )
  text = encode(Save { pond: Pond() })
  expect text.contains(sound)
  tab = visit_paused(text.replace(sound, wrong))
  tab.click("Resume")
  wait(1s)
  filled = number(tab, ".room strong")
  wait(1s)
  expect number(tab, ".room strong") > filled
}

test "a jar whose mother is a daughter short is refused, and all else stays" {
  var save = json.parse(encode(save_of(first_stock(kept: 3)))).tree()
  _ = save.remove_at(["shelf", "1", "swimmer", "globe", "young", "2"])
  tab = visit_paused(save.json())
  expect last_notice(tab)
    == "Part of what was saved couldn’t be read, so it starts afresh. Jar 2 is empty."
  tab.click("Jars")
  expect names_shown(tab) == ["Marina", "Empty", "Tamara", "Empty", "Empty", "Empty"]
  expect trail(tab)[0] == "Haluna"
}

test "two jars whose mothers' ids were changed are both named as lost, and the one between stays" {
  tab = visit_having_kept(0)
  for _ in 0..3 { tab.press("j") }
  text = tab.stored(:local, "drop") else panic("nothing is saved")
  edited = text.replace(`"id":0,`, `"id":999,`).replace(`"id":31,`, `"id":998,`)
  tab.store(:local, "drop", edited, is_heard: false)
  tab.reload()
  expect last_notice(tab)
    == "Part of what was saved couldn’t be read, so it starts afresh. Jar 1 is empty. Jar 3 is empty."
  tab.click("Jars")
  expect names_shown(tab) == ["Empty", "Osilda", "Empty", "Empty", "Empty", "Empty"]
  expect trail(tab)[0] == "Haluna"
}

// A mother who has been put back, in a crowded drop.
import test_tabs { BrowserTab, wait }
import ./pond/pond { Departure }
import ./saves { decode, encode }
import ./testing/samples { first_stock, kept_of, two_jars }
import ./testing/visitor { choose, has_swimmers, pond_in, saved_in, trail, visit_paused }
import ./words/names { name_of }

with test_tabs

// Marina was kept from the first drop, which has since run for 80 seconds.
fn visit_crowd() -> BrowserTab {
  var stock = first_stock(kept: 1)
  for _ in 0..320 { stock.advance(0.25) }
  tab = visit_paused(encode(kept_of(stock)))
  expect trail(tab)[0] == "Tamessa" and has_swimmers(tab, 12)
  tab
}

fn names_in(tab: BrowserTab) -> List<Text> { pond_in(tab).swimmers.map(it => name_of(it.globe.id)) }

// The page runs for two seconds. The rest of her life is played from its save, which is quicker.
fn resume_and_expect_marina_to_open(tab: BrowserTab) {
  tab.click("Resume")
  wait(2s)
  var pond = pond_in(tab)
  expect pond.swimmers.any(it => it.globe.id == 0)
  var last = List<Departure>()
  while pond.swimmers.any(it => it.globe.id == 0) { last = pond.advance(0.1) }
  expect last.any(gone => gone.swimmer.globe.id == 0 and gone.fate == :opened)
  expect (pond.swimmers + last.map(gone => gone.swimmer)).count(it => it.mother_id == 0) == 5
}

test "Marina and Tamessa are both put back in a crowd, and Marina stays until she opens" {
  set_time_limit(120s)
  tab = visit_crowd()
  tab.press("j")
  for step in ["Jars", "Put back Marina, jar 1", "Put back Tamessa, jar 2"] { tab.click(step) }
  expect has_swimmers(tab, 13)
  resume_and_expect_marina_to_open(tab)
  expect has_swimmers(tab, 12) and names_in(tab).has("Tamessa")
  tab.click("Hurry")
  wait(8s)
  expect not names_in(tab).has("Marina")
  expect saved_in(tab).notebook.diary.all(entry => entry.name != "Marina")
}

test "she stays while another is followed, after a reload, and far from the lamp" {
  set_time_limit(120s)
  tab = visit_crowd()
  for step in ["Jars", "Put back Marina, jar 1"] { tab.click(step) }
  choose(tab, ["Tamessa"])
  tab.reload()
  tab.set_frame_rate(4)
  if each(false, true) {
    at = saved_in(tab).pond.swimmers.first_where(it => it.globe.id == 0)?.position
      else panic("gone")
    for _ in 0..23 {
      tab.press(if at.x > 0.0 { "left" } else { "right" })
    }
  }

  expect trail(tab)[0] == "Tamessa"
  resume_and_expect_marina_to_open(tab)
}

test "a family from an older save's jar stays in a crowd too" {
  set_time_limit(120s)
  tab = visit_paused(two_jars)
  tab.click("Jars")
  var later = decode(two_jars) else panic("the page has just read it")
  while later.pond.swimmers.size < 12 { later.pond.advance(1.0) }
  tab.store(:local, "drop", encode(later))
  followed = trail(tab)[0]
  tab.click("Put back Marina, jar 1")
  choose(tab, [followed])
  tab.reload()
  tab.set_frame_rate(4)
  resume_and_expect_marina_to_open(tab)
}

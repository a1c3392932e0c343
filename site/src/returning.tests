// A mother who has been put back, in a crowded drop.
import test_tabs { BrowserTab, role, wait }
import ./keeping { choose }
import ./pond/pond { Pond }
import ./saves { encode, kept_of }
import ./shelf/stock { first_stock }
import ./views/jars { trail }
import ./visitor { saved_in, visit_with }
import ./words/names { name_of }

with test_tabs

// Marina was kept from the first drop, which has since run for 80 seconds.
fn visit_crowd() -> BrowserTab {
  var stock = first_stock(kept: 1)
  for _ in 0..320 { stock.advance(0.25) }
  tab = visit_with(encode(kept_of(stock)))
  expect trail(tab)[0] == "Tamessa" and has_swimmers(tab, 12)
  tab
}

fn has_swimmers(tab: BrowserTab, count: Int) -> Bool {
  tab.is_visible(role(:img, "A drop of pond water with {count} swimmers"))
}

// The drop is saved as it's hidden.
fn pond_of(tab: BrowserTab) -> Pond {
  tab.hide()
  tab.show()
  saved_in(tab).pond
}

fn names_in(tab: BrowserTab) -> List<Text> { pond_of(tab).swimmers.map(it => name_of(it.globe.id)) }

// Runs the drop until Marina is no longer in it, and by then her five daughters have to be.
fn expect_marina_to_open(tab: BrowserTab) {
  while names_in(tab).has("Marina") { wait(250ms) }
  expect pond_of(tab).swimmers.count(it => it.mother_id == 0) == 5
  expect saved_in(tab).notebook.diary.all(entry => entry.name != "Marina")
}

test "Marina and Tamessa are both put back in a crowd, and Marina stays until she opens" {
  set_time_limit(120s)
  tab = visit_crowd()
  tab.press("j")
  for step in ["Jars", "Put back Marina, jar 1", "Put back Tamessa, jar 2"] { tab.click(step) }
  expect has_swimmers(tab, 13)
  tab.click("Resume")
  wait(2s)
  expect has_swimmers(tab, 12) and names_in(tab).has("Marina") and names_in(tab).has("Tamessa")
  expect_marina_to_open(tab)
}

test "she stays while another is followed, after a reload, and far from the lamp" {
  set_time_limit(120s)
  tab = visit_crowd()
  for step in ["Jars", "Put back Marina, jar 1"] { tab.click(step) }
  choose(tab, ["Tamessa"])
  tab.reload()
  tab.set_frame_rate(4)
  if each(false, true) {
    at = saved_in(tab).pond.swimmers.first_where(it => it.globe.id == 0)?.position
      else panic("gone")
    for _ in 0..23 {
      tab.press(if at.x > 0.0 { "left" } else { "right" })
    }
  }

  tab.click("Resume")
  expect trail(tab)[0] == "Tamessa"
  expect_marina_to_open(tab)
}

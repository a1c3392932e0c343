// How the page tests open the page, use it and read it. sight.tests has how they read the picture.
import test_tabs { BrowserTab, css, open_blank_tab, open_tab, role, wait }
import ../pond/pond { Pond }
import ../saves { Save, decode, encode }
import ./samples { filled_to, first_stock, names_on, save_of }

// The panel's tabs.
pub const papers: List<Text> = ["Traits", "Family", "Field notes", "Diary", "Jars"]

// Opening the page.

// Four frames a second is the fewest at which the pond keeps up with the clock.
pub fn visit(browser: Str = "tab") -> BrowserTab {
  tab = open_tab("/", browser: browser)
  tab.set_frame_rate(4)
  tab
}

// Opens the page paused, as it is for someone who prefers little motion. It's on this saved text,
// or else on whatever the browser already has.
pub fn visit_paused(saved: Str? = none, by_touch: Bool = false) -> BrowserTab {
  tab = open_blank_tab()
  if by_touch { tab.add_touch_screen() }
  tab.set_reduced_motion(true)
  if saved is some(text) { tab.store(:local, "drop", text) }
  tab.visit("/")
  tab.set_frame_rate(4)
  tab
}

// The drop of a first visit, paused at once, with the camera settled on Marina.
pub fn visit_first_drop(
  width: Int = 1280,
  height: Int = 800,
  by_touch: Bool = false,
) -> BrowserTab {
  tab = visit_paused(encode(Save { pond: Pond() }), by_touch: by_touch)
  tab.resize(width, height)
  wait(4s)
  tab
}

// The first drop, paused, once this many have been kept.
pub fn visit_having_kept(count: Int) -> BrowserTab {
  visit_paused(encode(save_of(first_stock(kept: count))))
}

// The first drop, paused, once Marina is this full.
pub fn visit_filled_to(percent: Int, by_touch: Bool = false) -> BrowserTab {
  visit_paused(encode(Save { pond: filled_to(percent) }), by_touch: by_touch)
}

// The Jars tab, once Marina has been kept from the first drop with Brenette and Ondony chosen.
pub fn keep_marina_by_ondony() -> BrowserTab {
  tab = visit_having_kept(0)
  choose(tab, ["Brenette", "Ondony"])
  tab.press("j")
  tab.click("Jars")
  tab
}

// Using it.

pub fn choose(tab: BrowserTab, names: [Str]) {
  tab.click("Family")
  for name in names { tab.click(css("[role=treeitem]", showing: name)) }
}

pub fn tap_at(tab: BrowserTab, x: F64, y: F64) {
  tab.point_at(css("canvas"), x, y)
  tab.pointer_down()
  tab.pointer_up()
}

// What to click to pick this under "Keep her at".
pub fn mark_clicks(choice: Str) -> List<Text> { [css("#mark"), role(:menuitemradio, choice)] }

pub fn pick_mark(tab: BrowserTab, choice: Str) {
  for target in mark_clicks(choice) { tab.click(target) }
}

// Reading what it shows.

pub fn line(tab: BrowserTab) -> List<Text> { tab.texts(css(".generation h2")) }

// The number that an element's text begins with, as in "2,800 cells" or "64%".
pub fn number(tab: BrowserTab, selector: Str) -> Int {
  [text] = tab.texts(css(selector)) else panic("{selector} doesn't match just one element")
  text.replace(",", "").replace("%", " ").cut(' ').0.to_int() else panic("{text} isn't a number")
}

// The mother, daughter and granddaughter on the trail.
pub fn trail(tab: BrowserTab) -> List<Text> { tab.texts(css(".trail button"))[1..] }

pub fn zoomed_on(tab: BrowserTab) -> List<Text> { tab.texts(css(".trail [aria-pressed=true]")) }

pub fn has_swimmers(tab: BrowserTab, count: Int) -> Bool {
  tab.is_visible(role(:img, "A drop of pond water with {count} swimmers"))
}

pub fn last_notice(tab: BrowserTab) -> Text {
  (tab.texts(css(".toast")).first() else "").replace(" ×", "")
}

pub fn mark_shown(tab: BrowserTab) -> Text { tab.texts(css("#mark")).join("") }

pub fn names_shown(tab: BrowserTab) -> List<Text> { tab.texts(css(".jar :is(h2, .vacancy)")) }

pub fn figures_of(tab: BrowserTab, number: Int) -> List<Text> {
  tab.texts(css(".jar[aria-label='Jar {number}'] .figures li"))
}

// Reading what it has saved.

pub fn saved_in(tab: BrowserTab) -> Save {
  text = tab.stored(:local, "drop") else panic("nothing is saved")
  decode(text) else panic("what's saved can't be read")
}

pub fn saved_jars(tab: BrowserTab) -> List<Text> { names_on(saved_in(tab).shelf) }

// The drop as it is just now. Hiding the tab has it saved.
pub fn pond_in(tab: BrowserTab) -> Pond {
  tab.hide()
  tab.show()
  saved_in(tab).pond
}

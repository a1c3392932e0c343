// What the page tests share.
import test_tabs { BrowserTab, css, open_blank_tab, open_tab, wait }
import ./life/care { Percent }
import ./life/globe { Globe }
import ./pond/geometry { Vector }
import ./pond/pond { Pond, SavedPond }
import ./pond/swimmer { Swimmer }
import ./pond/water { Water }
import ./saves { Kept, decode, encode }

// Four frames a second is the fewest at which the pond keeps up with the clock.
pub fn visit(browser: Str = "tab") -> BrowserTab {
  tab = open_tab("/", browser: browser)
  tab.set_frame_rate(4)
  tab
}

// Opens the page on this saved text, and paused, as it is for someone who prefers little motion.
pub fn visit_with(saved: Str, by_touch: Bool = false) -> BrowserTab {
  tab = open_blank_tab()
  if by_touch { tab.add_touch_screen() }
  tab.set_reduced_motion(true)
  tab.store(:local, "drop", saved)
  tab.visit("/")
  tab.set_frame_rate(4)
  tab
}

// The drop of a first visit, paused at once, with the camera settled on Marina.
pub fn visit_first_drop(
  width: Int = 1280,
  height: Int = 800,
  by_touch: Bool = false,
) -> BrowserTab {
  tab = visit_with(encode(Kept { pond: Pond() }), by_touch: by_touch)
  tab.resize(width, height)
  wait(4s)
  tab
}

pub fn saved_in(tab: BrowserTab) -> Kept {
  text = tab.stored(:local, "drop") else panic("nothing is saved")
  decode(text) else panic("what's saved can't be read")
}

// A drop in which someone will open in between one and two seconds.
pub fn about_to_open(is_watched: Bool) -> Pond {
  var tended = Pond()
  if not is_watched { _ = tended.watch(tended.swimmers[3].globe.id) }
  just_before_opening(tended)
}

pub fn just_before_opening(pond: Pond) -> Pond {
  var tended = copy pond, ahead = copy pond
  ahead.advance(1.0)
  while ahead.advance(1.0).is_empty() { tended.advance(1.0) }
  tended
}

// A drop with only this swimmer, full grown, in the dark.
pub fn alone(globe: Globe, at: Vector = Vector { x: -250.0 }) -> Pond {
  var water = Water()
  water.brightness = 0
  saved = SavedPond { water, swimmers: [Swimmer.wild(globe, at)], next_id: 10_000 }
  Pond.from_stand_in(saved) else panic("she should have opened")
}

pub fn wild(buds: Percent, size: Percent, first_id: Size = 0) -> Globe {
  var next_id = first_id
  Globe.wild(buds, size, edit next_id)
}

pub fn line(tab: BrowserTab) -> List<Text> { tab.texts(css(".generation h2")) }

// The number that an element's text begins with, as in "2,800 cells" or "64%".
pub fn number(tab: BrowserTab, selector: Str) -> Int {
  [text] = tab.texts(css(selector)) else panic("{selector} doesn't match just one element")
  text.replace(",", "").replace("%", " ").cut(' ').0.to_int() else panic("{text} isn't a number")
}

pub fn zoomed_on(tab: BrowserTab) -> List<Text> { tab.texts(css(".trail [aria-pressed=true]")) }

pub fn tap_at(tab: BrowserTab, x: F64, y: F64) {
  tab.point_at(css("canvas"), x, y)
  tab.pointer_down()
  tab.pointer_up()
}

// A paused view of the whole drop. The canvas is 896 by 800, so its middle is at (448, 400) and a
// unit of the drop is 400 / 1040 of a pixel.
pub fn visit_still_drop() -> BrowserTab {
  tab = visit()
  tab.click("Pause")
  tab.click("Drop")
  wait(2s)
  tab
}

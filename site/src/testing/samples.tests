// The globes, drops and saves that tests start from. Nothing here needs a page.
import json
import ../life/care { Percent }
import ../life/globe { Globe }
import ../notebook/goals { Goal }
import ../notebook/notebook { Find, Notebook }
import ../pond/geometry { Vector }
import ../pond/pond { Pond, SavedPond }
import ../pond/swimmer { Swimmer }
import ../pond/water { Water }
import ../saves { Save }
import ../shelf/jar { Jar, Shelf, empty_shelf }
import ../shelf/stock { Stock }
import ../words/names { name_of }

// One family of thirteen, as the first version of the page saved its drop.
pub const first_version: Str = embed "golden/first_version.json"

// Marina and Osilda are in jars, as the page saved them before it recorded who was put back.
pub const two_jars: Str = embed "golden/two_jars.json"

pub fn wild(buds: Percent = 34, size: Percent = 40, first_id: Size = 0) -> Globe {
  var next_id = first_id
  Globe.wild(buds, size, edit next_id)
}

// She has the longest name, and the most of every trait. Names repeat every 696 ids.
pub fn quilanthe(namesake: Size = 0) -> Globe {
  var mother = wild(100, 100, first_id: 164 + 696 * namesake)
  while mother.power() < 100 { mother.live_a_moment(100, 0) }
  mother
}

// A drop with only this swimmer, full grown, in the dark.
pub fn alone(globe: Globe, at: Vector = Vector { x: -250.0 }) -> Pond {
  var water = Water()
  water.brightness = 0
  saved = SavedPond { water, swimmers: [Swimmer.wild(globe, at)], next_id: 10_000 }
  Pond.from_stand_in(saved) else panic("she should have opened")
}

// The first drop, once Marina is this full.
pub fn filled_to(percent: Int) -> Pond {
  var pond = Pond()
  while pond.followed().globe.percent_full() < percent { pond.advance(0.1) }
  pond
}

// This drop, once its next opening is a second away, or up to one `step` more.
pub fn just_before_opening(pond: Pond, step: F64 = 1.0) -> Pond {
  var tended = copy pond, ahead = copy pond
  ahead.advance(1.0)
  while ahead.advance(step).is_empty() { tended.advance(step) }
  tended
}

// A drop in which someone will open in between one and two seconds.
pub fn about_to_open(is_followed: Bool) -> Pond {
  var tended = Pond()
  if not is_followed { _ = tended.follow(tended.swimmers[3].globe.id) }
  just_before_opening(tended)
}

// The first drop, once this many have been kept. They go in the order Marina, Osilda, Tamara.
pub fn first_stock(kept: Int = 0) -> Stock {
  var stock = Stock.of(Pond()) else panic("an empty shelf suits any drop")
  for _ in 0..kept {
    _ = stock.keep(0) catch _ { panic("there are only four") }
  }

  stock
}

pub fn jar_at(stock: Stock, place: Int) -> Jar { stock.shelf[place] else panic("it's empty") }

// The mother in each jar, or "" for one that's empty.
pub fn names_on(shelf: Shelf) -> List<Text> {
  shelf.map(jar => jar.map(it => name_of(it.swimmer.globe.id)) else "")
}

pub const no_jars: List<Text> = ["", "", "", "", "", ""]
pub const only_marina: List<Text> = ["Marina", "", "", "", "", ""]

// Every field note has been earned, with Marina, apart from `lacking`. That one is then the hint.
pub fn full_notebook(lacking: Goal? = none) -> Notebook {
  earned = Goal.all.filter(goal => goal != lacking)
  Notebook { finds: earned.map(goal => Find { goal, globe_id: 0 }) }
}

pub fn save_of(stock: Stock) -> Save { Save { pond: stock.pond, shelf: stock.shelf } }

// One family with a pinch of nutrients, a field note and an entry in the diary.
pub fn sample() -> Save {
  pond = json.decode<Pond>(first_version)
  var notebook = Notebook { finds: [Find { goal: :racer, globe_id: 6 }] }
  notebook.record(pond.followed())
  Save { pond, notebook }
}

// Six of the largest families, all with the longest name and a star on every figure.
pub fn fullest_shelf() -> Save {
  var shelf = empty_shelf
  for place in 0..6 {
    shelf[place] = Jar(Swimmer.wild(quilanthe(place), Vector {}), 0, place)
  }

  Save { pond: Pond(5036), shelf }
}

// What's saved from one visit to the next, and how it's written and read.
import json { Json }
import ./life/globe { Globe, id_cycle }
import ./notebook/notebook { Notebook }
import ./pond/pond { Pond }
import ./pond/roster { are_ids_sound }
import ./pond/swimmer { Swimmer }
import ./pond/water { drop_radius }
import ./shelf/jar { Jar, Shelf, empty_shelf, jar_count, swimmers_on }
import ./shelf/stock { Stock }

// A save with a larger number has been damaged. The drop's fastest counter would take decades of
// hurrying to get here, and from here it's centuries more to an overflow.
const largest_number = 1e12

// No time passes in between.
pub data Save {
  pond: Pond,
  notebook: Notebook = Notebook {},
  shelf: Shelf = empty_shelf,
  // A mark isn't saved, but another tab only hears of a save that differs from the last.
  marks_set: Size = 0,
}

pub Save is Json

pub fn encode(save: Save) -> Text {
  json.encode_deep(save) catch _ { panic("globes are only three deep") }
}

pub fn decode(text: Str) -> Save? {
  saved = json.parse(text) catch _ { return none }
  save = try read_from<Save>(saved.root())
  if swimmers_on(save.shelf).all(can_be_drawn) and suits(save.pond, save.shelf) {
    save
  } else {
    none
  }
}

// What's left of a text that `decode` refused. Each part that's damaged starts afresh.
pub fn salvage(text: Str) -> Save {
  saved = json.parse(text) catch _ { return Save { pond: Pond() } }
  shelf = sound_jars(saved.at("shelf"))
  Save {
    // A jar's checksum vouches for its ids, so if they clash with the drop's, the drop is at fault.
    pond: if read_from<Pond>(saved.at("pond")) is some(pond) and suits(pond, shelf) {
      pond
    } else {
      first_drop_beside(shelf)
    },
    notebook: read_from<Notebook>(saved.at("notebook")) else Notebook {},
    shelf,
  }
}

// The places of the jars that had something in them, and that `salvage` leaves empty.
pub fn lost_jars(text: Str) -> List<Int> {
  saved = json.parse(text) catch _ { return [] }
  shelf = sound_jars(saved.at("shelf"))
  List
    .filled_by(jar_count, place => place)
    .filter(place => shelf[place] is none and saved.at("shelf").item(place).has_value())
}

fn sound_jars(saved: json.Node) -> Shelf {
  var shelf = empty_shelf
  for place in 0..jar_count {
    jar = read_from<Jar>(saved.item(place)) else continue
    so_far = swimmers_on(shelf) + [jar.swimmer]
    if can_be_drawn(jar.swimmer) and are_ids_sound(so_far, next_id_after(so_far)) {
      shelf[place] = jar
    }
  }

  shelf
}

// Its globes are twins of a first visit's, with ids that come after any on the shelf.
fn first_drop_beside(shelf: Shelf) -> Pond {
  Pond(next_id_after(swimmers_on(shelf)).ceil_div(id_cycle) * id_cycle)
}

fn next_id_after(swimmers: [Swimmer]) -> Size {
  swimmers.map(swimmer => last_id_within(swimmer.globe) + 1).max() else 0
}

fn last_id_within(globe: Globe) -> Size {
  max(globe.id, globe.young.map(child => last_id_within(child)).max() else 0)
}

fn suits(pond: Pond, shelf: Shelf) -> Bool {
  pond.swimmers.all(can_be_drawn) and Stock.of(pond, shelf: shelf) is not none
}

fn read_from<T: Json + Owned>(saved: json.Node) -> T? {
  if not has_modest_numbers(saved) { return none }
  saved.decode<T>(accepts_non_finite: false) catch _ { none }
}

fn has_modest_numbers(saved: json.Node) -> Bool {
  match saved.value() {
    :number(digits) => digits.to_float() is some(number) and number.abs() <= largest_number
    :list(items) => items.all(item => has_modest_numbers(item))
    :object(members) => members.all(member => has_modest_numbers(member.value))
    else => true
  }
}

// The painter and the camera divide by a swimmer's width, and she has to fit in the drop.
fn can_be_drawn(swimmer: Swimmer) -> Bool { 1.0 <= swimmer.circle().radius < drop_radius }

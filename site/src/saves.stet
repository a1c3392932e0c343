// What's kept from one visit to the next, and how it's written and read.
import json { Json }
import ./notebook/notebook { Notebook }
import ./pond/pond { Pond }
import ./pond/water { drop_radius }

// A save with a larger number has been damaged. The drop's fastest counter would take decades of
// hurrying to get here, and from here it's centuries more to an overflow.
const largest_number = 1e12

// No time passes in between.
pub data Kept { pond: Pond, notebook: Notebook = Notebook {} }
pub Kept is Json

pub fn encode(value: Kept) -> Text {
  json.encode_deep(value) catch _ { panic("globes are only three deep") }
}

pub fn decode(text: Str) -> Kept? {
  saved = json.parse(text) catch _ { return none }
  kept = try read_from<Kept>(saved.root())
  if can_be_drawn(kept.pond) { kept } else { none }
}

// What's left of a text that `decode` refused. The half that's damaged starts afresh.
pub fn salvage(text: Str) -> Kept {
  saved = json.parse(text) catch _ { return Kept { pond: Pond() } }
  Kept {
    pond: if read_from<Pond>(saved.at("pond")) is some(pond) and can_be_drawn(pond) {
      pond
    } else {
      Pond()
    },
    notebook: read_from<Notebook>(saved.at("notebook")) else Notebook {},
  }
}

fn read_from<T: Json + Owned>(saved: json.Node) -> T? {
  if not has_modest_numbers(saved) { return none }
  saved.decode<T>(accepts_non_finite: false) catch _ { none }
}

fn has_modest_numbers(saved: json.Node) -> Bool {
  match saved.value() {
    :number(digits) => digits.to_float() is some(number) and number.abs() <= largest_number
    :list(items) => items.all(item => has_modest_numbers(item))
    :object(members) => members.all(member => has_modest_numbers(member.value))
    else => true
  }
}

// The painter and the camera divide by a swimmer's width, and she has to fit in the drop.
fn can_be_drawn(pond: Pond) -> Bool {
  pond.swimmers.all(swimmer => 1.0 <= swimmer.circle().radius < drop_radius)
}

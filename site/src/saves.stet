// What's kept from one visit to the next, and how it's written and read.
import json { Json }
import ./notebook/notebook { Notebook }
import ./pond/pond { Pond }

// No time passes in between.
pub data Kept { pond: Pond, notebook: Notebook = Notebook {} }
pub Kept is Json

pub fn encode(value: Kept) -> Text {
  json.encode_deep(value) catch _ { panic("globes are only three deep") }
}

pub fn decode(text: Str) -> Kept? { json.try_decode<Kept>(text) }

// What's left of a text that `decode` refused. The half that's damaged starts afresh.
pub fn salvage(text: Str) -> Kept {
  Kept {
    pond: half_of<Pond>(text, "pond") else Pond(),
    notebook: half_of<Notebook>(text, "notebook") else Notebook {},
  }
}

fn half_of<T: Json + Owned>(text: Str, name: Str) -> T? {
  json.parse(text).at(name).decode<T>() catch _ { none }
}

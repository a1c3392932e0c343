// What's kept from one visit to the next, and how it's written and read.
import json { Json }
import ./notebook/notebook { Notebook }
import ./pond/pond { Pond }

// No time passes in between.
pub data Kept { pond: Pond, notebook: Notebook = Notebook {} }
pub Kept is Json

pub fn encode(value: Kept) -> Text {
  json.encode_deep(value) catch _ { panic("globes are only three deep") }
}

pub fn decode(text: Str) -> Kept? { json.try_decode<Kept>(text) }

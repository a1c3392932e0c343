import json { Tree }
import ./notebook/notebook { Find }

const first_version: Str = embed "pond/golden/first_version.json"

// One family with a pinch of nutrients, a field note and an entry in the diary.
pub fn sample() -> Kept {
  pond = json.decode<Pond>(first_version)
  var notebook = Notebook { finds: [Find { goal: :racer, globe_id: 6 }] }
  notebook.record(pond.watched().globe)
  Kept { pond, notebook }
}

// The saves that have `value` in place of one field, at any depth of the part that's named.
fn damaged(kept: Kept, part: Str, value: Str) -> List<Text> {
  whole = json.parse(encode(kept)).tree()
  sound = whole.get(part) else panic("a save has no {part}")
  with_one_replaced(sound, json.parse(value).tree())
    .map(changed => with_field(whole, part, changed).json())
}

// The first item of a list stands for the others.
fn with_one_replaced(tree: Tree, value: Tree) -> List<Tree> {
  var found: List<Tree> = [value]
  if tree is :object(members) {
    for i, name in members.names {
      for changed in with_one_replaced(members.values[i], value) {
        found.push(with_field(tree, name, changed))
      }
    }
  }

  if tree is :list(items) and items.first() is some(first) {
    for changed in with_one_replaced(first, value) { found.push(:list([changed] + items[1..])) }
  }

  found
}

fn with_field(take object: Tree, name: Str, value: Tree) -> Tree {
  _ = object.put(name, value)
  object
}

expect decode(encode(sample())) == sample()

const junk: List<Text> = ["-1", `"moss"`, "null", "[]"]

fn restored_from(text: Str) -> Kept { decode(text) else salvage(text) }

test "whatever is wrong with a saved drop, the notebook is kept" {
  kept = sample()
  for text in damaged(kept, "pond", junk[each(0..junk.size)]) {
    expect restored_from(text).notebook == kept.notebook
  }
}

test "whatever is wrong with a saved notebook, the drop is kept" {
  kept = sample()
  for text in damaged(kept, "notebook", junk[each(0..junk.size)]) {
    expect restored_from(text).pond == kept.pond
  }
}

import json { Tree }
import ./notebook/notebook { Find }
import ./pond/camera { Camera, Viewport }

const first_version: Str = embed "pond/golden/first_version.json"

// One family with a pinch of nutrients, a field note and an entry in the diary.
pub fn sample() -> Kept {
  pond = json.decode<Pond>(first_version)
  var notebook = Notebook { finds: [Find { goal: :racer, globe_id: 6 }] }
  notebook.record(pond.watched())
  Kept { pond, notebook }
}

// The saves that have `value` in place of one field, at any depth of the part that's named.
fn damaged(kept: Kept, part: Str, value: Str) -> List<Text> {
  whole = json.parse(encode(kept)).tree()
  sound = whole.get(part) else panic("a save has no {part}")
  with_one_replaced(sound, json.parse(value).tree())
    .map(changed => with_field(whole, part, changed).json())
}

// The first item of a list stands for the others.
fn with_one_replaced(tree: Tree, value: Tree) -> List<Tree> {
  var found: List<Tree> = [value]
  if tree is :object(members) {
    for i, name in members.names {
      for changed in with_one_replaced(members.values[i], value) {
        found.push(with_field(tree, name, changed))
      }
    }
  }

  if tree is :list(items) and items.first() is some(first) {
    for changed in with_one_replaced(first, value) { found.push(:list([changed] + items[1..])) }
  }

  found
}

fn with_field(take object: Tree, name: Str, value: Tree) -> Tree {
  _ = object.put(name, value)
  object
}

expect decode(encode(sample())) == sample()

const junk: List<Text> = ["-1", `"moss"`, "null", "[]"]

fn restored_from(text: Str) -> Kept { decode(text) else salvage(text) }

test "whatever is wrong with a saved drop, the notebook is kept" {
  kept = sample()
  for text in damaged(kept, "pond", junk[each(0..junk.size)]) {
    expect restored_from(text).notebook == kept.notebook
  }
}

test "whatever is wrong with a saved notebook, the drop is kept" {
  kept = sample()
  for text in damaged(kept, "notebook", junk[each(0..junk.size)]) {
    expect restored_from(text).pond == kept.pond
  }
}

// The sample a second before her opening, or just after it, with a newborn to follow.
fn near_an_opening(has_opened: Bool) -> Kept {
  var kept = sample(), ahead = sample().pond
  ahead.advance(1.0)
  while ahead.advance(0.1).is_empty() { kept.pond.advance(0.1) }
  if has_opened { kept.pond = ahead }
  kept
}

// A canvas throws at a negative radius, or at a gradient that isn't finite.
fn expect_can_be_drawn(pond: Pond) {
  circles = pond.swimmers.map(swimmer => swimmer.circle()) + pond.line_circles()
  for level in 0..=3 {
    var camera = Camera(pond)
    camera.go_to(F64(level))
    camera.follow(pond, 10.0)
    port = Viewport { shot: camera.shot, width: 800.0, height: 600.0 }
    expect port.to_pixels(pond.water.lamp).length().is_finite()
    for circle in circles.map(it => port.project(it)) {
      expect circle.radius > 0.0 and (circle.radius + circle.center.length()).is_finite()
    }
  }
}

const odd_numbers: List<Text> = [
  "0", "-50", "1e-300", "999999999999", "-999999999999", "72057594037927936",
  "9223372036854775807", "1e308", "-1e308", `"NaN"`, `"Infinity"`,
]

test "whatever number is put in a save, the page gets a drop that can be drawn, and lives on" {
  set_time_limit(120s)
  sound = near_an_opening(each(false, true))
  for text in damaged(sound, each("pond", "notebook"), odd_numbers[each(0..odd_numbers.size)]) {
    var kept = restored_from(text)
    (start, eaten) = (kept.pond.seconds, kept.pond.watched().globe.eaten)
    for _ in 0..4 {
      expect_can_be_drawn(kept.pond)
      kept.pond.advance(0.5)
    }

    kept.notebook.record(kept.pond.watched())
    expect kept.pond.seconds.is_near(start + 2.0, 0.01) and kept.pond.watched().globe.eaten != eaten
  }
}

test "a number is refused only past a trillion" {
  (moments, is_read) = each(("1000000000000", true), ("1000000000001", false))
  text = encode(sample()).replace(`"moments":1740`, "\"moments\":{moments}")
  expect (decode(text) is not none) == is_read
}

test "nothing that the page saves is refused, from the smallest newborns to the largest" {
  set_time_limit(120s)
  var kept = Kept { pond: Pond() }
  kept.pond.water.brightness = each(0, 100)
  while kept.pond.watched().generation < 5 {
    kept.pond.water.add_pinch(kept.pond.watched().position)
    if kept.pond.advance(0.1).any(gone => gone.was_watched) { expect decode(encode(kept)) == kept }
  }
}

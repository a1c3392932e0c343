import json { Tree }
import ./pond/camera { Camera, Viewport }
import ./pond/geometry { Vector }
import ./testing/samples { first_stock, just_before_opening, sample, save_of }
import ./words/names { name_of }

// The saves that have `value` in place of one field, at any depth of the part that's named.
fn damaged(save: Save, part: Str, value: Str) -> List<Text> {
  whole = json.parse(encode(save)).tree()
  sound = whole.get(part) else panic("a save has no {part}")
  with_one_replaced(sound, json.parse(value).tree())
    .map(changed => with_field(whole, part, changed).json())
}

// The first item of a list stands for the others.
fn with_one_replaced(tree: Tree, value: Tree) -> List<Tree> {
  var found: List<Tree> = [value]
  if tree is :object(members) {
    for i, name in members.names {
      for changed in with_one_replaced(members.values[i], value) {
        found.push(with_field(tree, name, changed))
      }
    }
  }

  if tree is :list(items) and items.first() is some(first) {
    for changed in with_one_replaced(first, value) { found.push(:list([changed] + items[1..])) }
  }

  found
}

fn with_field(take object: Tree, name: Str, value: Tree) -> Tree {
  _ = object.put(name, value)
  object
}

expect decode(encode(sample())) == sample()

const junk: List<Text> = ["-1", `"moss"`, "null", "[]"]

fn restored_from(text: Str) -> Save { decode(text) else salvage(text) }

test "whatever is wrong with a saved drop, the notebook is spared" {
  save = sample()
  for text in damaged(save, "pond", junk[each(0..junk.size)]) {
    expect restored_from(text).notebook == save.notebook
  }
}

test "whatever is wrong with a saved notebook, the drop is spared" {
  save = sample()
  for text in damaged(save, "notebook", junk[each(0..junk.size)]) {
    expect restored_from(text).pond == save.pond
  }
}

// A canvas throws at a negative radius, or at a gradient that isn't finite.
fn expect_can_be_drawn(pond: Pond) {
  circles = pond.swimmers.map(swimmer => swimmer.circle()) + pond.line_circles()
  for level in 0..=3 {
    var camera = Camera(pond)
    camera.go_to(F64(level))
    camera.glide(pond, 10.0)
    port = Viewport { shot: camera.shot, width: 800.0, height: 600.0 }
    expect port.to_pixels(pond.water.lamp).length().is_finite()
    for circle in circles.map(it => port.project(it)) {
      expect circle.radius > 0.0 and (circle.radius + circle.center.length()).is_finite()
    }
  }
}

const odd_numbers: List<Text> = [
  "0", "-50", "1e-300", "999999999999", "-999999999999", "72057594037927936",
  "9223372036854775807", "1e308", "-1e308", `"NaN"`, `"Infinity"`,
]

test "whatever number is put in a save, the page gets a drop that can be drawn, and lives on" {
  set_time_limit(120s)
  var sound = Save { ..sample(), pond: just_before_opening(sample().pond, step: 0.1) }

  // Just after the opening, there's a newborn to follow.
  if each(false, true) {
    while sound.pond.advance(0.1).is_empty() {}
  }

  for text in damaged(sound, each("pond", "notebook"), odd_numbers[each(0..odd_numbers.size)]) {
    var save = restored_from(text)
    (start, eaten) = (save.pond.seconds, save.pond.followed().globe.eaten)
    for _ in 0..4 {
      expect_can_be_drawn(save.pond)
      save.pond.advance(0.5)
    }

    save.notebook.record(save.pond.followed())
    expect save.pond.seconds.is_near(start + 2.0, 0.01)
      and save.pond.followed().globe.eaten != eaten
  }
}

test "a number is refused only past a trillion" {
  (moments, is_read) = each(("1000000000000", true), ("1000000000001", false))
  text = encode(sample()).replace(`"moments":1740`, "\"moments\":{moments}")
  expect (decode(text) is not none) == is_read
}

test "nothing that the page saves is refused, from the smallest newborns to the largest" {
  set_time_limit(120s)
  var save = Save { pond: Pond() }
  save.pond.water.brightness = each(0, 100)
  while save.pond.followed().generation < 5 {
    save.pond.water.add_pinch(save.pond.followed().position)
    if save.pond.advance(0.1).any(gone => gone.was_followed) { expect decode(encode(save)) == save }
  }
}

// Marina, Osilda and Tamara are in jars, Haluna is in the drop, and there's a field note.
fn three_jars() -> Save {
  Save { ..save_of(first_stock(kept: 3)), notebook: sample().notebook }
}

expect decode(encode(three_jars())) == three_jars()

// Ids 0 and 5 are in jar 1, 90 is in jar 2, and 101 and 105 are Haluna's family's.
const wrong_values: List<Text> = junk + ["0", "5", "90", "101", "105", "999999999999", "1e308"]

test "whatever is wrong with a saved drop or notebook, no jar is lost" {
  set_time_limit(120s)
  save = three_jars()
  for text in damaged(save, each("pond", "notebook"), wrong_values[each(0..wrong_values.size)]) {
    restored = restored_from(text)
    expect restored.shelf == save.shelf and lost_jars(text).is_empty()
    expect Stock.of(restored.pond, shelf: restored.shelf) is not none
  }
}

test "whatever is wrong with a saved jar, all else is spared, and the jar is refused or can be used" {
  set_time_limit(120s)
  save = three_jars()

  // The first of these has junk for a shelf, and the rest have it in the first jar.
  for text in damaged(save, "shelf", wrong_values[each(0..wrong_values.size)])[1..] {
    restored = restored_from(text)
    expect restored.pond == save.pond and restored.notebook == save.notebook
    expect restored.shelf[1..] == save.shelf[1..]
    var stock = Stock.of(restored.pond, shelf: restored.shelf) else panic("they don't suit")
    if restored.shelf[0] is some(jar) {
      expect stock.put_back(jar)
      stock.advance(0.5)
      expect_can_be_drawn(stock.pond)
    } else {
      expect lost_jars(text) == [0] or text.contains(`"shelf":[null,`)
    }
  }
}

test "junk for a shelf costs only the jars" {
  save = three_jars()
  text = damaged(save, "shelf", junk[each(0..junk.size)])[0]
  expect decode(text) is none and salvage(text) == Save { ..save, shelf: empty_shelf }
}

test "a jar is refused if its mother should have opened, or if it's a copy of an earlier one" {
  var save = three_jars()
  bulk = swimmers_on(save.shelf)[1].globe.young[0].bulk
  expect lost_jars(encode(save).replace("\"bulk\":{bulk},", `"bulk":2000000,`)) == [1]
  save.shelf[4] = save.shelf[0]
  expect decode(encode(save)) is none and salvage(encode(save)) == three_jars()
}

test "a drop that would give a jarred globe's id again is refused, and the jar isn't" {
  var stock = first_stock()
  _ = stock.follow(101)
  _ = stock.keep(0)
  text = encode(save_of(stock)).replace(`"next_id":122`, `"next_id":121`)
  expect decode(text) is none and salvage(text).shelf == stock.shelf
}

// All that can be seen of the swimmers, apart from their ids.
fn looks_of(pond: Pond) -> List<(Text, Int, Int, Vector)> {
  pond.swimmers.map(
    it => (name_of(it.globe.id), it.globe.power(), it.globe.brood_bulk(), it.position)
  )
}

test "the drop that takes a damaged one's place is the first drop again, and lives as that does" {
  var first = Pond(), again = salvage(damaged(three_jars(), "pond", "null")[0]).pond
  expect again.followed().globe.id != first.followed().globe.id
  for _ in 0..10 {
    expect looks_of(again) == looks_of(first) and again.line_circles() == first.line_circles()
    first.advance(10.0)
    again.advance(10.0)
  }
}

// What's read back from a saved drop, which may have been damaged, or changed by hand.
import json
import ../testing/samples { first_version }
import ./pond { Pond }

fn is_refused_with(old_text: Str, new_text: Str) -> Bool {
  expect first_version.contains(old_text)
  json.try_decode<Pond>(first_version.replace(old_text, new_text)) is none
}

test "a saved drop is refused if a trait has begun before its stage" {
  expect is_refused_with(`"size":{"growth":0,`, `"size":{"growth":1,`)
  expect is_refused_with(`"strength":{"growth":0,`, `"strength":{"growth":1,`)
  expect is_refused_with(`"bulk":0,`, `"bulk":1,`)
}

test "a saved drop is refused if a mother should have opened" {
  expect not is_refused_with(`"bulk":122331,`, `"bulk":222331,`)
  expect is_refused_with(`"bulk":122331,`, `"bulk":922331,`)
}

test "a saved drop is refused if two globes have one id, whichever their generations" {
  (one, other) = (each(122, 419, 421, 788, 796), each(122, 419, 420, 789, 796))
  expect is_refused_with("\"id\":{one},", "\"id\":{other},") == (one != other)
}

test "a saved drop is refused if two families share a globe" {
  text = json.encode_deep(Pond())
  expect json.try_decode<Pond>(text.replace(`"id":40,`, `"id":6,`)) is none
}

test "a saved drop is refused if an id that's in use would be given again" {
  next_id = each(0, 122, 796, 797)
  expect is_refused_with(`"next_id":1004`, "\"next_id\":{next_id}") == (next_id <= 796)
}

test "a saved drop is refused if a globe holds more food than she can" {
  expect not is_refused_with(`"larder":36289,`, `"larder":48000,`)
  expect is_refused_with(`"larder":36289,`, `"larder":48001,`)
}

test "a saved drop is refused if a daughter is too small ever to have been made" {
  expect not is_refused_with(`"bulk":122331,`, `"bulk":26000,`)
  expect is_refused_with(`"bulk":122331,`, `"bulk":25999,`)
}

test "a saved drop whose clock is wrong neither stalls nor races" {
  wrong = each("-500", "500")
  var pond =
    json.decode<Pond>(first_version.replace(`"since_moment":0`, "\"since_moment\":{wrong}"))
  var sound = json.decode<Pond>(first_version)
  expect (seconds_to_open(edit pond) - seconds_to_open(edit sound)).abs() < 1.5
}

fn seconds_to_open(edit pond: Pond) -> F64 {
  start = pond.seconds
  while pond.advance(0.02).is_empty() {}
  pond.seconds - start
}

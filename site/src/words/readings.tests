import ../testing/samples { wild }

fn summary(globe: Globe, light: Percent) -> List<Text> {
  reading_of(globe, light).traits.map(it => "{it.progress.name}: {it.amount}, {it.note}")
}

test "each generation has one trait forming, with those before it fixed and those after it to come" {
  expect summary(wild(), 80) == [
    "fixed: 5 buds, in the wild",
    "fixed: 2,200 cells, in the wild",
    "forming: 10 of 100, growing fast",
  ]
  expect summary(wild().young[0], 80) == [
    "fixed: 5 buds, in the wild",
    "forming: 1,000 cells, resting",
    "later: Not yet, as a mother",
  ]
  expect summary(wild().young[0].young[0], 80)
    == ["forming: 3 buds, resting", "later: Not yet, as a daughter", "later: Not yet, as a mother"]
}

test "a fixed trait names the care that it was formed in, and not today's" {
  var mother = wild(), next_id: Size = 100
  while mother.percent_full() < 101 { mother.live_a_moment(5, 100) }
  expect summary(mother.young[0].young[0], 5)[0] == "forming: 8 buds, at its most"
  freed = mother.release(edit next_id) else panic("she didn't open")
  expect summary(freed[0].young[0], 100)[0] == "fixed: 8 buds, dim, rich"
}

// The words that stand with each figure of a row, which has no headings to explain them.
fn captions(globe: Globe) -> List<Text> {
  traits_so_far(globe).split_text(" · ").list().map(part => {
    part.words().list().filter(word => not word[0].is_digit()).join(" ")
  })
}

test "every figure in a row says which trait it is" (buds: Percent, size: Percent, moments: u8) {
  var mother = wild(buds, size)
  for _ in 0..moments { mother.live_a_moment(70, 50) }
  expect captions(mother) == ["buds", "cells", "strength"]
  expect captions(mother.young[0]) == ["buds", "cells"]
  expect captions(mother.young[0].young[0]) == ["buds"]
}

test "the room's figure counts every daughter, and is at 99 or 100 just before she opens" {
  var mother = wild(), next_id: Size = 100, shown = 0
  while mother.release(edit next_id) is none {
    shown = mother.percent_full()
    expect shown == mother.young.sum(daughter => daughter.bulk) / 11_440
    mother.live_a_moment(100, 100)
  }

  expect 99 <= shown <= 100
}

expect wild().percent_full() == 35
expect describe_care(Care { light: 65, food: 35 }) == "bright, lean"
expect describe_care(Care { light: 36, food: 64 }) == "half-lit, half-fed"
expect favored_stage(Care { light: 90, food: 20 }) == Stage.swimmer
expect favored_stage(Care { light: 60, food: 90 }) == Stage.daughter
expect favored_stage(Care { light: 40, food: 90 }) == Stage.granddaughter
expect favored_stage(Care { light: 20, food: 20 }) is none

import ../life/care { Percent }
import ../life/globe { Globe }
import ../pond/geometry { Vector }
import ../pond/pond { SavedPond }

// Tends the followed mother with just the keeper's own tools, until she's about to open. Returns
// the goals that are met at the end.
fn tend(edit pond: Pond, brightness: Percent, feeds: Bool = false) -> List<Goal> {
  pond.water.brightness = brightness
  pond.water.rinse()
  mother_id = pond.followed().globe.id
  var met = List<Goal>()
  for tick in 0..400 {
    if pond.followed().globe.id != mother_id { break }
    met = met_in(pond)
    if tick % 20 == 0 {
      pond.water.move_lamp(pond.followed().position * 0.8)
      if feeds { pond.water.add_pinch(pond.followed().position) }
    }

    pond.advance(0.5)
  }

  met
}

fn met_in(pond: Pond) -> List<Goal> { Goal.all.filter(goal => goal.is_met(:looking(pond, 1))) }

test "no wild swimmer meets a goal by herself" {
  var pond = Pond()
  _ = pond.follow(pond.swimmers[each(0..4)].globe.id)
  expect met_in(pond).is_empty()
}

test "a racer comes of bright, plain water" {
  var pond = Pond()
  _ = tend(edit pond, 100, feeds: false)
  expect tend(edit pond, 100, feeds: false) == [:lamp, :opening, :racer]
}

test "a giant comes of bright light and food" {
  var pond = Pond(each(0, 7, 19))
  _ = tend(edit pond, 100, feeds: true)
  _ = tend(edit pond, 100, feeds: true)
  expect Goal.giant.is_met(:looking(pond, 1)) and not Goal.dewdrop.is_met(:looking(pond, 1))
}

test "one dark, fed afternoon makes a dewdrop, and a generation later a full house" {
  var pond = Pond(each(0, 7, 19))
  _ = tend(edit pond, 0, feeds: true)
  expect tend(edit pond, 0, feeds: true).has(:meal)
  expect Goal.dewdrop.is_met(:looking(pond, 1)) and not Goal.full_house.is_met(:looking(pond, 1))
  _ = tend(edit pond, 90, feeds: false)
  expect Goal.full_house.is_met(:looking(pond, 1))
}

test "the last goal takes dim and rich, then bright and rich, then bright and lean" {
  var pond = Pond(each(0, 7, 19))
  _ = tend(edit pond, 90, feeds: false)
  expect not tend(edit pond, 10, feeds: true).has(:paragon)
  expect not tend(edit pond, 100, feeds: true).has(:paragon)
  expect tend(edit pond, 100, feeds: false).has(:paragon)
}

test "no one kind of care, kept up, meets the last goal" {
  var pond = Pond()
  (brightness, feeds) = (each(10, 50, 100), each(false, true))
  for _ in 0..4 {
    expect not tend(edit pond, brightness, feeds: feeds).has(:paragon)
  }
}

// The goals that are met while following a newly born mother with these traits.
fn met_by(buds: Percent = 0, size: Percent = 50, power: Int = 10) -> List<Goal> {
  var next_id: Size = 1
  var mother = Swimmer.wild(Globe.wild(buds, size, edit next_id), Vector {})
  mother.mother_id = 0
  while mother.globe.power() < power { mother.globe.live_a_moment(100, 20) }
  expect mother.globe.power() == power
  pond = Pond.from_stand_in(SavedPond { swimmers: [mother], next_id }) else panic("she has opened")
  met_in(pond).filter(goal => goal != :opening)
}

// A wild globe has a bud for each 17% of growth past three, and 30 cells for each 1% past 1,000.
test "each goal is met at the figure that its note gives, and not just short of it" {
  expect met_by(power: 90) == [:racer] and met_by(power: 89) == []
  expect met_by(size: 80) == [:giant] and met_by(size: 79) == []
  expect met_by(size: 6) == [:dewdrop] and met_by(size: 7) == []
  expect met_by(buds: 84) == [:full_house] and met_by(buds: 83) == []
  expect met_by(buds: 67, size: 67, power: 80) == [:paragon]
  expect met_by(buds: 66, size: 67, power: 80) == []
  expect met_by(buds: 67, size: 66, power: 80) == []
  expect met_by(buds: 67, size: 67, power: 79) == []
}

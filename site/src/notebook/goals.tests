import ../life/care { Percent }

// Tends the watched mother with just the keeper's own tools, until she's about to open. Returns the
// goals that are met at the end.
fn tend(edit pond: Pond, brightness: Percent, feeds: Bool = false) -> List<Goal> {
  pond.water.brightness = brightness
  pond.water.rinse()
  mother_id = pond.watched().globe.id
  var met = List<Goal>()
  for tick in 0..400 {
    if pond.watched().globe.id != mother_id { break }
    met = met_in(pond)
    if tick % 20 == 0 {
      pond.water.move_lamp(pond.watched().position * 0.8)
      if feeds { pond.water.add_pinch(pond.watched().position) }
    }

    pond.advance(0.5)
  }

  met
}

fn met_in(pond: Pond) -> List<Goal> { Goal.all.filter(goal => goal.is_met(pond, 1)) }

test "no wild swimmer meets a goal by herself" {
  var pond = Pond()
  _ = pond.watch(pond.swimmers[each(0..4)].globe.id)
  expect met_in(pond).is_empty()
}

test "a racer comes of bright, plain water" {
  var pond = Pond()
  _ = tend(edit pond, 100, feeds: false)
  expect tend(edit pond, 100, feeds: false) == [:lamp, :opening, :racer]
}

test "a giant comes of bright light and food" {
  var pond = Pond(each(0, 7, 19))
  _ = tend(edit pond, 100, feeds: true)
  _ = tend(edit pond, 100, feeds: true)
  expect Goal.giant.is_met(pond, 1) and not Goal.dewdrop.is_met(pond, 1)
}

test "one dark, fed afternoon makes a dewdrop, and a generation later a full house" {
  var pond = Pond(each(0, 7, 19))
  _ = tend(edit pond, 0, feeds: true)
  expect tend(edit pond, 0, feeds: true).has(:meal)
  expect Goal.dewdrop.is_met(pond, 1) and not Goal.full_house.is_met(pond, 1)
  _ = tend(edit pond, 90, feeds: false)
  expect Goal.full_house.is_met(pond, 1)
}

test "the last goal takes dim and rich, then bright and rich, then bright and lean" {
  var pond = Pond(each(0, 7, 19))
  _ = tend(edit pond, 90, feeds: false)
  expect not tend(edit pond, 10, feeds: true).has(:paragon)
  expect not tend(edit pond, 100, feeds: true).has(:paragon)
  expect tend(edit pond, 100, feeds: false).has(:paragon)
}

test "no one kind of care, kept up, meets the last goal" {
  var pond = Pond()
  (brightness, feeds) = (each(10, 50, 100), each(false, true))
  for _ in 0..4 {
    expect not tend(edit pond, brightness, feeds: feeds).has(:paragon)
  }
}

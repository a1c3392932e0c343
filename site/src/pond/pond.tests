import ../life/care { Stage }
import ./water { drop_radius }

fn Pond.wait_for_opening(edit self) -> Swimmer {
  for _ in 0..3000 {
    if @advance(0.1).first_where(gone => gone.was_followed) is some(gone) { return gone.swimmer }
  }

  panic("the followed swimmer didn't open within five minutes")
}

test "the followed line moves out by a generation when its swimmer opens" {
  var pond = Pond()
  daughter = copy pond.followed().globe.young[3]
  expect pond.follow(daughter.young[2].id) == 2
  mother = pond.wait_for_opening()
  expect pond.line()[0].id == daughter.id and pond.line()[1].id == daughter.young[2].id
  expect pond.followed().generation == 2
  expect pond.swimmers.count(swimmer => swimmer.mother_id == mother.globe.id) == 5
  _ = pond.wait_for_opening()
  expect pond.line()[0].id == daughter.young[2].id
}

test "looking back at the mother doesn't forget the chosen granddaughter" {
  var pond = Pond()
  expect pond.follow(pond.swimmers[1].globe.young[4].young[1].id) == 2
  expect pond.follow(pond.followed().globe.id) == 0
  expect pond.path() == (4, 1)
}

test "when a swimmer is taken out, the one who was nearest to her is followed" {
  var pond = Pond()
  (first, nearest) = each((0, 2), (1, 0), (2, 0), (3, 1))
  _ = pond.follow(Pond().swimmers[first].globe.id)
  expect pond.take_out() == Pond().swimmers[first]
  expect pond.followed() == Pond().swimmers[nearest] and pond.swimmers.size == 3
}

test "a swimmer who's let in is followed, with the granddaughter that's named, and is by the lamp" {
  var pond = Pond()
  marina = pond.take_out()
  pond.water.move_lamp(pond.followed().position)
  pond.let_in(marina, marina.globe.young[3].young[2].id)
  expect pond.followed().globe == marina.globe and pond.path() == (3, 2)

  // Osilda is under the lamp. Their radiuses are 87 and 127.
  expect 214.0 < pond.followed().position.distance_to(pond.water.lamp) < 240.0
}

test "a globe that isn't in the drop can't be followed" {
  var pond = Pond()
  expect pond.follow(99_999) is none
  expect pond == Pond()
}

test "a crowded drop loses whoever is furthest from the lamp, but never the followed family" {
  var pond = Pond()
  _ = pond.wait_for_opening()
  while pond.swimmers.size <= comfortable_count { pond.advance(0.1) }
  stranger = pond.swimmers.find_where(other => other.mother_id != pond.followed().mother_id) else 0
  for i in 0..pond.swimmers.size {
    if i == stranger { pond.swimmers[i].position = Vector { x: 700.0 } }
    if pond.swimmers[i].mother_id == pond.followed().mother_id {
      pond.swimmers[i].position = Vector { x: -900.0 }
    }
  }

  expect stranger > 0 and pond.straggler() == stranger
}

test "the drop stays comfortable through ten minutes of the richest care" {
  var pond = Pond()
  pond.water.brightness = 15
  for second in 0..600 {
    if second % 10 == 0 { pond.water.add_pinch(pond.followed().position) }
    pond.advance(1.0)
    expect pond.swimmers.size <= 50
  }

  expect pond.followed().generation > 10 and pond.line()[1].young.size >= 7
}

test "left in plain water, a mother of the third generation or later takes just over a minute" {
  var pond = Pond()
  pond.water.brightness = each(0, 90)
  while pond.followed().generation < 3 { _ = pond.wait_for_opening() }
  for _ in 0..3 { expect 63.0 < pond.wait_for_opening().age < 70.0 }
}

test "each family has the light and the food of the place where it is" {
  var pond = Pond()
  pond.water.add_pinch(pond.swimmers[3].position)
  pond.advance(3.0)
  expect pond.swimmers[3].globe.food() == 100 and pond.followed().globe.food() < 30
}

test "the care that's shown is the care that the followed family gets" {
  var pond = Pond()
  pond.water.move_lamp(pond.followed().position + Vector { x: 520.0 })
  expect pond.followed_care() == Care { light: 45, food: pond.followed().globe.food() }
}

test "a pinch lasts 26 seconds of the pond's time" {
  var pond = Pond()
  pond.water.add_pinch(Vector {})
  pond.advance(25.9)
  expect pond.water.pinches.size == 1
  pond.advance(0.2)
  expect pond.water.pinches.is_empty()
}

test "swimmers who crowd round a lamp at the rim stay in the drop, and off each other" {
  var pond = Pond()
  pond.water.move_lamp(Vector { x: 2000.0 })
  for _ in 0..150 {
    pond.advance(1.0)
    grown = pond.swimmers.filter(it => it.age > 8.0).map(it => it.circle())
    for i, one in grown {
      expect one.center.length() + one.radius < drop_radius + 0.001
      expect grown[..i].all(other => not other.has(one.center))
    }
  }
}

test "a crowd thins by a third of its excess each second" {
  var pond = Pond()
  while pond.swimmers.size < 16 { pond.advance(0.1) }
  before = pond.swimmers.size
  expect pond.advance(1.0).count(gone => gone.fate == :left) == (before - 12).ceil_div(3)
}

test "a pond reads back from JSON as it was" {
  var pond = Pond()
  pond.water.add_pinch(Vector { x: 20.0 })
  pond.advance(45.0)
  expect json.decode<Pond>(json.encode_deep(pond)) == pond
}

// What an observer with a notebook would write down about one globe.
data Sighting { parent: Int?, stage: Stage, buds: Int, cells: Int, power: Int }

fn note_down(edit seen: Map<Int, Sighting>, globe: Globe, parent: Int?) {
  expect not seen.has(globe.id)
  seen[globe.id] = Sighting {
    parent,
    stage: globe.stage,
    buds: globe.bud_count(),
    cells: globe.cell_count(),
    power: globe.power(),
  }

  for child in globe.young { note_down(edit seen, child, globe.id) }
}

fn census(pond: Pond) -> Map<Int, Sighting> {
  var seen = Map<Int, Sighting>()
  for swimmer in pond.swimmers { note_down(edit seen, swimmer.globe, none) }
  seen
}

fn expect_rules_kept(was: Map<Int, Sighting>, pond: Pond, gone: [Departure]) {
  opened = gone.filter(each_one => each_one.fate == :opened).map(each_one => each_one.swimmer.globe)
  for mother in opened {
    expect mother.young.sum(child => child.bulk) > mother.cell_count() * 520
  }

  for id, now in census(pond) {
    expect (now.parent is none) == (now.stage == :swimmer)
    before = was.get(id) else continue
    if now.parent != before.parent { expect opened.any(mother => mother.id == before.parent) }
    if before.stage != :granddaughter { expect now.buds == before.buds }
    if before.stage == :swimmer { expect now.cells == before.cells }
    if now.stage != :swimmer { expect now.power == 10 }
  }
}

type Act = lamp(i8, i8) | dim(Percent) | feed | rinse | follow(u8)

fn Pond.obey(edit self, act: Act) {
  match act {
    :lamp(x, y) => @water.move_lamp(Vector { x: F64(x), y: F64(y) } * 9.0)
    :dim(brightness) => @water.brightness = brightness
    :feed => @water.add_pinch(@followed().position)
    :rinse => @water.rinse()
    :follow(pick) => _ = @follow(Size(census(self).keys()[pick % 100]))
  }
}

test "whatever the keeper does, the whole drop keeps the rules" (acts: [Act; 5]) {
  var pond = Pond()
  for act in acts {
    pond.obey(act)
    for _ in 0..3 {
      (was, followed) = (census(pond), pond.followed().globe.id)
      gone = pond.advance(5.0)
      expect_rules_kept(was, pond, gone)
      expect pond.followed().globe.id == followed or pond.followed().mother_id == followed
    }
  }
}

// Each family has lived one moment in the care of its own place, and has opened if it's outgrown.
fn expect_each_tended(was: Pond, now: Pond, gone: [Departure]) {
  everyone = now.swimmers + gone.map(departure => departure.swimmer)
  var births = 0
  for before in was.swimmers {
    var expected = copy before.globe
    after = everyone.first_where(it => it.globe.id == expected.id) else panic("she has vanished")
    expected.live_a_moment(
      now.water.light_at(after.position),
      now.water.richness_at(after.position),
    )
    expect after.globe == expected

    is_due = expected.young.sum(child => child.bulk) > expected.cell_count() * 520
    expect gone.any(it => it.fate == :opened and it.swimmer.globe.id == expected.id) == is_due
    born = everyone.filter(it => it.mother_id == expected.id)
    expect born.map(it => it.globe.id).sorted()
      == expected.young.filter(_ => is_due).map(child => child.id)
    expect born.all(it => it.generation == before.generation + 1)
    for newborn in born {
      seat = expected.young.find_where(child => child.id == newborn.globe.id) else panic("a stray")
      expect newborn.circle() == anatomy.child_circle(expected, after.circle(), seat, now.seconds)
    }

    births += born.size
  }

  expect everyone.size == was.swimmers.size + births
}

// Nobody leaves a comfortable drop, or while a stranger who's further from the lamp stays.
fn expect_right_ones_left(now: Pond, gone: [Departure]) {
  strangers = now.swimmers.filter(it => it.mother_id != now.followed().mother_id)
  for departure in gone.filter(it => it.fate == :left) {
    away = departure.swimmer.position.distance_to(now.water.lamp)
    expect now.swimmers.size >= 12 and departure.swimmer.mother_id != now.followed().mother_id
    expect strangers.all(it => it.position.distance_to(now.water.lamp) <= away)
  }
}

test "in every moment, every family is tended, followed or not" (acts: [Act; 5]) {
  set_time_limit(120s)
  var pond = Pond(), crowded_for = 0
  for act in acts {
    pond.obey(act)
    for _ in 0..200 {
      was = copy pond
      gone = pond.advance(0.1)
      expect_each_tended(was, pond, gone)
      expect_right_ones_left(pond, gone)

      // A crowd loses someone every second.
      is_waiting = pond.swimmers.size > 12 and gone.all(it => it.fate != :left)
      crowded_for = if is_waiting { crowded_for + 1 } else { 0 }
      expect crowded_for < 10
    }
  }
}

test "there are ten moments in a second, at any frame rate" {
  var pond = Pond()
  rate = each(1, 4, 7, 30, 60, 144)
  for _ in 0..5 * rate { pond.advance(1.0 / F64(rate)) }
  pond.advance(0.05)
  expect pond.moments == 50 and pond.seconds.is_near(5.05, 0.0001)
}

// A first id matters to growth only through the knacks, which repeat every 31 ids.
test "no wild swimmer's head start runs to her opening, in any fresh drop" {
  pond = Pond(each(0..31))
  expect pond.swimmers.all(it => it.globe.brood_bulk() < it.globe.room() * 3 / 4)
}

import ../life/globe { Globe }
import ../pond/geometry { Vector }
import ../pond/pond { SavedPond }
import ../testing/samples { first_stock, jar_at, names_on }
import ../words/names { name_of }

test "each goes in the first empty jar, and the last swimmer stays" {
  var stock = first_stock(3)
  expect names_on(stock.shelf) == ["Marina", "Osilda", "Tamara", "", "", ""]
  expect stock.keep(0) fails Refusal.last_swimmer
  expect stock == first_stock(3)
  expect stock.put_back(jar_at(stock, 1))
  _ = stock.follow(first_stock(3).pond.followed().globe.id)
  expect stock.keep(0) == 1
  expect names_on(stock.shelf) == ["Marina", "Haluna", "Tamara", "", "", ""]
}

test "if every jar is taken and she's the last too, the refusal is for the jars" {
  var stock = first_stock(3)
  stock.draw_fresh_drop(0)
  for place in 3..6 { expect stock.keep(0) == place }
  expect stock.keep(0) fails Refusal.every_jar_taken
  expect stock.pour_away(jar_at(stock, 1))
  expect stock.keep(0) fails Refusal.last_swimmer
}

test "a jar whose family has been out and back isn't the one that was meant" {
  var stock = first_stock(1)
  expect stock.put_back(jar_at(stock, 0))
  _ = stock.keep(1)
  meant = jar_at(stock, 0)
  expect stock.put_back(meant)
  _ = stock.keep(2)
  expect jar_at(stock, 0).swimmer == meant.swimmer
  expect not stock.put_back(meant) and not stock.pour_away(meant)
}

test "in another drop, a family grows just as it would have at home in the same care" {
  var home = first_stock(), away = first_stock(1)
  away.draw_fresh_drop(each(0, 1, 500))
  away.advance(each(0.0, 100.0))
  expect away.put_back(jar_at(away, 0))
  home.change_water(water => water.brightness = 0)
  away.change_water(water => water.brightness = 0)
  expect first_opening(edit away) == first_opening(edit home)
}

fn first_opening(edit stock: Stock) -> Globe {
  loop {
    if stock.advance(0.1).first_where(gone => gone.was_followed) is some(gone) {
      return gone.swimmer.globe
    }
  }
}

test "only a mother from another drop is an incomer, and not her daughters until they move on" {
  var stock = first_stock(kept: 2)
  expect stock.put_back(jar_at(stock, 1)) and not stock.pond.is_incomer(stock.pond.followed())
  stock.draw_fresh_drop(each(0, 999))
  expect stock.put_back(jar_at(stock, 0))
  expect stock.pond.swimmers.map(it => stock.pond.is_incomer(it))
    == [true, false, false, false, false]
  _ = first_opening(edit stock)
  expect not stock.pond.swimmers.any(it => stock.pond.is_incomer(it))
  _ = stock.keep(0)
  expect not stock.pond.is_incomer(jar_at(stock, 0).swimmer)
  stock.draw_fresh_drop(0)
  expect stock.pond.is_incomer(jar_at(stock, 0).swimmer)
}

test "a newcomer's sisters stay in a crowd, wild ones from another drop too" {
  var stock = first_stock(1)
  stock.draw_fresh_drop(0)
  while stock.pond.swimmers.size < 12 { stock.advance(0.1) }
  wild_ids = stock.pond.swimmers.filter(it => it.mother_id is none).map(it => it.globe.id)
  furthest = stock.pond.swimmers.first_where(it => it.mother_id is none) else panic("none is wild")
  stock.change_water(water => water.move_lamp(furthest.position * -100.0))
  expect stock.put_back(jar_at(stock, 0))
  left = stock.advance(1.0).filter(gone => gone.fate == :left)
  expect left.size > 0 and left.all(gone => not wild_ids.has(gone.swimmer.globe.id))
}

// The first drop, at the first moment when it's crowded.
fn first_crowd() -> Stock {
  var stock = first_stock()
  while stock.pond.swimmers.size <= 12 { stock.advance(0.1) }
  stock
}

fn keep_and_put_back(edit stock: Stock, id: Size) {
  _ = stock.follow(id)
  place = stock.keep(0)
  expect stock.put_back(jar_at(stock, place))
}

// Lets a second pass. A third of the excess leave, if there are that many who may, and they're
// those furthest from the lamp.
fn expect_thinning(edit stock: Stock, put_back_ids: [Size]) {
  for _ in 0..10 {
    left = stock.advance(0.1).filter(gone => gone.fate == :left).map(gone => gone.swimmer)
    pond = stock.pond
    everyone = pond.swimmers + left
    free = everyone
      .filter(it => it.mother_id != pond.followed().mother_id and not put_back_ids.has(it.globe.id))
      .sorted_by(it => -it.position.distance_to(pond.water.lamp))
    is_due = pond.stand_in().moments % 10 == 0
    count = if is_due { (everyone.size - 12).ceil_div(3).clamp(0, free.size) } else { 0 }
    expect left == free[..count]
  }
}

test "whoever is put back in a crowd stays, whoever is followed, and others leave in her place" (
  picks: List<u8>,
  followed: u8,
  lamp: (i8, i8),
) {
  set_time_limit(120s)
  var stock = first_crowd()
  ids = stock.pond.swimmers.map(it => it.globe.id)
  put_back_ids = picks.map(pick => ids[pick % ids.size])
  for id in put_back_ids { keep_and_put_back(edit stock, id) }
  _ = stock.follow(ids[followed % ids.size])
  stock.change_water(it => it.move_lamp(Vector { x: F64(lamp.0), y: F64(lamp.1) } * 9.0))
  for _ in 0..80 { expect_thinning(edit stock, put_back_ids) }
}

// Six wild mothers have been put back, in a drop of eight newborn sisters, and one of those is
// followed.
fn six_among_eight_sisters() -> Stock {
  var stock = first_stock(kept: 3), next_id: Size = 10_000
  stock.draw_fresh_drop(0)
  for _ in 0..3 { _ = stock.keep(0) }
  grandmother = Swimmer.wild(Globe.wild(100, 50, edit next_id), Vector {})
  pond =
    Pond.from_stand_in(SavedPond { swimmers: [grandmother], next_id }) else panic("she's sound")
  stock = Stock.of(pond, shelf: stock.shelf) else panic("her ids come later")
  _ = first_opening(edit stock)
  sister_id = stock.pond.followed().globe.id
  for place in 0..6 { expect stock.put_back(jar_at(stock, place)) }
  _ = stock.follow(sister_id)
  stock
}

test "a crowd stays if nobody may leave, until one who was put back opens and her daughters do" {
  var stock = six_among_eight_sisters()
  sister_id = stock.pond.followed().globe.id
  put_back_ids = stock.pond.swimmers.filter(it => it.mother_id is none).map(it => it.globe.id)
  expect put_back_ids.size == 6 and stock.pond.swimmers.size == 14
  var ahead = copy stock
  while ahead.advance(0.1).is_empty() { stock = copy ahead }
  expect stock.pond.swimmers.size == 14 and ahead.pond.swimmers.size > 14

  daughter_ids = ahead.pond.swimmers.filter(it => it.age == 0.0).map(it => it.globe.id)
  expect_thinning(edit stock, put_back_ids)
  expect stock.pond.swimmers.count(it => daughter_ids.has(it.globe.id)) < daughter_ids.size
  for _ in 0..3 { expect_thinning(edit stock, put_back_ids) }
  expect stock.pond.followed().globe.id == sister_id
}

test "however much time passes at once, it stops with Marina at her mark, and stays stopped" {
  (mark, shown) = each((Mark.three_quarters, 75), (Mark.nine_tenths, 90), (Mark.full, 99))
  seconds = each(1.0 / 60.0, 1.0, 500.0)
  var stock = first_stock()
  if each(false, true) {
    stock.change_water(water => water.add_pinch(Pond().followed().position))
  }

  stock.set_mark(mark)
  while not stock.is_at_mark() { stock.advance(seconds) }
  mother = copy stock.pond.followed().globe
  expect name_of(mother.id) == "Marina" and mother.percent_full() == shown
  stopped = copy stock
  expect stock.advance(seconds).is_empty() and stock == stopped
}

// Nobody's daughters swell faster than those of one who's fed all along in the brightest light.
test "a mother of any line is caught at 100%, within half a second of her opening" {
  var stock = first_stock()
  stock.draw_fresh_drop(each(0, 7, 500))
  stock.change_water(water => water.brightness = 100)
  for _ in 0..4 {
    stock.set_mark(:full)
    while not stock.is_at_mark() {
      at = stock.pond.followed().position
      stock.change_water(water => water.add_pinch(at))
      expect stock.advance(3.0).all(gone => not gone.was_followed)
    }

    stock.set_mark(none)
    expect stock.advance(0.5).any(gone => gone.was_followed)
  }
}

test "a mark that isn't reached changes nothing in the drop" {
  var marked = first_stock(), plain = first_stock()
  marked.set_mark(:full)
  expect marked.advance(20.0) == plain.advance(20.0) and marked.pond == plain.pond
}

type Deed =
  | mark(Mark?)
  | keep
  | put_back(u8)
  | pour_away(u8)
  | fresh_drop(u8)
  | follow(u8)
  | lamp(i8, i8)
  | wait(u8)

// What an observer would write down of a family as it goes in a jar.
data Label { swimmer: Swimmer, line: [Globe; 3] }

fn everyone_in(globe: Globe) -> List<Size> {
  [globe.id] + globe.young.flat_map(child => everyone_in(child))
}

test "whatever the keeper does, the shelf and the mark are as a plain model says" (
  deeds: [Deed; 16],
) {
  set_time_limit(120s)
  var stock = first_stock(), labels: [Label?; 6] = [none; 6], mark: Mark? = none
  for deed in deeds {
    was = copy stock.pond
    match deed {
      :mark(chosen) => {
        stock.set_mark(chosen)
        mark = chosen
      }
      :keep => {
        free = labels.find_where(label => label is none)
        if free is some(place) and was.swimmers.size > 1 {
          expect stock.keep(0) == place
          labels[place] = Label { swimmer: was.followed(), line: was.line() }
          nearest = was.swimmers[1..].min_by(it => it.position.distance_to(was.followed().position))
          expect stock.pond.followed() == nearest
        } else {
          expect stock.keep(0) fails _
        }
      }
      :put_back(pick) => if labels[pick % 6].take() is some(label) {
        expect stock.put_back(jar_at(stock, pick % 6))
        expect stock.pond.line() == label.line and stock.pond.swimmers[1..] == was.swimmers
        position = stock.pond.followed().position
        expect stock.pond.followed() == Swimmer { ..label.swimmer, position, was_put_back: true }
      }
      :pour_away(pick) => if labels[pick % 6].take() is not none {
        expect stock.pour_away(jar_at(stock, pick % 6)) and stock.pond == was
      }
      :fresh_drop(skipped) => stock.draw_fresh_drop(skipped)
      :follow(pick) => {
        ids = was.swimmers.flat_map(it => everyone_in(it.globe))
        _ = stock.follow(ids[Int(pick) * 7 % ids.size])
      }
      :lamp(x, y) => stock.change_water(it => it.move_lamp(Vector { x: F64(x), y: F64(y) } * 9.0))
      :wait(time) => {
        stock.advance(F64(time) / 4.0)
        if mark is some(it) {
          expect stock.pond.followed().globe.id == was.followed().globe.id
          expect stock.pond.followed().globe.percent_full()
            <= max(it.percent, was.followed().globe.percent_full())
        }
      }
    }

    if stock.pond.followed().globe.id != was.followed().globe.id { mark = none }
    expect stock.mark == mark
    expect stock.shelf.map(jar => jar?.swimmer) == labels.map(label => label?.swimmer)
    ids = (stock.pond.swimmers + swimmers_on(stock.shelf)).flat_map(it => everyone_in(it.globe))
    expect Set.of(ids).size == ids.size
  }
}

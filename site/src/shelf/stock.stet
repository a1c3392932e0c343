// Every globe that the keeper has: the drop and the shelf of jars. Only this file moves a family
// from one to the other.
import ../life/mark { Mark }
import ../life/promises { is_held_at }
import ../pond/pond { Departure, Pond }
import ../pond/roster {
  accounts_for_all, are_ids_sound, copies_in, keeps_those_put_back, put_back_among,
}
import ../pond/sightings
import ../pond/swimmer { Swimmer }
import ../pond/water { Water }
import ./jar { Jar, Shelf, empty_shelf, swimmers_on }
import ./whereabouts {
  copies_held, copies_on, differs_only_at, keeps_sightings_everywhere, stands_still,
}

pub type Refusal = every_jar_taken | last_swimmer

pub type Stock {
  pub readonly pond: Pond,
  pub readonly shelf: Shelf,
  // When the followed swimmer is to be kept. It's for her alone, and is never saved.
  pub readonly mark: Mark? = none,
}
  // Nobody is in two places, and no id is given twice, in this drop or a later one.
  claim every id: Int { copies_held(self, id) <= Int(id < @pond.next_id) }
  claim every method { stands_still(old @shelf, @shelf) }
  // No globe moves to another parent or changes a fixed trait, whatever jars and drops she's been
  // in.
  claim every method { keeps_sightings_everywhere(old self, self) }
  // A mother who was put back leaves the drop only as these three say: by opening, by being kept,
  // or with a fresh drop.
  claim every method except [advance, keep, draw_fresh_drop] {
    every id: Int {
      put_back_among(@pond.swimmers, id) >= put_back_among(old @pond.swimmers, id)
    }
  }
  // A mark never passes to another mother, and never comes back once it has gone.
  claim every method except [set_mark] {
    @mark is none
      or (@mark == old @mark and @pond.followed().globe.id == old @pond.followed().globe.id)
  }

// It's none if they share an id, or if a jar has one that the drop is still to give out.
pub fn Stock.of(take pond: Pond, take shelf: Shelf = empty_shelf) -> Stock? {
  claim (result is not none) == every id: Int {
    copies_in(pond.swimmers, id) + copies_on(shelf, id) <= Int(id < pond.next_id)
  }

  claim if result is some(stock) {
    identical(stock.pond, pond) and identical(stock.shelf, shelf) and stock.mark is none
  }

  if not are_ids_sound(pond.swimmers + swimmers_on(shelf), pond.next_id) { return none }
  Stock { pond, shelf }
}

pub fn Stock.set_mark(edit self, mark: Mark?) {
  claim @mark == mark and identical(@pond, old @pond) and identical(@shelf, old @shelf)

  @mark = mark
}

pub fn Stock.is_at_mark(self) -> Bool {
  @mark is some(mark) and mark.is_reached_by(@pond.followed().globe)
}

// Time stops at the mark, and goes no further until she has been kept or the mark taken away.
pub fn Stock.advance(edit self, seconds: F64) -> ignorable List<Departure> {
  claim identical(@shelf, old @shelf) and @mark == old @mark
  claim if @mark is some(mark) {
    is_held_at(mark.percent, old @pond.followed().globe, @pond.followed().globe)
  }

  claim keeps_those_put_back(old @pond.swimmers, @pond.swimmers, result)
  claim accounts_for_all(
    old @pond.swimmers,
    @pond.swimmers,
    result,
    old @pond.next_id,
    @pond.next_id,
  )

  @pond.advance(seconds, until: @mark)
}

pub fn Stock.follow(edit self, id: Size) -> Int? {
  claim identical(@shelf, old @shelf) and is_permutation(@pond.swimmers, old @pond.swimmers)
  claim if @pond.followed().globe.id == old @pond.followed().globe.id { @mark == old @mark }

  mother_id = @pond.followed().globe.id
  place = @pond.follow(id)
  if @pond.followed().globe.id != mother_id { @mark = none }
  place
}

pub fn Stock.change_water(edit self, change: fn(edit Water)) {
  claim identical(@shelf, old @shelf) and identical(@pond.swimmers, old @pond.swimmers)
  claim @mark == old @mark

  change(edit @pond.water)
}

// Moves the followed swimmer to the first empty jar, and returns its place.
pub fn Stock.keep(edit self, seal: Size) -> Int {
  spec is_full = every jar in old @shelf { jar is not none }
  claim fails == (is_full or old @pond.swimmers.size == 1)
  claim if fails { identical(self, old self) } else { @mark is none }
  claim every id: Int { copies_held(self, id) == copies_held(old self, id) }
  claim if succeeds {
    (old @shelf)[result] is none
      and (every i in 0..result { (old @shelf)[i] is not none })
      and differs_only_at(old @shelf, @shelf, result)
      and @shelf[result] is some(jar)
      and identical(jar.swimmer, (old @pond.swimmers)[0])
      and is_permutation(@pond.swimmers, (old @pond.swimmers)[1..])
  }

  place = @shelf.find_where(jar => jar is none) else fail Refusal.every_jar_taken
  if @pond.swimmers.size == 1 { fail Refusal.last_swimmer }
  favorite_id = @pond.line()[2].id
  @shelf[place] = Jar(@pond.take_out(), favorite_id, seal)
  @mark = none
  place
}

// Returns false if that jar is no longer on the shelf.
pub fn Stock.put_back(edit self, jar: Jar) -> Bool {
  claim result == (old @shelf).has(jar)
  claim if not result { identical(self, old self) }
  claim every id: Int { copies_held(self, id) == copies_held(old self, id) }

  // She's as she went in, apart from where she is, and that she's now one who was put back.
  claim if (old @shelf).find(jar) is some(place) and (old @shelf)[place] is some(kept) {
    @shelf[place] is none
      and differs_only_at(old @shelf, @shelf, place)
      and identical(@pond.swimmers[0], Swimmer {
        ..kept.swimmer,
        position: @pond.swimmers[0].position,
        was_put_back: true,
      })
      and identical(@pond.swimmers[1..], old @pond.swimmers)
  }

  place = @shelf.find_where(it => it == jar) else return false
  emptied = @shelf[place].take() else panic("it was just found")
  @pond.let_in(emptied.swimmer, emptied.favorite_id)
  @mark = none
  true
}

// Returns false if that jar is no longer on the shelf.
pub fn Stock.pour_away(edit self, jar: Jar) -> Bool {
  claim result == (old @shelf).has(jar) and identical(@pond, old @pond) and @mark == old @mark
  claim match (old @shelf).find(jar) {
    some(place) => @shelf[place] is none and differs_only_at(old @shelf, @shelf, place)
    none => identical(@shelf, old @shelf)
  }

  place = @shelf.find_where(it => it == jar) else return false
  @shelf[place] = none
  true
}

// Its ids go on from the last drop's. Skipping some gives the wild ones other names and knacks.
pub fn Stock.draw_fresh_drop(edit self, skipped_ids: Size) {
  claim identical(@shelf, old @shelf)
  claim every id in 0..old @pond.next_id { copies_in(@pond.swimmers, id) == 0 }

  @pond = Pond(@pond.next_id + skipped_ids)
  @mark = none
  proof sightings.kept_by_strangers(@pond.swimmers, old @pond.next_id)
}

// Where each family is, in the drop or on the shelf. stock.stet claims these, and they're never
// run.
import ../life/promises { copies_within }
import ../pond/roster { copies_in }
import ../pond/swimmer { Swimmer }
import ../pond/sightings { Sighting, agrees, all_agree, is_among, is_later, seen_twice }
import ./jar { Jar, Shelf, jar_count }
import ./stock { Stock }

spec fn copies_in_jar(jar: Jar?, id: Int) -> Int {
  match jar {
    some(taken) => copies_within(taken.swimmer.globe, id)
    none => 0
  }
}

pub spec fn copies_on(jars: [Jar?], id: Int) -> Int { jars.sum(jar => copies_in_jar(jar, id)) }

// How many globes have this id, in the drop and all the jars together.
pub spec fn copies_held(stock: Stock, id: Int) -> Int {
  copies_in(stock.pond.swimmers, id) + copies_on(stock.shelf, id)
}

// A jar may have been filled or emptied, but nobody in one has changed, or moved to another.
pub spec fn stands_still(was: Shelf, now: Shelf) -> Bool {
  every i in 0..jar_count {
    was[i] is none or now[i] is none or identical(now[i], was[i])
  }
}

pub spec fn differs_only_at(was: Shelf, now: Shelf, place: Int) -> Bool {
  every i in 0..jar_count { i == place or identical(now[i], was[i]) }
}

spec fn all_jars_agree(seen: Sighting, jars: [Jar?]) -> Bool {
  every jar in jars {
    if jar is some(taken) { agrees(seen, taken.swimmer.globe) }
  }
}

spec fn agrees_everywhere(seen: Sighting, stock: Stock) -> Bool {
  all_agree(seen, stock.pond.swimmers) and all_jars_agree(seen, stock.shelf)
}

// Whatever had been seen of a globe who existed then is still true, wherever she is now.
pub spec fn keeps_sightings_everywhere(was: Stock, now: Stock) -> Bool {
  now.pond.next_id >= was.pond.next_id and every seen: Sighting {
    if seen.globe.id < was.pond.next_id and agrees_everywhere(seen, was) {
      agrees_everywhere(seen, now)
    }
  }
}

// The swimmer at the head of each family.
spec fn mothers_of(stock: Stock) -> [Swimmer] { with_jarred(stock.pond.swimmers, stock.shelf) }

spec fn with_jarred(swimmers: [Swimmer], jars: [Jar?]) -> [Swimmer] {
  claim every id: Int {
    copies_in(result, id) == copies_in(swimmers, id) + copies_on(jars, id)
  }

  claim every seen: Sighting {
    all_agree(seen, result) == (all_agree(seen, swimmers) and all_jars_agree(seen, jars))
  }

  if jars.is_empty() { return swimmers }
  earlier = with_jarred(swimmers, jars[..jars.size - 1])
  if jars[jars.size - 1] is some(last) { earlier + [last.swimmer] } else { earlier }
}

// What keeping them comes to. Find a globe in a drop or a jar, and find her id again later, in any
// drop or jar. Her fixed traits are the same, and if she's still unborn, so is her parent.
pub proof fn seen_twice_anywhere(was: Stock, now: Stock, first: Sighting, second: Sighting) {
  require keeps_sightings_everywhere(was, now), second.globe.id == first.globe.id
  require is_among(first, mothers_of(was)), is_among(second, mothers_of(now))
  claim is_later(first.globe, second.globe)
  claim second.parent_id is none or second.parent_id == first.parent_id

  seen_twice(mothers_of(was), mothers_of(now), was.pond.next_id, first, second)
}

// Where each family is, in the drop or on the shelf. stock.stet claims these, and they're never
// run.
import ../life/promises { copies_within }
import ../pond/roster { copies_in }
import ../pond/sightings { Sighting, agrees, all_agree }
import ./jar { Jar, Shelf, jar_count }
import ./stock { Stock }

pub spec fn copies_in_jar(jar: Jar?, id: Int) -> Int {
  match jar {
    some(taken) => copies_within(taken.swimmer.globe, id)
    none => 0
  }
}

// How many globes have this id, in the drop and all the jars together.
pub spec fn copies_held(stock: Stock, id: Int) -> Int {
  copies_in(stock.pond.swimmers, id) + stock.shelf.sum(jar => copies_in_jar(jar, id))
}

// A jar may have been filled or emptied, but nobody in one has changed, or moved to another.
pub spec fn stands_still(was: Shelf, now: Shelf) -> Bool {
  every i in 0..jar_count {
    was[i] is none or now[i] is none or identical(now[i], was[i])
  }
}

pub spec fn differs_only_at(was: Shelf, now: Shelf, place: Int) -> Bool {
  every i in 0..jar_count { i == place or identical(now[i], was[i]) }
}

pub spec fn agrees_everywhere(seen: Sighting, stock: Stock) -> Bool {
  all_agree(seen, stock.pond.swimmers) and every jar in stock.shelf {
    if jar is some(taken) { agrees(seen, taken.swimmer.globe) }
  }
}

// Whatever had been seen of a globe who existed then is still true, wherever she is now.
pub spec fn keeps_sightings_everywhere(was: Stock, now: Stock) -> Bool {
  now.pond.next_id >= was.pond.next_id and every seen: Sighting {
    if seen.globe.id < was.pond.next_id and agrees_everywhere(seen, was) {
      agrees_everywhere(seen, now)
    }
  }
}

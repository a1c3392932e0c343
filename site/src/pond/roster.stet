// Who is in the drop. The keeper chooses a globe by her id, so two with one id would be one globe
// in two places.
import ../life/globe { Globe }
import ../life/promises { copies_among, copies_within }
import ./pond { Departure }
import ./swimmer { Swimmer }

// How many globes in these families have this id.
pub spec fn copies_in(swimmers: [Swimmer], id: Int) -> Int {
  swimmers.sum(swimmer => copies_within(swimmer.globe, id))
}

// A mother who opens goes alone, and one who leaves takes her unborn with her.
pub spec fn copies_gone(departures: [Departure], id: Int) -> Int {
  departures.sum(gone => match gone.fate {
    :opened => Int(gone.swimmer.globe.id == id)
    :left => copies_within(gone.swimmer.globe, id)
  })
}

// Everyone who was in the drop, or has been given an id in `from..to` since, is either still there
// or among those who went.
pub spec fn accounts_for_all(
  was: [Swimmer],
  now: [Swimmer],
  gone: [Departure],
  from: Int,
  to: Int,
) -> Bool {
  every id: Int {
    copies_in(now, id) + copies_gone(gone, id) == copies_in(was, id) + Int(from <= id < to)
  }
}

// The first swimmer is the one who's followed. She's still first, unless she has opened.
pub spec fn keeps_following(was: [Swimmer], now: [Swimmer], gone: [Departure]) -> Bool {
  now[0].globe.id == was[0].globe.id
    or gone.any(
      it => it.swimmer.globe.id == was[0].globe.id and it.fate == :opened and it.was_followed
    )
}

// How many of these swimmers have this id and were put back.
pub spec fn put_back_among(swimmers: [Swimmer], id: Int) -> Int {
  swimmers.sum(swimmer => Int(swimmer.was_put_back and swimmer.globe.id == id))
}

spec fn put_back_opened(departures: [Departure], id: Int) -> Int {
  departures.sum(
    gone => Int(gone.fate == :opened and gone.swimmer.was_put_back and gone.swimmer.globe.id == id)
  )
}

// Each who had been put back is still there as one, unless she has opened, and nobody else has
// become one.
pub spec fn keeps_those_put_back(was: [Swimmer], now: [Swimmer], gone: [Departure]) -> Bool {
  every id: Int {
    put_back_among(now, id) + put_back_opened(gone, id) == put_back_among(was, id)
  }
}

pub spec fn has_same_globes(was: [Swimmer], now: [Swimmer]) -> Bool {
  now.size == was.size and every i in 0..was.size { identical(now[i].globe, was[i].globe) }
}

// No two globes share an id, and none has one that's still to be given out.
pub spec fn has_each_once(swimmers: [Swimmer], next_id: Int) -> Bool {
  every id: Int { copies_in(swimmers, id) <= Int(id < next_id) }
}

// The same question, for a saved drop as it's read.
pub fn are_ids_sound(swimmers: [Swimmer], next_id: Size) -> Bool {
  claim result == has_each_once(swimmers, next_id)

  var ids = List<Size>()
  for at, swimmer in swimmers {
    invariant every id: Int { ids.count(it => it == id) == copies_in(swimmers[..at], id) }

    ids.append(ids_within(swimmer.globe))
  }

  var seen = Set<Size>()
  for at, id in ids {
    invariant every other: Size { ids[..at].count(it => it == other) == Int(seen.has(other)) }
    invariant every other: Int { ids[..at].count(it => it == other) <= Int(other < next_id) }

    prove copies_in(swimmers, id) > Int(seen.has(id))
    if id >= next_id or seen.has(id) { return false }
    seen.add(id)
  }

  true
}

fn ids_within(globe: Globe) -> List<Size> {
  claim every id: Int { result.count(it => it == id) == copies_within(globe, id) }

  var ids: List<Size> = [globe.id]
  for at, child in globe.young {
    invariant every id: Int {
      ids.count(it => it == id) == Int(globe.id == id) + copies_among(globe.young[..at], id)
    }

    ids.append(ids_within(child))
  }

  ids
}

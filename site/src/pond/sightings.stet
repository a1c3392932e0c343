// What stays true of a globe for as long as she's in the drop, across any number of moments and
// openings. pond.stet claims it, and it's never run.
import ../life/globe { Globe }
import ../life/promises { copies_within, has_same_trait, is_set_free, keeps_settled_traits }
import ./roster { copies_in, has_each_once }
import ./swimmer { Swimmer }

// A globe as she once was, and the parent that she lay in, if she was unborn.
pub spec data Sighting { globe: Globe, parent_id: Int? }

// She hasn't gone back a stage, or changed the trait of one that she had finished.
pub spec fn is_later(was: Globe, now: Globe) -> Bool {
  Int(now.stage) >= Int(was.stage)
    and (was.stage == :granddaughter or has_same_trait(was, now, :granddaughter))
    and (was.stage != :swimmer or has_same_trait(was, now, :daughter))
}

// Wherever the one who was seen is in this family, she's her later self, in the same parent.
pub spec fn agrees(seen: Sighting, globe: Globe) -> Bool {
  (globe.id != seen.globe.id or is_later(seen.globe, globe)) and every child in globe.young {
    (child.id != seen.globe.id or seen.parent_id == globe.id) and agrees(seen, child)
  }
}

pub spec fn all_agree(seen: Sighting, swimmers: [Swimmer]) -> Bool {
  every swimmer in swimmers { agrees(seen, swimmer.globe) }
}

// Whatever had been seen of a globe who existed then is still true.
pub spec fn keeps_sightings(was: [Swimmer], now: [Swimmer], next_id: Int) -> Bool {
  every seen: Sighting {
    if seen.globe.id < next_id and all_agree(seen, was) { all_agree(seen, now) }
  }
}

// This is a true sighting of her, or of someone inside her.
spec fn is_within(seen: Sighting, globe: Globe, parent_id: Int?) -> Bool {
  (identical(seen.globe, globe) and seen.parent_id == parent_id)
    or any child in globe.young { is_within(seen, child, globe.id) }
}

pub spec fn is_among(seen: Sighting, swimmers: [Swimmer]) -> Bool {
  any swimmer in swimmers { is_within(seen, swimmer.globe, none) }
}

// What keeping them comes to. Find a globe in the drop, and find her id there again later. She has
// the traits that were fixed the first time, and if she's still unborn, she's in the same parent.
pub proof fn seen_twice(
  was: [Swimmer],
  now: [Swimmer],
  next_id: Int,
  first: Sighting,
  second: Sighting,
) {
  require has_each_once(was, next_id), keeps_sightings(was, now, next_id)
  require is_among(first, was), is_among(second, now), second.globe.id == first.globe.id
  claim is_later(first.globe, second.globe)
  claim second.parent_id is none or second.parent_id == first.parent_id

  prove copies_in(was, first.globe.id) <= Int(first.globe.id < next_id)
  prove every swimmer in was { agrees_if_single(first, swimmer.globe, none) } by {
    single_agrees(first, swimmer.globe, none)
  }

  prove every swimmer in now {
    if is_within(second, swimmer.globe, none) {
      is_later(first.globe, second.globe)
        and (second.parent_id is none or second.parent_id == first.parent_id)
    }
  } by {
    found_again(first, second, swimmer.globe, none)
  }
}

// A family agrees with a true sighting unless someone else in it has her id, and with any other
// sighting unless someone has that one's id.
spec fn agrees_if_single(seen: Sighting, globe: Globe, parent_id: Int?) -> Bool {
  copies = copies_within(globe, seen.globe.id)
  is_here = is_within(seen, globe, parent_id)
  copies >= Int(is_here)
    and (copies > Int(is_here)
      or (agrees(seen, globe) and (globe.id != seen.globe.id or seen.parent_id == parent_id)))
}

proof fn single_agrees(seen: Sighting, globe: Globe, parent_id: Int?) {
  claim agrees_if_single(seen, globe, parent_id)

  prove every child in globe.young { agrees_if_single(seen, child, globe.id) } by {
    single_agrees(seen, child, globe.id)
  }
}

// Whoever has her id in a family that agrees with the first sighting is her later self.
proof fn found_again(first: Sighting, second: Sighting, globe: Globe, parent_id: Int?) {
  require agrees(first, globe),
    is_within(second, globe, parent_id),
    second.globe.id == first.globe.id
  claim is_later(first.globe, second.globe)
  claim second.parent_id
    == if identical(second.globe, globe) and second.parent_id == parent_id {
      parent_id
    } else {
      first.parent_id
    }

  if globe.young.first_where(child => is_within(second, child, globe.id)) is some(child) {
    found_again(first, second, child, globe.id)
  }
}

pub proof fn kept_in_a_moment(was: Globe, now: Globe) {
  require keeps_settled_traits(was, now)
  claim every seen: Sighting {
    if agrees(seen, was) { agrees(seen, now) }
  }

  prove every i in 0..was.young.size {
    every seen: Sighting {
      if agrees(seen, was.young[i]) { agrees(seen, now.young[i]) }
    }
  } by {
    kept_in_a_moment(was.young[i], now.young[i])
  }
}

pub proof fn kept_in_an_opening(mother: Globe, freed: [Globe], next_id: Int) {
  require freed.size == mother.young.size
  require every i in 0..freed.size { is_set_free(mother.young[i], freed[i], next_id) }
  claim every seen: Sighting {
    if seen.globe.id < next_id and agrees(seen, mother) {
      every globe in freed { agrees(seen, globe) }
    }
  }
}

// Swimmers whose ids all came later can contradict no sighting of those who were there before.
pub proof fn kept_by_strangers(strangers: [Swimmer], first_id: Int) {
  require every id: Int { id >= first_id or copies_in(strangers, id) == 0 }
  claim every seen: Sighting { seen.globe.id >= first_id or all_agree(seen, strangers) }

  prove every seen: Sighting { seen.globe.id >= first_id or all_agree(seen, strangers) } by {
    prove seen.globe.id >= first_id or copies_in(strangers, seen.globe.id) == 0
    prove every swimmer in strangers { agrees_if_single(seen, swimmer.globe, none) } by {
      single_agrees(seen, swimmer.globe, none)
    }
  }
}

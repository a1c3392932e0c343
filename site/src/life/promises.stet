// The terms in which a family's rules are stated, mostly as comparisons of a globe before and
// after. The claims about a globe, the mark, the pond and the shelf all use them, and they're never
// run.
import ./care { Stage, Trait }
import ./globe { Globe, room_per_cell, swelling_parts }

// How many globes have this id, of her and those inside her.
pub spec fn copies_within(globe: Globe, id: Int) -> Int {
  claim result >= 0

  Int(globe.id == id) + globe.young.sum(child => copies_within(child, id))
}

pub spec fn copies_among(globes: [Globe], id: Int) -> Int {
  globes.sum(globe => copies_within(globe, id))
}

// At any depth, `now` has everyone that `was` had, and one new globe for each id in `from..to`.
pub spec fn adds_fresh_ids(was: [Globe], now: [Globe], from: Int, to: Int) -> Bool {
  from <= to and every id: Int {
    copies_among(now, id) == copies_among(was, id) + Int(from <= id < to)
  }
}

// All the food that has ever reached her and those inside her.
pub spec fn food_within(globe: Globe) -> Int { globe.larder + globe.eaten + food_of_young(globe) }

spec fn food_of_young(globe: Globe) -> Int { globe.young.sum(child => food_within(child)) }

// At every depth, the young gain no more than their own parent had left after her meal. None of
// them loses any, so what one gains can't have come from a sister, and nothing flows back outward.
pub spec fn is_fed_through_parents(was: Globe, now: Globe) -> Bool {
  now.eaten >= was.eaten
    and food_of_young(now) - food_of_young(was) <= was.larder - (now.eaten - was.eaten)
    and now.young.size == was.young.size
    and every i in 0..was.young.size {
      food_within(now.young[i]) >= food_within(was.young[i])
        and is_fed_through_parents(was.young[i], now.young[i])
    }
}

// At every depth, a globe that no food has reached gains no buds, cells or bulk.
pub spec fn grows_only_on_food(was: Globe, now: Globe) -> Bool {
  (was.larder > 0
      or (now.buds.growth == was.buds.growth
        and now.size.growth == was.size.growth
        and now.bulk == was.bulk))
    and now.young.size == was.young.size
    and every i in 0..was.young.size { grows_only_on_food(was.young[i], now.young[i]) }
}

// Her daughters' combined size is more than the room inside her.
pub spec fn is_outgrown(mother: Globe) -> Bool {
  mother.young.sum(child => child.bulk) > mother.cell_count() * room_per_cell
}

spec fn bulk_inside(mother: Globe) -> Int { mother.young.sum(child => child.bulk) }

pub spec fn percent_full(mother: Globe) -> Int { bulk_inside(mother) * 100 / mother.room() }

// The most that her daughters can swell in a moment would be too much for her.
pub spec fn is_brimming(mother: Globe) -> Bool {
  bulk_inside(mother) * (swelling_parts + 1) / swelling_parts > mother.room()
}

// Her young have had a moment's swelling at most, and if she's a mother, her room is the same.
pub spec fn fills_slowly(was: Globe, now: Globe) -> Bool {
  now.id == was.id
    and (was.stage != :swimmer or now.room() == was.room())
    and bulk_inside(now) * swelling_parts <= bulk_inside(was) * (swelling_parts + 1)
}

// She hasn't opened, and is no fuller than this percent, unless she already was.
pub spec fn is_held_at(percent: Int, was: Globe, now: Globe) -> Bool {
  now.id == was.id and percent_full(now) <= max(percent, percent_full(was))
}

// Her trait of this stage is the same, and so is the figure that the page shows for it.
pub spec fn has_same_trait(was: Globe, now: Globe, stage: Stage) -> Bool {
  match stage {
    :granddaughter => now.buds == was.buds and now.bud_count() == was.bud_count()
    :daughter => now.size == was.size and now.cell_count() == was.cell_count()
    :swimmer => now.strength == was.strength and now.power() == was.power()
  }
}

// The same globes are in the same places, and none has changed a trait outside its own stage.
pub spec fn keeps_settled_traits(was: Globe, now: Globe) -> Bool {
  now.id == was.id
    and now.stage == was.stage
    and (was.stage == :granddaughter or has_same_trait(was, now, :granddaughter))
    and (was.stage == :daughter or has_same_trait(was, now, :daughter))
    and (was.stage == :swimmer or has_same_trait(was, now, :swimmer))
    and now.young.size == was.young.size
    and every i in 0..was.young.size { keeps_settled_traits(was.young[i], now.young[i]) }
}

// She's the same globe, one stage on, with the same traits and the same food.
spec fn has_moved_out(was: Globe, now: Globe) -> Bool {
  now.id == was.id
    and Int(now.stage) == Int(was.stage) + 1
    and has_same_trait(was, now, :granddaughter)
    and has_same_trait(was, now, :daughter)
    and has_same_trait(was, now, :swimmer)
    and now.larder == was.larder
    and now.eaten == was.eaten
}

// A bud that has just become a globe has had no food, and has formed nothing.
spec fn starts_with_nothing(globe: Globe) -> Bool {
  globe.larder == 0
    and globe.eaten == 0
    and globe.bulk == 0
    and globe.buds == Trait()
    and globe.size == Trait()
    and globe.strength == Trait()
    and globe.young.is_empty()
}

// A granddaughter has moved out by a stage, and those inside her are all new. No id from `next_id`
// on had been given out before.
pub spec fn is_promoted(was: Globe, now: Globe, next_id: Int) -> Bool {
  has_moved_out(was, now)
    and every child in now.young { child.id >= next_id and starts_with_nothing(child) }
}

// A daughter has moved out by a stage, and so has each of her own young, who are all still inside
// her.
pub spec fn is_set_free(was: Globe, now: Globe, next_id: Int) -> Bool {
  has_moved_out(was, now)
    and now.young.size == was.young.size
    and every i in 0..was.young.size { is_promoted(was.young[i], now.young[i], next_id) }
}

pub proof fn same_globes_same_copies(was: Globe, now: Globe, id: Int) {
  require keeps_settled_traits(was, now)
  claim copies_within(now, id) == copies_within(was, id)

  prove every i in 0..was.young.size {
    copies_within(now.young[i], id) == copies_within(was.young[i], id)
  } by {
    same_globes_same_copies(was.young[i], now.young[i], id)
  }
}

// A globe, with her unborn inside her. How a family feeds, forms its traits and opens is claimed
// here, and no other file can write a Globe's fields.
import json { Json }
import ./promises {
  adds_fresh_ids, copies_within, fills_slowly, food_within, grows_only_on_food,
  is_fed_through_parents, is_outgrown, is_promoted, is_set_free, keeps_settled_traits, percent_full,
  same_globes_same_copies,
}
import ./care { Care, Percent, Stage, Trait, full_growth }

pub const fewest_buds = 3
pub const most_buds = 8
pub const growth_per_bud = full_growth / 6
pub const fewest_cells = 1000
pub const most_cells = 4000
pub const least_strength = 10

// A globe of one cell would cover 1,000 units of bulk. This many of those would be room inside.
pub const room_per_cell = 520

// In one moment, a daughter swells by no more than one part in this many.
pub const swelling_parts = 250

// The bulk that a daughter starts with, in the smallest mother with the most daughters.
const least_bulk = fewest_cells * room_per_cell / first_share(most_buds)

pub type Globe {
  pub readonly id: Size,
  pub readonly stage: Stage,
  // Her three traits, in the order that she forms them.
  pub readonly buds: Trait = Trait(),
  pub readonly size: Trait = Trait(),
  pub readonly strength: Trait = Trait(),
  // Every crumb of food that has stayed with her is either in her larder or eaten.
  pub readonly larder: Size = 0,
  pub readonly eaten: Size = 0,
  // How much of her mother's room she takes up, while she's a daughter.
  pub readonly bulk: Size = 0,
  // An unborn globe exists only as an item of this list, so she has exactly one parent.
  pub readonly young: List<Globe> = [],
}
  // Each of her buds has become a globe, one generation further in.
  claim @young.size == if @stage == :granddaughter { 0 } else { buds_of(@buds) }
  claim every child in @young { Int(child.stage) == Int(@stage) - 1 }
  // No trait begins before its stage.
  claim @stage != :granddaughter or (@size == Trait() and @bulk == 0)
  claim @stage == :swimmer or @strength == Trait()
  claim @larder <= @stage.capacity
  // Daughters swell in proportion to their bulk, so with too little they'd never outgrow her.
  claim @stage != :swimmer or every child in @young { child.bulk >= least_bulk }
  // These bind any method that's added later too.
  claim every method { keeps_settled_traits(old self, self) }
  claim every method { is_fed_through_parents(old self, self) }
  claim every method { grows_only_on_food(old self, self) }

pub Globe is Json

fn buds_of(buds: Trait) -> Int { min(most_buds, fewest_buds + buds.growth / growth_per_bud) }

pub fn Globe.bud_count(self) -> Int { buds_of(@buds) }

pub fn Globe.cell_count(self) -> Int {
  fewest_cells + @size.growth * (most_cells - fewest_cells) / full_growth
}

// Her swimming strength, out of 100.
pub fn Globe.power(self) -> Int {
  least_strength + @strength.growth * (100 - least_strength) / full_growth
}

// Globes whose ids differ by this are twins, with one name, the same knacks and the same ways.
// Names repeat every 696 ids and knacks every 31, and it takes weeks of hurrying to give out this
// many.
pub const id_cycle = 696 * 31 * 5000

// What decides her own ways, such as how she wanders.
pub fn Globe.seed(self) -> Size { @id % id_cycle }

pub fn Globe.trait_of(self, stage: Stage) -> Trait {
  match stage {
    :granddaughter => @buds
    :daughter => @size
    :swimmer => @strength
  }
}

// How well fed she is. A larder that's a fifth full counts as nothing, since that only keeps her
// going, and one that's seven tenths full counts as plenty.
pub fn Globe.food(self) -> Percent { (@larder * 200 / @stage.capacity - 40).clamp(0, 100) }

// One moment in a swimmer's life. `water` is how rich the water round her is. Light shines through
// to all three generations, but only she can reach the water. Returns the crumbs that she caught.
pub fn Globe.live_a_moment(edit self, light: Percent, water: Percent) -> ignorable Size {
  require @stage == :swimmer
  claim food_within(self) == food_within(old self) + result
  claim if water == 0 { result == 0 }
  claim fills_slowly(old self, self)
  claim every id: Int { copies_within(self, id) == copies_within(old self, id) } by {
    same_globes_same_copies(old self, self, id)
  }

  @develop(light)
  caught = @appetite(water * 10)
  @larder += caught
  caught
}

// The crumbs that she draws in one moment from a source that's this many thousandths full.
fn Globe.appetite(self, source: Int) -> Size {
  max(0, @stage.capacity * source / 1000 - @larder) / 5
}

// She grows, and passes some of her larder to each of her young. They have already had their turn
// by then, so food soaks inward by one generation at a time.
fn Globe.develop(edit self, light: Percent) {
  claim food_within(self) == food_within(old self)
  claim @bulk >= old @bulk and @bulk * swelling_parts <= old @bulk * (swelling_parts + 1)
  claim fills_slowly(old self, self)

  @grow(light)
  fullness = @larder * 1000 / @stage.capacity
  spec before = self
  for at, edit child in @young {
    invariant @larder <= before.larder and food_within(self) == food_within(before)
    invariant @young[..at].sum(it => it.bulk) * swelling_parts
      <= before.young[..at].sum(it => it.bulk) * (swelling_parts + 1)
    invariant every i in 0..at {
      keeps_settled_traits(before.young[i], @young[i])
        and food_within(@young[i]) >= food_within(before.young[i])
        and is_fed_through_parents(before.young[i], @young[i])
        and grows_only_on_food(before.young[i], @young[i])
    }

    child.develop(light)
    share = min(@larder, child.appetite(fullness))
    @larder -= share
    child.larder += share
  }
}

fn Globe.grow(edit self, light: Percent) {
  care = Care { light, food: @food() }
  gain = care.suits(@stage) * @stage.pace * knack(@id, @stage) / 100
  match @stage {
    :granddaughter => @buds.shape(care, gain)
    :daughter => {
      @size.shape(care, gain)
      @bulk += @swelling()
    }
    :swimmer => @strength.shape(care, gain)
  }

  meal = @larder.ceil_div(60)
  @larder -= meal
  @eaten += meal
}

// Sisters differ a little. This is from 85 to 115, and is always the same for one trait of one
// globe.
fn knack(id: Size, stage: Stage) -> Int { 85 + (id % 31 * (12 + 5 * Int(stage)) + 15) % 31 }

// A daughter swells in proportion to her bulk, and faster the more cells she has. A little food is
// enough to do it slowly, but she can't do it on none.
fn Globe.swelling(self) -> Size {
  vigor = @larder * 100 / (@larder + @stage.capacity / 10)
  @bulk * vigor * (@cell_count() + 3000) / 160_000_000
}

pub fn Globe.room(self) -> Int { @cell_count() * room_per_cell }
pub fn Globe.brood_bulk(self) -> Int { @young.sum(child => child.bulk) }

// Her daughters' combined size is more than the room inside her, so it's time for her to open.
pub fn Globe.is_outgrown(self) -> Bool {
  claim result == is_outgrown(self)

  @brood_bulk() > @room()
}

// How much of a swimmer's room her daughters fill, rounded down.
pub fn Globe.percent_full(self) -> Int {
  claim result == percent_full(self)

  @brood_bulk() * 100 / @room()
}

// Each of a mother's daughters starts with this fraction of her room, as 1 over the result.
pub fn first_share(sisters: Int) -> Int { 2 * sisters + 4 }

// A swimmer from the wild, whose buds and size were formed before the keeper came.
pub fn Globe.wild(buds: Percent, size: Percent, edit next_id: Size) -> Globe {
  claim result.stage == :swimmer and food_within(result) == 0
  claim adds_fresh_ids([], [result], old next_id, next_id)

  wild = Globe { id: take_id(edit next_id), stage: :granddaughter, buds: Trait(buds) }
  var young = List<Globe>()
  for _ in 0..wild.bud_count() {
    invariant young.sum(child => food_within(child)) == 0
    invariant adds_fresh_ids([], young, wild.id + 1, next_id)

    young.push(Globe { id: take_id(edit next_id), stage: :granddaughter, buds: Trait(buds) })
  }

  set_free(Globe { ..wild, stage: :daughter, size: Trait(size), young }, edit next_id)
}

fn take_id(edit next_id: Size) -> Size {
  next_id += 1
  next_id - 1
}

// A daughter becomes a swimmer, and those inside her each move out by a generation.
fn set_free(daughter: Globe, edit next_id: Size) -> Globe {
  proved require daughter.stage == :daughter
  claim is_set_free(daughter, result, old next_id) and not is_outgrown(result)
  claim food_within(result) == food_within(daughter)
  claim adds_fresh_ids([daughter], [result], old next_id, next_id)

  bulk = daughter.room() / first_share(daughter.young.size)
  var young = List<Globe>()
  for at, child in daughter.young {
    invariant adds_fresh_ids(daughter.young[..at], young, old next_id, next_id)

    young.push(promote(child, bulk, edit next_id))
  }

  Globe { ..daughter, stage: :swimmer, young }
}

// A granddaughter becomes a daughter, and each of her buds becomes a new granddaughter.
fn promote(granddaughter: Globe, bulk: Size, edit next_id: Size) -> Globe {
  proved require granddaughter.stage == :granddaughter
  claim is_promoted(granddaughter, result, old next_id) and result.bulk == bulk
  claim food_within(result) == food_within(granddaughter)
  claim adds_fresh_ids([granddaughter], [result], old next_id, next_id)

  var young = List<Globe>()
  for _ in 0..granddaughter.bud_count() {
    invariant adds_fresh_ids([], young, old next_id, next_id)

    young.push(Globe { id: take_id(edit next_id), stage: :granddaughter })
  }

  Globe { ..granddaughter, stage: :daughter, bulk, young }
}

// The swimmers that her daughters become, if it's time for her to open.
pub fn Globe.release(self, edit next_id: Size) -> List<Globe>? {
  require @stage == :swimmer
  claim (result is not none) == is_outgrown(self)
  claim if result is some(freed) {
    freed.size == @young.size
      and every i in 0..freed.size { is_set_free(@young[i], freed[i], old next_id) }
  }

  // Each has room to spare, so one opening never sets off another.
  claim if result is some(freed) {
    every globe in freed { not is_outgrown(globe) }
  }

  // Everyone inside her comes out once, and each new globe has an id of her own.
  claim match result {
    some(freed) => adds_fresh_ids(@young, freed, old next_id, next_id)
    none => next_id == old next_id
  }

  // An opening makes no food. All that's lost is what was the mother's own.
  claim if result is some(freed) {
    freed.sum(globe => food_within(globe)) == food_within(self) - @larder - @eaten
  }

  if not @is_outgrown() { return none }
  var freed = List<Globe>()
  for at, daughter in @young {
    invariant adds_fresh_ids(@young[..at], freed, old next_id, next_id)

    freed.push(set_free(daughter, edit next_id))
  }

  freed
}

// The conditions that a globe lives in, and what they do to the trait that she's forming.
import json { Json }

pub type Percent = Int where 0 <= it <= 100

// A trait's growth runs from 0 to this.
pub const full_growth = 3_000_000
pub type Growth = Int where 0 <= it <= full_growth

pub data Care { light: Percent, food: Percent }

// A globe passes through these stages from the inside out, and forms one trait in each. Her `pace`
// is how fast that trait grows, and her `capacity` is how many crumbs of food she can hold.
pub table Stage | pace: Int | capacity: Int {
  granddaughter | 85        | 3_000
  daughter      | 95        | 48_000
  swimmer       | 85        | 768_000
}

pub Stage is Json

// How well the care suits the trait of this stage. Each trait likes a different corner of light and
// food, so no afternoon can be the best for all three generations.
pub fn Care.suits(self, stage: Stage) -> Percent {
  match stage {
    :granddaughter => (100 - @light) * @food / 100
    :daughter => @light * @food / 100
    :swimmer => @light * (100 - @food) / 100
  }
}

pub proof fn no_care_suits_everyone(care: Care) {
  claim care.suits(:granddaughter) + care.suits(:daughter) + care.suits(:swimmer) <= 100
}

// How far a trait has grown, and the care that it had, added up over the moments of its stage.
pub type Trait {
  pub readonly growth: Growth = 0,
  moments: Size = 0,
  light_total: Size = 0,
  food_total: Size = 0,
}

pub Trait is Json

// A trait that was formed before the keeper came, or, at 0, one that hasn't begun.
pub fn Trait.new(percent: Percent = 0) -> Trait { Trait { growth: full_growth / 100 * percent } }

pub fn Trait.shape(edit self, care: Care, gain: Size) {
  @growth = min(full_growth, @growth + gain)
  @moments += 1
  @light_total += care.light
  @food_total += care.food
}

// The average care that shaped this trait. It's none if the keeper had no part in it.
pub fn Trait.usual_care(self) -> Care? {
  if @moments == 0 { return none }
  Care {
    light: try Percent.of(@light_total / @moments),
    food: try Percent.of(@food_total / @moments),
  }
}

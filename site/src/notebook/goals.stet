// The field notes: things for the keeper to try. All that there is to a note is here, as its row in
// the table and its line in `is_met`.
import json { Json }
import ../pond/pond { Pond }
import ../pond/swimmer { Swimmer }

// The first few teach the tools, and the last two take the longest.
pub table Goal | title: Str         | how: Str {
  lamp         | "Toward the light" | "Drag anywhere to move the lamp. The globes will follow it."
  meal         | "A meal for three" | "Add nutrients, and watch them soak inward to the granddaughters."
  depth        | "Three deep"       | "Tap a daughter, and then a granddaughter inside her."
  opening      | "An opening"       | "Stay with a mother until her daughters outgrow her."
  racer        | "A racer"          | "Raise a mother’s strength to 90, in bright light and plain water."
  giant        | "A giant"          | "See a daughter born with 3,400 cells. Keep her mother brightly lit and fed."
  full_house   | "A full house"     | "See a globe born with 8 daughters. Dim the lamp and feed her grandmother."
  dewdrop      | "A dewdrop"        | "See a daughter born with under 1,200 cells."
  paragon      | "Three afternoons" | "Give one globe 7 buds, then 3,000 cells, then a strength of 80."
  heirloom     | "An heirloom"      | "Keep a mother in a jar, put her back in a fresh drop, and see her open."
}

pub Goal is Json

// Only the followed line counts. It's looked at in each frame, at the camera's `level`, and its
// mother once more as she opens. An incomer is one who was born or found in another drop.
pub type Occasion =
  | looking(pond: read Pond, level: Int)
  | opened(mother: read Swimmer, is_incomer: Bool)

pub fn Occasion.mother(self) -> read Swimmer {
  match self {
    :looking(pond, _) => pond.followed()
    :opened(mother, _) => mother
  }
}

pub fn Goal.is_met(self, occasion: Occasion) -> Bool {
  mother = occasion.mother().globe
  was_born = not occasion.mother().is_wild()
  match self {
    :lamp => occasion is :looking(pond, _) and pond.water.lamp.length() > 0.0
    :meal => occasion is :looking(pond, _) and pond.line()[2].food() >= 65
    :depth => occasion is :looking(_, level) and level == 3
    :opening => was_born
    :racer => mother.power() >= 90
    :giant => was_born and mother.cell_count() >= 3400
    :full_house => mother.young.size == 8
    :dewdrop => was_born and mother.cell_count() < 1200
    :paragon => mother.young.size >= 7 and mother.cell_count() >= 3000 and mother.power() >= 80
    :heirloom => occasion is :opened(_, is_incomer) and is_incomer
  }
}

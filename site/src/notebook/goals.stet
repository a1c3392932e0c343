// Things for the keeper to try. The first few teach the tools, and the last two take the longest.
import json { Json }
import ../pond/pond { Pond }
import ../pond/swimmer { Swimmer }

pub table Goal | title: Str         | how: Str {
  lamp         | "Toward the light" | "Drag anywhere to move the lamp. The globes will follow it."
  meal         | "A meal for three" | "Add nutrients, and watch them soak inward to the granddaughters."
  depth        | "Three deep"       | "Tap a daughter, and then a granddaughter inside her."
  opening      | "An opening"       | "Stay with a mother until her daughters outgrow her."
  racer        | "A racer"          | "Raise a mother’s strength to 90, in bright light and plain water."
  giant        | "A giant"          | "See a daughter born with 3,400 cells. Keep her mother brightly lit and fed."
  full_house   | "A full house"     | "See a globe born with 8 daughters. Dim the lamp and feed her grandmother."
  dewdrop      | "A dewdrop"        | "See a daughter born with under 1,200 cells."
  paragon      | "Three afternoons" | "Give one globe 7 buds, then 3,000 cells, then a strength of 80."
  heirloom     | "An heirloom"      | "Keep a mother in a jar, put her back in a fresh drop, and see her open."
}

pub Goal is Json

// Only the followed line counts. `level` is the camera's.
pub fn Goal.is_met(self, pond: Pond, level: Int) -> Bool {
  match self {
    :lamp => pond.water.lamp.length() > 0.0
    :meal => pond.line()[2].food() >= 65
    :depth => level == 3
    else => @is_met_by(pond.followed())
  }
}

// Whether a mother meets it just by being as she is.
pub fn Goal.is_met_by(self, swimmer: Swimmer) -> Bool {
  mother = swimmer.globe
  match self {
    :lamp | :meal | :depth | :heirloom => false
    :opening => not swimmer.is_wild()
    :racer => mother.power() >= 90
    :giant => not swimmer.is_wild() and mother.cell_count() >= 3400
    :full_house => mother.young.size == 8
    :dewdrop => not swimmer.is_wild() and mother.cell_count() < 1200
    :paragon => mother.young.size >= 7 and mother.cell_count() >= 3000 and mother.power() >= 80
  }
}

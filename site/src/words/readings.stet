// What the page says about a globe.
import ../life/care { Care, Percent, Stage, full_growth }
import ../life/globe { Globe, most_buds }
import ../shelf/stock { Refusal }
import ./names { name_of }

pub table role_of(stage: Stage) -> Str {
  :swimmer       => "Mother"
  :daughter      => "Daughter"
  :granddaughter => "Granddaughter"
}

// The trait that's formed in each stage.
pub table trait_name(stage: Stage) -> Str {
  :swimmer       => "Strength"
  :daughter      => "Size"
  :granddaughter => "Buds"
}

pub fn trait_amount(globe: Globe, stage: Stage) -> Text {
  match stage {
    :swimmer => "{globe.power()} of 100"
    :daughter => "{globe.cell_count().with_commas()} cells"
    :granddaughter => "{globe.bud_count()} buds"
  }
}

// Her traits, without those that haven't begun. There are no headings, so each names itself.
pub fn traits_so_far(globe: Globe) -> Text {
  begun = Stage.all.filter(stage => Int(stage) <= Int(globe.stage))
  begun.map(stage => named_amount(globe, stage)).join(" · ")
}

pub fn named_amount(globe: Globe, stage: Stage) -> Text {
  if stage == :swimmer { "strength {globe.power()}" } else { trait_amount(globe, stage) }
}

pub table best_words(stage: Stage) -> Str {
  :swimmer       => "the greatest strength"
  :daughter      => "the most cells"
  :granddaughter => "the most buds"
}

table light_word(light: Percent) -> Str {
  0..=35  => "dim"
  36..=64 => "half-lit"
  else    => "bright"
}

table food_word(food: Percent) -> Str {
  0..=35  => "lean"
  36..=64 => "half-fed"
  else    => "rich"
}

pub fn describe_care(care: Care) -> Text { "{light_word(care.light)}, {food_word(care.food)}" }

table pace_words(suitability: Percent) -> Str {
  0..=4   => "resting"
  5..=24  => "creeping up"
  25..=59 => "growing"
  else    => "growing fast"
}

pub type Progress = fixed | forming | later

pub data TraitReading {
  key stage: Stage,
  progress: Progress,
  amount: Text,
  percent: Int,
  note: Text,
}

pub data Reading { id: Size, key stage: Stage, name: Text, traits: List<TraitReading> }

// `light` is what falls on her now.
pub fn reading_of(globe: Globe, light: Percent) -> Reading {
  traits = Stage.all.map(stage => trait_reading(globe, stage, light))
  Reading { id: globe.id, stage: globe.stage, name: name_of(globe.id), traits }
}

fn trait_reading(globe: Globe, stage: Stage, light: Percent) -> TraitReading {
  if Int(stage) > Int(globe.stage) {
    return TraitReading {
      stage,
      progress: :later,
      amount: "Not yet",
      percent: 0,
      note: "as a {role_of(stage).lower_ascii()}",
    }
  }

  formed = globe.trait_of(stage)
  note = if stage != globe.stage {
    formed.usual_care().map(care => describe_care(care)) else "in the wild"
  } else if is_at_most(globe, stage) {
    "at its most"
  } else {
    pace_words(Care { light, food: globe.food() }.suits(stage))
  }

  TraitReading {
    stage,
    progress: if stage == globe.stage { :forming } else { :fixed },
    amount: trait_amount(globe, stage),
    percent: if is_at_most(globe, stage) { 100 } else { formed.growth * 100 / full_growth },
    note,
  }
}

fn is_at_most(subject: Globe, stage: Stage) -> Bool {
  subject.trait_of(stage).growth == full_growth
    or (stage == :granddaughter and subject.bud_count() == most_buds)
}

// The stage whose trait this care does the most for, unless it does little for any.
pub fn favored_stage(care: Care) -> Stage? {
  best = try Stage.all.max_by(stage => care.suits(stage))
  if care.suits(best) >= 30 { best } else { none }
}

// `line` is a mother, her daughter and her granddaughter.
pub fn forecast(care: Care, line: [Globe; 3]) -> Text {
  stage = favored_stage(care) else return "This does little for any of the three."
  match stage {
    :swimmer => "This favors the mother: {name_of(line[0].id)}’s strength."
    :daughter => "This favors the daughters: {name_of(line[1].id)}’s size."
    :granddaughter => "This favors the granddaughters: {name_of(line[2].id)}’s buds."
  }
}

pub fn describe_opening(mother: Globe, heir: Globe) -> Text {
  "{name_of(mother.id)} has opened. {name_of(heir.id)} rolls out with {trait_amount(heir, :daughter)}"
    + " and {heir.young.size} daughters of her own."
}

pub fn describe_refusal(refusal: Refusal, name: Str) -> Text {
  match refusal {
    :every_jar_taken => "Every jar is taken, so {name} stays in the drop."
    :last_swimmer => "{name} is the drop’s last swimmer, so she stays."
  }
}

pub fn describe_damage(lost_jars: [Int]) -> Text {
  "Part of what was saved couldn’t be read, so it starts afresh."
    + lost_jars.map(place => " Jar {place + 1} is empty.").join("")
}

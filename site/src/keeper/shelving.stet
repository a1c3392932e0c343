// Keeping a family in a jar, putting her back, pouring her away, and drawing a fresh drop.
import widgets/dialog
import widgets/toasts
import ../shelf/jar { Jar }
import ../shelf/stock { Stock }
import ../words/names { name_of }
import ../words/readings { describe_refusal }
import ./eyepiece
import ./tending { Outcome }

const seal_count = 1_000_000_000

pub fn keep_followed() { commit_for_her(move_to_jar) }

// The change is meant for the mother on the card, and another tab may have moved on from her.
pub fn commit_for_her(change: fn(edit Stock) -> Outcome) -> ignorable Outcome {
  meant_id = tending.pond.followed().globe.id
  tending.commit(stock => {
    if stock.pond.followed().globe.id == meant_id { change(edit stock) } else { :too_late }
  })
}

pub fn move_to_jar(edit stock: Stock) -> Outcome {
  mother = copy stock.pond.followed()
  name = name_of(mother.globe.id)
  place = stock.keep(Random.below(seal_count)) catch refusal {
    toasts.show(describe_refusal(refusal, name))
    return :nothing_to_save
  }

  eyepiece.show_kept(mother)
  toasts.show("{name} is in jar {place + 1}.")
  :changed
}

pub fn put_back(jar: Jar) {
  tending.commit(stock => {
    if not stock.put_back(jar) { return :too_late }
    id = jar.swimmer.globe.id
    eyepiece.show_put_back(id)
    toasts.show("{name_of(id)} is back in the drop.")
    :changed
  })
}

pub fn pour_away(jar: Jar) {
  tending.commit(stock => if stock.pour_away(jar) { :changed } else { :too_late })
}

pub fn ask_for_fresh_drop() {
  changes_when_asked = tending.outside_shelf_changes
  if await dialog.confirm(
    "Draw a fresh drop?",
    detail: "These globes go back to the pond, and four wild ones take their place."
      + " Your shelf of jars, field notes and diary are kept.",
    accept: "Let them go",
    is_destructive: true,
  ) {
    draw_fresh_drop(changes_when_asked)
  }
}

// The keeper was told that the jars are safe, and a family that another tab has put back since
// would be lost. A mark may have filled a jar meanwhile, but that loses nobody.
pub fn draw_fresh_drop(changes_when_asked: Int) {
  tending.commit(stock => {
    if tending.outside_shelf_changes != changes_when_asked { return :too_late }
    stock.draw_fresh_drop(Random.below(1000))
    eyepiece.show_fresh_drop(stock.pond)
    :changed
  })
}

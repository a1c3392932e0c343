// All that the keeper can do to the drop.
import widgets/dialog
import widgets/toasts
import ./keeper/tending { Outcome }
import ./life/mark { Mark }
import ./notebook/notebook { Find, Notebook }
import ./paint/departures { fading_seconds }
import ./paint/lifts { Lift, lifting_seconds }
import ./pond/camera { Camera }
import ./pond/geometry { Vector }
import ./pond/pond { Departure }
import ./pond/swimmer { Swimmer }
import ./pond/water { Water }
import ./shelf/jar { Jar }
import ./shelf/stock { Stock }
import ./words/names { name_of }
import ./words/readings { describe_opening, describe_refusal }

const hurried_speed = 4.0
const seal_count = 1_000_000_000

pub var camera = Camera(tending.pond)

// Those who have just opened, left or been kept, and can still be seen.
pub var departed = List<Departure>()
pub var lifted = List<Lift>()
pub var is_hurried = false

// The camera goes by the keeper's own time, so it still glides while the pond is paused.
pub fn pass_time(seconds: F64, is_phone: Bool) {
  if not tending.is_paused {
    run_pond(if @is_hurried { seconds * hurried_speed } else { seconds })
  }

  @camera.follow(tending.pond, seconds, is_phone: is_phone)
  for edit lift in @lifted { lift.age += seconds }
  @lifted.retain(lift => lift.age < lifting_seconds)
  note_finds()
  tending.save_any_news()
}

// The pond stops at a mark, however long the frame, and has the rest of its time afterward.
fn run_pond(seconds: F64) {
  end = tending.pond.seconds + seconds
  advance_pond(seconds)
  if not tending.is_at_mark { return }
  rest = max(0.0, end - tending.pond.seconds)

  // Her last moments may have earned a field note.
  note_finds()
  keep_if_at_mark()
  if not tending.is_paused { advance_pond(rest) }
}

fn advance_pond(seconds: F64) {
  for gone in tending.advance(seconds) {
    if gone.was_watched { follow_opening(gone.swimmer) }
    @departed.push(gone)
  }

  now = tending.pond.seconds
  @departed.retain(gone => now - gone.seconds < fading_seconds)
}

fn follow_opening(mother: Swimmer) {
  @camera.move_out_a_generation()
  is_incomer = tending.pond.is_incomer(mother)
  write_and_announce(notebook => notebook.record(mother, is_incomer: is_incomer))
  toasts.show(describe_opening(mother.globe, tending.pond.watched().globe), duration: 7s)
}

fn note_finds() {
  finds = tending.notebook.new_finds(tending.pond, @camera.level())
  if finds.is_empty() { return }
  write_and_announce(notebook => {
    notebook.finds.extend(finds)
    finds
  })
}

fn write_and_announce(write: fn(edit Notebook) -> List<Find>) {
  for find in tending.write_in_notebook(write) {
    toasts.show("Field note: {find.goal.title}", kind: :success)
  }
}

pub fn toggle_hurry() { @is_hurried = not @is_hurried }

fn change_water(change: fn(edit Water)) { tending.adjust(stock => stock.change_water(change)) }

pub fn set_brightness(brightness: Int) {
  change_water(water => water.brightness = brightness.clamp(0, 100))
}

pub fn feed_at(point: Vector) { change_water(water => water.add_pinch(point)) }
pub fn feed_watched() { feed_at(tending.pond.watched().position) }
pub fn rinse() { change_water(water => water.rinse()) }
pub fn move_lamp(to: Vector) { change_water(water => water.move_lamp(to)) }

// Looking can earn a field note.
fn zoom(depth: F64) {
  tending.count_as_used()
  @camera.go_to(depth)
}

pub fn zoom_to(level: Int) { zoom(F64(level)) }

// One generation is about four times as wide as the next.
pub fn zoom_by(factor: F64) { zoom(@camera.wanted_depth + factor.log2() / 2.0) }

pub fn look_at(id: Size) {
  tending.adjust(stock => {
    if stock.watch(id) is some(place) { zoom_to(place + 1) }
  })
}

pub fn keep_watched() { commit_for_her(move_to_jar) }

pub fn set_mark(chosen: Mark?) {
  outcome = commit_for_her(stock => {
    stock.set_mark(chosen)
    if chosen is none { :nothing_to_save } else { :mark_picked }
  })

  if outcome == :mark_picked { keep_if_at_mark() }
}

// If another tab turns out to have taken over, the mark has gone with this one's drop.
fn keep_if_at_mark() {
  tending.commit(stock => {
    if not stock.is_at_mark() { return :nothing_to_save }
    stock.set_mark(none)
    move_to_jar(edit stock)
  })
}

// The change is meant for the mother on the card, and another tab may have moved on from her.
fn commit_for_her(change: fn(edit Stock) -> Outcome) -> ignorable Outcome {
  meant_id = tending.pond.watched().globe.id
  tending.commit(stock => {
    if stock.pond.watched().globe.id == meant_id { change(edit stock) } else { :too_late }
  })
}

fn move_to_jar(edit stock: Stock) -> Outcome {
  mother = copy stock.pond.watched()
  name = name_of(mother.globe.id)
  place = stock.keep(Random.below(seal_count)) catch refusal {
    toasts.show(describe_refusal(refusal, name))
    return :nothing_to_save
  }

  @lifted.push(Lift { swimmer: mother, shot: @camera.shot })
  draw_back_to_mother()
  toasts.show("{name} is in jar {place + 1}.")
  :changed
}

pub fn put_back(jar: Jar) {
  tending.commit(stock => {
    if not stock.put_back(jar) { return :too_late }
    id = jar.swimmer.globe.id
    @lifted.retain(lift => lift.swimmer.globe.id != id)
    draw_back_to_mother()
    toasts.show("{name_of(id)} is back in the drop.")
    :changed
  })
}

pub fn pour_away(jar: Jar) {
  tending.commit(stock => if stock.pour_away(jar) { :changed } else { :too_late })
}

fn draw_back_to_mother() { @camera.go_to(min(@camera.wanted_depth, 1.0)) }

pub fn ask_for_fresh_drop() {
  changes_when_asked = tending.outside_shelf_changes
  if await dialog.confirm(
    "Draw a fresh drop?",
    detail: "These globes go back to the pond, and four wild ones take their place."
      + " Your shelf of jars, field notes and diary are kept.",
    accept: "Let them go",
    is_destructive: true,
  ) {
    draw_fresh_drop(changes_when_asked)
  }
}

// The keeper was told that the jars are safe, and a family that another tab has put back since
// would be lost. A mark may have filled a jar meanwhile, but that loses nobody.
pub fn draw_fresh_drop(changes_when_asked: Int) {
  tending.commit(stock => {
    if tending.outside_shelf_changes != changes_when_asked { return :too_late }
    stock.draw_fresh_drop(Random.below(1000))
    @camera = Camera(stock.pond)
    forget_those_gone()
    :changed
  })
}

pub fn forget_those_gone() {
  @departed.clear()
  @lifted.clear()
}

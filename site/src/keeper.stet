// The page's state, and all that the keeper can do to it.
import storage
import widgets/toasts
import ./life/mark { Mark }
import ./notebook/notebook { Find }
import ./paint/departures { fading_seconds }
import ./paint/lifts { Lift, lifting_seconds }
import ./pond/camera { Camera }
import ./pond/geometry { Vector }
import ./pond/pond { Departure, Pond }
import ./pond/swimmer { Swimmer }
import ./pond/water { Water }
import ./saves { Kept, decode, encode, lost_jars, salvage }
import ./shelf/jar { Jar }
import ./shelf/stock { Stock }
import ./words/names { name_of }
import ./words/readings { describe_damage, describe_opening, describe_refusal }

const hurried_speed = 4.0
const storage_key = "drop"
const seal_count = 1_000_000_000

live kept = storage.slot(
  storage_key,
  Kept { pond: Pond() },
  from_text: decode,
  to_text: encode,
  on.outside_change: yield_to_other_tab(),
)

var stock = stock_of(as_it_was_left())
pub live pond = @stock.pond
pub live shelf = @stock.shelf
pub live mark = @stock.mark
pub var notebook = as_it_was_left().notebook
var marks_set = as_it_was_left().marks_set
pub var camera = Camera(@pond)

// Those who have just opened, left or been kept, and can still be seen.
pub var departed = List<Departure>()
pub var lifted = List<Lift>()
pub var is_paused = Window.matches_media("(prefers-reduced-motion: reduce)")
pub var is_hurried = false

// A tab that stands by only shows another's saves, so it earns no field notes and saves nothing.
// Once the keeper opens, resumes or uses a tab, it's ready, and takes over at its first change.
// It's tending while the latest save is its own.
type Duty = standing_by | ready | tending

var duty = Duty.ready

// How often another tab has been found to have changed the shelf.
pub var outside_shelf_changes = 0

// The camera goes by the keeper's own time, so it still glides while the pond is paused.
pub fn pass_time(seconds: F64, is_phone: Bool) {
  if not @is_paused {
    run_pond(if @is_hurried { seconds * hurried_speed } else { seconds })
  }

  @camera.follow(@pond, seconds, is_phone: is_phone)
  for edit lift in @lifted { lift.age += seconds }
  @lifted.retain(lift => lift.age < lifting_seconds)
  if @duty == :standing_by { return }
  note_finds()
  if has_news() { save() }
}

// The pond stops at a mark, however long the frame, and has the rest of its time afterward.
fn run_pond(seconds: F64) {
  end = @pond.seconds + seconds
  advance_pond(seconds)
  if not @stock.is_at_mark() { return }
  rest = max(0.0, end - @pond.seconds)

  // Her last moments may have earned a field note.
  note_finds()
  keep_if_at_mark()
  if not @is_paused { advance_pond(rest) }
}

fn advance_pond(seconds: F64) {
  for gone in @stock.advance(seconds) {
    if gone.was_watched { follow_opening(gone.swimmer) }
    @departed.push(gone)
  }

  now = @pond.seconds
  @departed.retain(gone => now - gone.seconds < fading_seconds)
}

fn follow_opening(mother: Swimmer) {
  @camera.move_out_a_generation()
  for find in @notebook.record(mother, is_incomer: @pond.is_incomer(mother)) { announce(find) }
  toasts.show(describe_opening(mother.globe, @pond.watched().globe), duration: 7s)
}

fn note_finds() {
  for find in @notebook.new_finds(@pond, @camera.level()) {
    @notebook.finds.push(find)
    announce(find)
  }
}

fn announce(find: Find) { toasts.show("Field note: {find.goal.title}", kind: :success) }

fn get_ready() {
  if @duty == :standing_by { @duty = :ready }
}

pub fn toggle_pause() {
  get_ready()
  @is_paused = not @is_paused
}

pub fn toggle_hurry() { @is_hurried = not @is_hurried }

fn change_water(change: fn(edit Water)) {
  get_ready()
  @stock.change_water(change)
}

pub fn set_brightness(brightness: Int) {
  change_water(water => water.brightness = brightness.clamp(0, 100))
}

pub fn feed_at(point: Vector) { change_water(water => water.add_pinch(point)) }
pub fn feed_watched() { feed_at(@pond.watched().position) }
pub fn rinse() { change_water(water => water.rinse()) }
pub fn move_lamp(to: Vector) { change_water(water => water.move_lamp(to)) }

// Looking can earn a field note.
fn zoom(depth: F64) {
  get_ready()
  @camera.go_to(depth)
}

pub fn zoom_to(level: Int) { zoom(F64(level)) }

// One generation is about four times as wide as the next.
pub fn zoom_by(factor: F64) { zoom(@camera.wanted_depth + factor.log2() / 2.0) }

pub fn look_at(id: Size) {
  if @stock.watch(id) is some(place) { zoom_to(place + 1) }
}

// This tab may not have heard the other's last save, so each change to the shelf reads that first.
// If what the keeper saw is out of date, nothing is done.
pub fn keep_watched() {
  if is_still_watched() { move_to_jar() } else { tell_too_late() }
}

pub fn set_mark(chosen: Mark?) {
  if not is_still_watched() { return tell_too_late() }
  @stock.set_mark(chosen)
  if chosen is none { return }
  @marks_set += 1
  take_over()
  keep_if_at_mark()
}

// If another tab turns out to have taken over, the mark has gone with this one's drop.
fn keep_if_at_mark() {
  @kept.read_again()
  if not @stock.is_at_mark() { return }
  @stock.set_mark(none)
  move_to_jar()
}

fn is_still_watched() -> Bool {
  meant_id = @pond.watched().globe.id
  @kept.read_again()
  @pond.watched().globe.id == meant_id
}

fn move_to_jar() {
  mother = copy @pond.watched()
  name = name_of(mother.globe.id)
  place = @stock.keep(Random.below(seal_count)) catch refusal {
    return toasts.show(describe_refusal(refusal, name))
  }

  @lifted.push(Lift { swimmer: mother, shot: @camera.shot })
  draw_back_to_mother()
  take_over()
  toasts.show("{name} is in jar {place + 1}.")
}

pub fn put_back(jar: Jar) {
  @kept.read_again()
  if not @stock.put_back(jar) { return tell_too_late() }
  id = jar.swimmer.globe.id
  @lifted.retain(lift => lift.swimmer.globe.id != id)
  draw_back_to_mother()
  take_over()
  toasts.show("{name_of(id)} is back in the drop.")
}

pub fn pour_away(jar: Jar) {
  @kept.read_again()
  if @stock.pour_away(jar) { take_over() } else { tell_too_late() }
}

fn tell_too_late() {
  toasts.show("Another tab got there first, so nothing was done.")
}

fn draw_back_to_mother() { @camera.go_to(min(@camera.wanted_depth, 1.0)) }

// The jars, the field notes and the diary are kept. `changes_then` is the count as it was when the
// keeper was told so, and a family that has been put back since would be lost. A mark may have
// filled a jar meanwhile, but that loses nobody.
pub fn draw_fresh_drop(changes_then: Int) {
  @kept.read_again()
  if @outside_shelf_changes != changes_then { return tell_too_late() }
  @stock.draw_fresh_drop(Random.below(1000))
  @camera = Camera(@pond)
  @departed.clear()
  @lifted.clear()
  take_over()
}

fn as_it_was_left() -> Kept {
  if @kept.is_unreadable { salvage(saved_text()) } else { @kept.value }
}

fn saved_text() -> Text { Storage.get(:local, storage_key) else "" }

fn stock_of(saved: Kept) -> Stock {
  Stock.of(saved.pond, shelf: saved.shelf) else panic("that was checked as it was read")
}

task tell_of_damage {
  if @kept.is_unreadable {
    toasts.show(describe_damage(lost_jars(saved_text())), kind: :warning)
  }
}

// What's written in the notebook can't wait for the next regular save. Nor can this tab's first
// change to the drop, since that's what tells any other tab to stand by.
fn has_news() -> Bool {
  @notebook != @kept.value.notebook or (@duty == :ready and @pond != @kept.value.pond)
}

fn take_over() {
  get_ready()
  save()
}

fn save() {
  // A tab that was frozen may have missed another's saves, and has to yield to those first.
  @kept.read_again()
  if @duty == :standing_by { return }
  now = Kept { pond: @pond, notebook: @notebook, shelf: @shelf, marks_set: @marks_set }

  // The slot takes a value even if the browser had no room for it.
  is_owed = @duty == :tending and @kept.has_failed
  if now == @kept.value and not is_owed { return }
  @kept.set(now)
  @duty = :tending
}

task save_regularly {
  loop {
    await sleep(5s)
    save()
  }
}

task save_on_leaving {
  loop {
    await Window.wait_for(["pagehide", "visibilitychange"])
    save()
  }
}

// Two tabs that both ran the drop would undo each other's generations, so this one stands by. But
// if it has only just been opened or resumed, it carries on from the other's last save.
fn yield_to_other_tab() {
  if @duty == :ready and @is_paused { @duty = :standing_by }
  theirs = @kept.found else return
  if @duty == :tending and not @is_paused {
    @is_paused = true
    toasts.show("Another tab is tending this drop, so it’s paused here.")
  }

  @duty = if @is_paused { :standing_by } else { :ready }
  if theirs.shelf != @shelf { @outside_shelf_changes += 1 }
  @notebook = theirs.notebook
  @marks_set = theirs.marks_set
  @stock = stock_of(theirs)
  @departed.clear()
  @lifted.clear()
}

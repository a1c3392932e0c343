// Which tab tends the drop, and when it's saved. Only this file can change the stock or the
// notebook, so no tool can change them without the tab's duty and the save being seen to.
import storage
import widgets/toasts
import ../notebook/notebook { Find, Notebook }
import ../pond/pond { Departure, Pond }
import ../saves { Save, decode, encode }
import ../shelf/stock { Stock }
import ./eyepiece
import ./loading { storage_key }

live slot = storage.slot(
  storage_key,
  Save { pond: Pond() },
  from_text: decode,
  to_text: encode,
  on.outside_change: hear_other_tab(),
)

var stock = stock_of(as_it_was_left())
pub live pond = @stock.pond
pub live shelf = @stock.shelf
pub live mark = @stock.mark
pub live is_at_mark = @stock.is_at_mark()
pub var notebook = as_it_was_left().notebook
var marks_set = as_it_was_left().marks_set
pub var is_paused = Window.matches_media("(prefers-reduced-motion: reduce)")

// How often another tab has been found to have changed the shelf.
pub var outside_shelf_changes = 0

fn as_it_was_left() -> Save {
  if @slot.is_unreadable { loading.what_is_left() } else { @slot.value }
}

fn stock_of(saved: Save) -> Stock {
  Stock.of(saved.pond, shelf: saved.shelf) else panic("that was checked as it was read")
}

task tell_of_damage {
  if @slot.is_unreadable { loading.tell_what_was_lost() }
}

// Who tends the drop.

// A tab that stands by is paused, and only shows another's saves. Once the keeper opens or uses a
// tab, it's ready, and takes over at its first change. It's tending while the latest save is its
// own.
type Duty = standing_by | ready | tending

// A save is spoiled if something outside this tab clears it, or leaves text that can't be read.
type Event = used_here | saved_here | saved_elsewhere | save_spoiled

table next_duty(was: Duty, event: Event, is_running: Bool) -> Duty {
  :standing_by | :used_here       | _     => :ready
  _            | :used_here       | _     => was
  _            | :saved_here      | _     => :tending
  // One that has only just been opened or resumed carries on, from the other's last save.
  :ready       | :saved_elsewhere | true  => :ready
  // Two tabs that both ran the drop would undo each other's generations.
  _            | :saved_elsewhere | _     => :standing_by
  // Its drop now differs from what's stored. That would pass for the keeper's first change, and
  // this tab would take over though nobody has touched it.
  :ready       | :save_spoiled    | false => :standing_by
  _            | :save_spoiled    | _     => was
}

var duty = Duty.ready

fn update_duty(event: Event) {
  @duty = next_duty(@duty, event, not @is_paused)
  if @duty == :standing_by and not @is_paused {
    @is_paused = true
    toasts.show("Another tab is tending this drop, so it’s paused here.")
  }
}

fn hear_other_tab() {
  theirs = @slot.found else return update_duty(:save_spoiled)
  update_duty(:saved_elsewhere)
  if theirs.shelf != @shelf { @outside_shelf_changes += 1 }
  @notebook = theirs.notebook
  @marks_set = theirs.marks_set
  @stock = stock_of(theirs)
  eyepiece.forget_those_gone()
}

// A tab that's slow or frozen may not have heard another's last save. If there's been one, this
// replaces the drop, the shelf and the notebook with that tab's, and the mark is gone.
fn adopt_any_newer_save() { @slot.read_again() }

// The ways to change what's tended.

pub fn count_as_used() { update_duty(:used_here) }

pub fn toggle_pause() {
  count_as_used()
  @is_paused = not @is_paused
}

pub fn advance(seconds: F64) -> List<Departure> { @stock.advance(seconds) }

// For the water, and for whom to follow. If this tab wasn't tending, it saves in the next frame.
pub fn adjust(change: fn(edit Stock)) {
  count_as_used()
  change(edit @stock)
}

// A change is too late if another tab has made what the keeper saw out of date.
pub type Outcome = changed | mark_picked | nothing_to_save | too_late

// For the shelf, the mark and a fresh drop. `change` gets the newest stock of any tab, which may
// not be the one that the keeper saw. What it changes is saved at once.
pub fn commit(change: fn(edit Stock) -> Outcome) -> ignorable Outcome {
  adopt_any_newer_save()
  outcome = change(edit @stock)
  if outcome == :mark_picked { @marks_set += 1 }
  match outcome {
    :changed | :mark_picked => {
      count_as_used()
      save()
    }
    :nothing_to_save => {}
    :too_late => toasts.show("Another tab got there first, so nothing was done.")
  }

  outcome
}

// Returns the finds that were written. A tab that stands by earns none.
pub fn write_in_notebook(write: fn(edit Notebook) -> List<Find>) -> List<Find> {
  if @duty == :standing_by { [] } else { write(edit @notebook) }
}

// When it's saved, besides at each commit.

// This is for the end of each frame. What's written in the notebook can't wait for the next regular
// save. Nor can this tab's first change to the drop, since that tells any other tab to stand by.
pub fn save_any_news() {
  has_news = match @duty {
    :standing_by => false
    :ready => @notebook != @slot.value.notebook or @pond != @slot.value.pond
    :tending => @notebook != @slot.value.notebook
  }

  if has_news { save() }
}

task save_regularly {
  loop {
    await sleep(5s)
    save()
  }
}

task save_on_leaving {
  loop {
    await Window.wait_for(["pagehide", "visibilitychange"])
    save()
  }
}

fn save() {
  adopt_any_newer_save()
  now = Save { pond: @pond, notebook: @notebook, shelf: @shelf, marks_set: @marks_set }
  is_due = match @duty {
    :standing_by => false
    :ready => now != @slot.value
    // The slot takes a value even if the browser had no room for it.
    :tending => now != @slot.value or @slot.has_failed
  }

  if not is_due { return }
  @slot.set(now)
  update_duty(:saved_here)
}

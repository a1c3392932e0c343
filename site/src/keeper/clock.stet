// What happens in each frame, as time passes.
import widgets/toasts
import ../notebook/goals { Occasion }
import ../notebook/notebook { Find, Notebook }
import ../pond/swimmer { Swimmer }
import ../words/readings { describe_opening }
import ./eyepiece
import ./marking
import ./tending

const hurried_speed = 4.0

pub var is_hurried = false

pub fn toggle_hurry() { @is_hurried = not @is_hurried }

pub fn pass_time(seconds: F64) {
  if not tending.is_paused {
    run_pond(if @is_hurried { seconds * hurried_speed } else { seconds })
  }

  eyepiece.pass_time(seconds)
  note_finds()
  tending.save_any_news()
}

// The pond stops at a mark, however long the frame, and has the rest of its time afterward.
fn run_pond(seconds: F64) {
  end = tending.pond.seconds + seconds
  advance_pond(seconds)
  if not tending.is_at_mark { return }
  rest = max(0.0, end - tending.pond.seconds)

  // Her last moments may have earned a field note.
  note_finds()
  marking.keep_if_at_mark()
  if not tending.is_paused { advance_pond(rest) }
}

fn advance_pond(seconds: F64) {
  departures = tending.advance(seconds)
  eyepiece.show_departures(departures)
  for gone in departures {
    if gone.was_followed { note_opening(gone.swimmer) }
  }
}

fn note_opening(mother: Swimmer) {
  is_incomer = tending.pond.is_incomer(mother)
  write_and_announce(notebook => notebook.record(mother, is_incomer: is_incomer))
  toasts.show(describe_opening(mother.globe, tending.pond.followed().globe), duration: 7s)
}

fn note_finds() {
  occasion = Occasion.looking(tending.pond, eyepiece.camera.level())

  // Opening the notebook to write nothing would still have its views worked out again.
  if tending.notebook.newly_met(occasion).is_empty() { return }
  write_and_announce(notebook => notebook.earn(occasion))
}

fn write_and_announce(write: fn(edit Notebook) -> List<Find>) {
  for find in tending.write_in_notebook(write) {
    toasts.show("Field note: {find.goal.title}", kind: :success)
  }
}

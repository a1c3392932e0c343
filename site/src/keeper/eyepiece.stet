// What the keeper sees besides the drop itself: the camera, and those who have only just gone. None
// of it is saved.
import ../layout
import ../paint/departures { fading_seconds }
import ../paint/lifts { Lift, lifting_seconds }
import ../pond/camera { Camera }
import ../pond/pond { Departure, Pond }
import ../pond/swimmer { Swimmer }
import ./tending

pub var camera = Camera(tending.pond)

// Those who have just opened, left or been kept, and can still be seen.
pub var departed = List<Departure>()
pub var lifted = List<Lift>()

// This goes by the keeper's own time, so the camera still glides while the pond is paused.
pub fn pass_time(seconds: F64) {
  @camera.glide(tending.pond, seconds, margin: layout.camera_margin())
  for edit lift in @lifted { lift.age += seconds }
  @lifted.retain(lift => lift.age < lifting_seconds)
}

// Looking changes nothing in the drop, but it can earn a field note.
fn zoom(depth: F64) {
  tending.count_as_used()
  @camera.go_to(depth)
}

pub fn zoom_to(level: Int) { zoom(F64(level)) }

// One generation is about four times as wide as the next.
pub fn zoom_by(factor: F64) { zoom(@camera.wanted_depth + factor.log2() / 2.0) }

// `departures` are those who went as the pond's time last passed.
pub fn show_departures(departures: [Departure]) {
  for gone in departures {
    if gone.was_followed { @camera.move_out_a_generation() }
    @departed.push(gone)
  }

  now = tending.pond.seconds
  @departed.retain(gone => now - gone.seconds < fading_seconds)
}

pub fn show_kept(take mother: Swimmer) {
  @lifted.push(Lift { swimmer: mother, shot: @camera.shot })
  draw_back_to_mother()
}

pub fn show_put_back(id: Size) {
  @lifted.retain(lift => lift.swimmer.globe.id != id)
  draw_back_to_mother()
}

fn draw_back_to_mother() { @camera.go_to(min(@camera.wanted_depth, 1.0)) }

pub fn show_fresh_drop(pond: Pond) {
  @camera = Camera(pond)
  forget_those_gone()
}

pub fn forget_those_gone() {
  @departed.clear()
  @lifted.clear()
}

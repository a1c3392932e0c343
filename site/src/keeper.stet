// The page's state, and all that the keeper can do to it.
import ./pond/camera { Camera }
import ./pond/pond { Pond }

pub var pond = Pond()
pub var camera = Camera(@pond)

pub fn pass_time(seconds: F64) {
  for gone in @pond.advance(seconds) {
    if gone.was_watched { @camera.move_out_a_generation() }
  }

  @camera.follow(@pond, seconds)
}

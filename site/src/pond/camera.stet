// What part of the drop is in view.
import ./anatomy
import ./geometry { Circle, Vector, ease, mix }
import ./pond { Pond }
import ./water { drop_radius }

// A depth of 0 shows the whole drop, and 1, 2 and 3 show each generation of the followed line.
pub const deepest = 3

// The water that's shown round a swimmer, once the camera has settled on her.
pub const usual_margin = 75.0

// The circle to keep in view at each whole depth.
fn shots(pond: Pond, margin: F64 = usual_margin) -> [Circle; 4] {
  swimmer = pond.followed()
  [_, daughter, granddaughter] = pond.line_circles()

  // The camera draws back for a few seconds after a birth, to show her sisters rolling out too.
  water = mix(205.0, margin, ease((swimmer.age - 3.0) / 4.0))
  [
    Circle { center: Vector {}, radius: drop_radius * 1.04 },
    Circle { center: swimmer.position, radius: water + anatomy.unfolded_radius(swimmer.globe) },
    Circle { ..daughter, radius: daughter.radius * 1.45 },
    Circle { ..granddaughter, radius: granddaughter.radius * 1.55 },
  ]
}

// The scale changes at an even rate, and the center keeps pace with it, so that the inner circle
// never leaves the view on the way in.
fn shot_at(pond: Pond, depth: F64, margin: F64 = usual_margin) -> Circle {
  level = depth.floor().to_int_clamped(0, deepest - 1)
  all = shots(pond, margin: margin)
  (outer, inner) = (all[level], all[level + 1])
  radius = mix(outer.radius.ln(), inner.radius.ln(), depth - F64(level)).exp()
  left_to_go = (radius - inner.radius) / (outer.radius - inner.radius)
  Circle { center: inner.center + (outer.center - inner.center) * left_to_go, radius }
}

pub type Camera {
  pub readonly shot: Circle,
  // It glides to this depth.
  pub readonly wanted_depth: F64 = 1.0,
  depth: F64 = 0.0,
  // When the subject changes, the view starts where it was and catches up. This is how far behind
  // it still is, in place and in the logarithm of its scale.
  subject_id: Int,
  lag: Vector = Vector {},
  scale_lag: F64 = 0.0,
}

pub fn Camera.new(pond: Pond) -> Camera {
  Camera { shot: shot_at(pond, 0.0), subject_id: subject_of(pond) }
}

// A granddaughter has only one mother and grandmother, so her id stands for the whole line.
fn subject_of(pond: Pond) -> Int {
  (i, j) = pond.path()
  pond.followed().globe.young[i].young[j].id
}

// The whole depth that it's nearest to being asked for.
pub fn Camera.level(self) -> Int { @wanted_depth.round().to_int_clamped(0, deepest) }

pub fn Camera.go_to(edit self, depth: F64) { @wanted_depth = depth.clamp(0.0, F64(deepest)) }

// When the followed swimmer opens, an unborn globe in view moves out by a generation, and the
// camera stays with her.
pub fn Camera.move_out_a_generation(edit self) {
  @depth = max(min(@depth, 1.0), @depth - 1.0)
  @wanted_depth = max(min(@wanted_depth, 1.0), @wanted_depth - 1.0)
}

pub fn Camera.glide(edit self, pond: Pond, seconds: F64, margin: F64 = usual_margin) {
  @depth = mix(@wanted_depth, @depth, (-3.0 * seconds).exp())
  target = shot_at(pond, @depth, margin: margin)
  if subject_of(pond) != @subject_id {
    @subject_id = subject_of(pond)
    @lag = @shot.center - target.center
    @scale_lag = (@shot.radius / target.radius).ln()
  }

  remaining = (-2.5 * seconds).exp()
  @lag = @lag * remaining
  @scale_lag *= remaining
  @shot = Circle { center: target.center + @lag, radius: target.radius * @scale_lag.exp() }
}

// How the drop maps onto a picture of some size, in pixels. The shot keeps out of the strips at the
// picture's `top` and `bottom`, which are for a phone's controls.
pub data Viewport { shot: Circle, width: F64, height: F64, top: F64 = 0.0, bottom: F64 = 0.0 }

fn Viewport.clear_height(self) -> F64 { @height - @top - @bottom }

pub fn Viewport.middle(self) -> Vector {
  Vector { x: @width / 2.0, y: @top + @clear_height() / 2.0 }
}

pub fn Viewport.half_span(self) -> F64 { max(1.0, min(@width, @clear_height()) / 2.0) }
pub fn Viewport.scale(self) -> F64 { @half_span() / @shot.radius }

pub fn Viewport.to_pixels(self, point: Vector) -> Vector {
  @middle() + (point - @shot.center) * @scale()
}

pub fn Viewport.to_drop(self, pixel: Vector) -> Vector {
  @shot.center + (pixel - @middle()) / @scale()
}

pub fn Viewport.project(self, circle: Circle) -> Circle {
  Circle { center: @to_pixels(circle.center), radius: circle.radius * @scale() }
}

// Whether any of a circle that's given in pixels could be in the picture.
pub fn Viewport.shows(self, circle: Circle) -> Bool {
  away = circle.center - Vector { x: @width, y: @height } / 2.0
  away.x.abs() < @width / 2.0 + circle.radius and away.y.abs() < @height / 2.0 + circle.radius
}

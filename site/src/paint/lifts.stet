// A swimmer who's being lifted out of the drop, on her way to a jar.
import browser
import ../pond/camera { Viewport }
import ../pond/geometry { Circle, Vector, ease, mix }
import ../pond/swimmer { Swimmer }
import ../pond/water { Water }
import ./brush { Brush, Tint, white }
import ./globes

pub const lifting_seconds = 2.0
const dark_water = Tint(4, 28, 34)

// The camera moves on to another swimmer, so she keeps the `shot` that she was last seen in. `age`
// is in the keeper's own time, since she goes while the pond is paused too.
pub data Lift { swimmer: Swimmer, shot: Circle, age: F64 = 0.0 }

// A bead of water closes round her. She shrinks until all of her is in sight, and rises away.
pub fn paint_lift(brush: Brush, lift: Lift, water: Water) {
  progress = lift.age / lifting_seconds
  wall = lift.swimmer.circle()
  far = max(lift.shot.radius, wall.radius * 3.5)
  radius = mix(lift.shot.radius.ln(), far.ln(), ease(progress * 2.0)).exp()
  center = lift.shot.center + Vector { y: 1.6 * radius * progress.powi(3) }
  held = Brush { ..brush, port: Viewport { ..brush.port, shot: Circle { center, radius } } }
  bead = held.port.project(Circle { ..wall, radius: wall.radius * 1.3 })
  closed = ease(progress * 5.0)
  brush.pen.global_alpha = ease((1.0 - progress) * 4.0)

  // The bead is dark, or she'd seem to be inside whoever is behind it.
  held.fill([bead], dark_water.at(0.94 * closed))
  held.glow(bead, white, [(0.7, 0.0), (1.0, 0.22 * closed)])
  held.trace(bead)
  held.stroke(white.at(0.7 * closed), 1.5)
  globes.paint_swimmer(held, lift.swimmer, water)
  brush.pen.global_alpha = 1.0
}

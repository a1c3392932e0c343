// The skin of a globe: her cells, spread evenly over a turning sphere.
import ../pond/geometry { Circle, Vector, ease, scatter, toward }
import ./brush { Brush }

const golden_angle = 2.399963229728653

// Her axis leans toward the eye by this much, so that one pole is in sight.
const tilt = 0.5

// She lies along `heading`, and has turned by `roll` about it. Once she has opened, her cells
// drift apart as `looseness` goes from 0 to 1.
pub data Pose { wall: Circle, heading: F64, roll: F64, looseness: F64 = 0.0 }

// The two halves are kept apart, since her young are drawn between them.
pub data Skin { far: List<Circle> = [], near: List<Circle> = [], alpha: F64 }

// One skin, or two that fade into each other while a zoom passes from one level of detail to the
// next. A speck has none.
pub fn skins(brush: Brush, pose: Pose, cell_count: Int) -> List<Skin> {
  if pose.wall.radius < 9.0 { return [] }

  // Cells that would be closer than this many pixels are drawn one for every three. It follows the
  // picture's size, so that a large screen has no more dots to paint than a small one.
  least_spacing = max(7.0, brush.port.half_span() / 33.0)
  most = max(70.0, (3.54 * pose.wall.radius * brush.detail / least_spacing).powi(2))
  thinning = max(0.0, (F64(cell_count) / most).ln() / F64(3).ln() + 0.5)
  blend = ease((thinning - thinning.floor() - 0.85) / 0.15)
  count = F64(cell_count) / F64(3).pow(thinning.floor())
  if blend == 0.0 { return [skin(brush, pose, count, 1.0)] }
  [skin(brush, pose, count, 1.0 - blend), skin(brush, pose, count / 3.0, blend)]
}

// Each cell is a golden angle round from the last, on a spiral from pole to pole. As `count` grows,
// the cells slide along to make room, and none jumps.
fn skin(brush: Brush, pose: Pose, count: F64, alpha: F64) -> Skin {
  var drawn = Skin { alpha }
  radius = pose.wall.radius * 0.975
  size = min(0.5 * radius / count.sqrt(), 0.45 + 0.36 * radius / count.sqrt())
  (forward, lean, step) = (toward(pose.heading), toward(tilt), toward(golden_angle))
  var around = toward(pose.roll)
  for i in 0..count.to_int_clamped(0, 10_000) {
    height = 1.0 - (2.0 * F64(i) + 1.0) / count
    ring = around * (1.0 - height * height).sqrt()
    tilted = turned(Vector { x: height, y: ring.y }, lean)
    drift = if pose.looseness > 0.0 { 1.0 + 0.7 * pose.looseness * scatter(i) } else { 1.0 }
    at = pose.wall.center + turned(Vector { x: tilted.x, y: ring.x }, forward) * (radius * drift)
    cell = Circle { center: at, radius: size * (0.85 + 0.2 * tilted.y) }
    if brush.port.shows(cell) {
      if tilted.y > 0.0 { drawn.near.push(cell) } else { drawn.far.push(cell) }
    }

    around = turned(around, step)
  }

  drawn
}

// Turns a point through the angle of `direction`, whose length is 1.
fn turned(point: Vector, direction: Vector) -> Vector {
  Vector {
    x: point.x * direction.x - point.y * direction.y,
    y: point.x * direction.y + point.y * direction.x,
  }
}

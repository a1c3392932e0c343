// Where each unborn globe sits inside her parent. Drawing, tapping and birth all go by this, so a
// daughter rolls out from just where she was seen.
import math { pi, tau }
import ../life/globe { Globe, first_share, room_per_cell }
import ./geometry { Circle, scatter, toward }

// A swimmer's area follows her number of cells, once she has unfolded.
pub fn unfolded_radius(globe: Globe) -> F64 { 2.4 * F64(globe.cell_count()).sqrt() }

// The circle of `parent.young[index]`, when the parent fills `wall`. Daughters are drawn to scale.
pub fn child_circle(parent: Globe, wall: Circle, index: Int, seconds: F64) -> Circle {
  count = F64(parent.young.size)
  area = match parent.stage {
    :swimmer => F64(parent.young[index].bulk) / F64(parent.cell_count() * 1000)
    else => first_area(parent.young.size)
  }

  seat(wall, area.sqrt(), F64(index), count, brood_angle(parent, seconds))
}

// The circle of one of a granddaughter's buds.
pub fn bud_circle(parent: Globe, wall: Circle, index: Int, seconds: F64) -> Circle {
  count = parent.bud_count()
  seat(wall, first_area(count).sqrt(), F64(index), F64(count), brood_angle(parent, seconds))
}

// Until she starts to swell, a globe keeps the part of her parent that she had as a bud.
fn first_area(sisters: Int) -> F64 { F64(room_per_cell) / F64(first_share(sisters) * 1000) }

// Each brood wheels slowly, at its own rate.
fn brood_angle(parent: Globe, seconds: F64) -> F64 {
  rate = 0.03 + 0.04 * scatter(parent.id, 1)
  scatter(parent.id) * tau + seconds * if parent.id % 2 == 0 { rate } else { -rate }
}

// Sisters sit in a ring, at the distance that leaves the most room for each to grow.
fn seat(wall: Circle, scale: F64, index: F64, count: F64, angle: F64) -> Circle {
  distance = min(0.95 / (1.0 + (pi / count).sin()), 0.96 - scale)
  center = wall.center + toward(angle + tau * index / count) * (distance * wall.radius)
  Circle { center, radius: scale * wall.radius }
}

// Where each unborn globe sits inside her parent. Drawing, tapping and birth all go by this, so a
// daughter rolls out from just where she was seen.
import math { pi, tau }
import ../life/globe { Globe, fewest_buds, first_share, growth_per_bud, room_per_cell }
import ./geometry { Circle, ease, mix, scatter, toward }

// A swimmer's area follows her number of cells, once she has unfolded.
pub fn unfolded_radius(globe: Globe) -> F64 { 2.4 * F64(globe.cell_count()).sqrt() }

// The circle of `parent.young[index]`, when the parent fills `wall`. Daughters are drawn to scale.
pub fn child_circle(parent: Globe, wall: Circle, index: Int, seconds: F64) -> Circle {
  count = F64(parent.young.size)
  area = match parent.stage {
    :swimmer => F64(parent.young[index].bulk) / F64(parent.cell_count() * 1000)
    else => first_area(parent.young.size)
  }

  seat(wall, area.sqrt(), F64(index), count, brood_angle(parent, seconds))
}

// The circle of one of a granddaughter's buds. The newest starts small, and the others make
// room for it.
pub fn bud_circle(parent: Globe, wall: Circle, index: Int, seconds: F64) -> Circle {
  count = parent.bud_count()
  since_newest = parent.buds.growth - (count - fewest_buds) * growth_per_bud
  sprouted = if count == fewest_buds {
    1.0
  } else {
    ease(0.3 + 6.0 * F64(since_newest) / F64(growth_per_bud))
  }

  scale = mix(first_area(count - 1), first_area(count), sprouted).sqrt()
  place = seat(wall, scale, F64(index), F64(count - 1) + sprouted, brood_angle(parent, seconds))
  if index == count - 1 { Circle { ..place, radius: place.radius * sprouted } } else { place }
}

// Until she starts to swell, a globe keeps the part of her parent that she had as a bud.
fn first_area(sisters: Int) -> F64 { F64(room_per_cell) / F64(first_share(sisters) * 1000) }

// Each brood wheels slowly, at its own rate.
fn brood_angle(parent: Globe, seconds: F64) -> F64 {
  rate = 0.03 + 0.04 * scatter(parent.seed(), 1)
  scatter(parent.seed()) * tau + seconds * if parent.id % 2 == 0 { rate } else { -rate }
}

// Sisters sit in a ring, at the distance that leaves the most room for each to grow.
fn seat(wall: Circle, scale: F64, index: F64, count: F64, angle: F64) -> Circle {
  distance = min(0.95 / (1.0 + (pi / count).sin()), 0.96 - scale)
  center = wall.center + toward(angle + tau * index / count) * (distance * wall.radius)
  Circle { center, radius: scale * wall.radius }
}

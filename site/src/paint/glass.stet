// One transparent sphere of cells, lit from one side.
import browser
import ../pond/geometry { Circle, ease, toward }
import ./brush { Brush, lamplight, white }
import ./cells { Pose }
import ./looks { Look }

// The light that falls on a family, from 0 to 1, and the direction of the lamp.
pub data Lighting { strength: F64, angle: F64 }

// `paint_inside` is called between the far wall and the near one.
pub fn paint_sphere(
  brush: Brush,
  pose: Pose,
  cell_count: Int,
  look: Look,
  lighting: Lighting,
  paint_inside: fn(),
) {
  wall = pose.wall
  if not brush.port.shows(Circle { ..wall, radius: wall.radius * 1.2 }) { return }
  if wall.radius < 3.5 { return paint_speck(brush, wall, look) }

  // A wall that's much larger than the picture is one that the eye has passed through.
  focus = 1.0 - ease((wall.radius / brush.port.half_span() - 1.0) / 1.5)
  shine = 0.68 + 0.32 * lighting.strength
  paint_jelly(brush, wall, look, shine * (0.3 + 0.7 * focus))
  skins = cells.skins(brush, pose, cell_count)
  for skin in skins {
    brush.fill(skin.far, look.jelly.at(skin.alpha * shine * (0.08 + 0.28 * focus)))
  }

  paint_inside()
  if focus > 0.0 {
    for skin in skins {
      brush.fill(skin.near, look.cell.at(skin.alpha * shine * 0.62 * focus))
    }
  }

  brush.trace(wall)
  brush.stroke(look.cell.at(0.55), (wall.radius * 0.008).clamp(0.6, 2.0))
  if wall.radius > 16.0 and focus > 0.0 { paint_gleam(brush, wall, lighting, focus) }
}

fn paint_speck(brush: Brush, circle: Circle, look: Look) {
  brush.pen.fill_style = ((look.jelly + look.cell) * 0.5).at(0.85)
  brush.trace(circle)
  brush.pen.fill()
}

// Clear in the middle and bright at the edge, where the eye looks through more of the wall.
fn paint_jelly(brush: Brush, wall: Circle, look: Look, shine: F64) {
  middle = look.density * shine
  brush.glow(Circle { ..wall, radius: wall.radius * 1.2 }, look.jelly, [
    (0.0, middle), (0.55, middle + 0.05 * shine), (0.74, middle + 0.17 * shine),
    (0.825, middle + 0.42 * shine), (0.845, 0.16 * shine), (0.92, 0.04 * shine), (1.0, 0.0),
  ])
}

// The lamp's reflection, on the side that faces it.
fn paint_gleam(brush: Brush, wall: Circle, lighting: Lighting, focus: F64) {
  gleam = (0.2 + 0.8 * lighting.strength) * focus
  spot = Circle {
    center: wall.center + toward(lighting.angle) * (wall.radius * 0.6),
    radius: wall.radius * 0.4,
  }

  brush.glow(spot, lamplight, [(0.0, 0.22 * gleam), (0.5, 0.07 * gleam), (1.0, 0.0)])
  streak = Circle { ..wall, radius: wall.radius * 0.93 }
  for spread in [0.62, 0.42, 0.22] {
    brush.trace(streak, lighting.angle - spread, lighting.angle + spread)
    brush.stroke(white.at(0.17 * gleam), wall.radius * 0.02)
  }
}

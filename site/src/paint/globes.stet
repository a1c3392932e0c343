// A glassy globe, with all that's inside her.
import browser
import math { pi, tau }
import ../life/care { Stage }
import ../life/globe { Globe }
import ../pond/anatomy
import ../pond/geometry { Circle, Vector, ease, scatter, toward }
import ../pond/swimmer { Swimmer }
import ./brush { Brush, Tint, add_dot, amber, lamplight, white }
import ./cells { Pose }

// The younger a globe is, the more tightly her cells are packed, and so the denser she looks.
table Look      | jelly: Tint                             | cell: Tint                               | density: F64 {
  swimmer       | Tint { red: 64, green: 214, blue: 150 } | Tint { red: 168, green: 250, blue: 170 } | 0.05
  daughter      | Tint { red: 70, green: 205, blue: 84 }  | Tint { red: 178, green: 250, blue: 128 } | 0.2
  granddaughter | Tint { red: 150, green: 220, blue: 50 } | Tint { red: 228, green: 255, blue: 140 } | 0.3
}

table look_of(stage: Stage) -> Look {
  :swimmer       => :swimmer
  :daughter      => :daughter
  :granddaughter => :granddaughter
}

const rose = Tint { red: 255, green: 156, blue: 178 }
const aqua = Tint { red: 150, green: 236, blue: 255 }

// The light that falls on a family, from 0 to 1, and the direction of the lamp.
pub data Lighting { strength: F64, angle: F64 }

pub fn paint_swimmer(brush: Brush, swimmer: Swimmer, lighting: Lighting) {
  wall = brush.port.project(swimmer.circle())
  if not brush.port.shows(Circle { ..wall, radius: wall.radius * 1.3 }) { return }
  paint_flagella(brush, wall, swimmer)
  paint_globe(brush, swimmer.globe, pose_of(brush, swimmer), lighting)
}

pub fn pose_of(brush: Brush, swimmer: Swimmer) -> Pose {
  wall = brush.port.project(swimmer.circle())
  Pose { wall, heading: swimmer.heading, roll: swimmer.roll + idle_roll(brush) }
}

fn idle_roll(brush: Brush) -> F64 { brush.seconds * 0.08 }

fn paint_globe(brush: Brush, globe: Globe, pose: Pose, lighting: Lighting) {
  wall = pose.wall
  if not brush.port.shows(Circle { ..wall, radius: wall.radius * 1.2 }) { return }
  look = look_of(globe.stage)
  if wall.radius < 3.5 { return paint_speck(brush, wall, look.cell.at(0.7)) }

  // A wall that's much larger than the picture is one that the eye has passed through.
  focus = 1.0 - ease((wall.radius / brush.port.half_span() - 1.0) / 1.5)
  shine = 0.6 + 0.4 * lighting.strength
  paint_jelly(brush, wall, look, shine * (0.45 + 0.55 * focus))
  skins = cells.skins(brush, pose, globe.cell_count())
  for skin in skins {
    brush.fill(skin.far, look.jelly.at(skin.alpha * shine * (0.1 + 0.26 * focus)))
  }

  paint_young(brush, globe, wall, lighting)
  if focus > 0.0 {
    for skin in skins {
      brush.fill(skin.near, look.cell.at(skin.alpha * shine * 0.62 * focus))
    }
  }

  paint_glass(brush, wall, look, lighting, focus)
}

fn paint_speck(brush: Brush, circle: Circle, color: Str) {
  brush.pen.fill_style = color
  brush.trace(circle)
  brush.pen.fill()
}

// Clear in the middle and bright at the edge, where the eye looks through more of the wall.
fn paint_jelly(brush: Brush, wall: Circle, look: Look, shine: F64) {
  middle = look.density * shine
  brush.glow(Circle { ..wall, radius: wall.radius * 1.2 }, look.jelly, [
    (0.0, middle), (0.55, middle + 0.05 * shine), (0.74, middle + 0.17 * shine),
    (0.825, middle + 0.42 * shine), (0.845, 0.16 * shine), (0.92, 0.04 * shine), (1.0, 0.0),
  ])
}

fn paint_young(brush: Brush, globe: Globe, wall: Circle, lighting: Lighting) {
  if globe.stage == :granddaughter { return paint_buds(brush, globe, wall) }
  for i, child in globe.young {
    cradle = anatomy.child_circle(globe, wall, i, brush.seconds)
    heading = (cradle.center - wall.center).angle()
    paint_globe(brush, child, Pose { wall: cradle, heading, roll: idle_roll(brush) }, lighting)
  }
}

fn paint_buds(brush: Brush, globe: Globe, wall: Circle) {
  for i in 0..globe.bud_count() {
    bud = anatomy.bud_circle(globe, wall, i, brush.seconds)
    if bud.radius < 4.0 {
      paint_speck(brush, bud, rose.at(0.9))
    } else {
      brush.glow(Circle { ..bud, radius: bud.radius * 1.4 }, rose, [
        (0.0, 0.45), (0.55, 0.6), (0.7, 0.9), (0.74, 0.25), (1.0, 0.0),
      ])
      pose = Pose { wall: bud, heading: F64(i), roll: idle_roll(brush) }
      for skin in cells.skins(brush, pose, 64) {
        brush.fill(skin.near, white.at(0.55 * skin.alpha))
      }
    }
  }
}

// A fine rim, and a gleam on the side that faces the lamp.
fn paint_glass(brush: Brush, wall: Circle, look: Look, lighting: Lighting, focus: F64) {
  brush.trace(wall)
  brush.stroke(look.cell.at(0.55), (wall.radius * 0.008).clamp(0.6, 2.0))
  if wall.radius < 9.0 or focus == 0.0 { return }
  gleam = (0.2 + 0.8 * lighting.strength) * focus
  spot = wall.center + toward(lighting.angle) * (wall.radius * 0.6)
  brush.glow(Circle { center: spot, radius: wall.radius * 0.4 }, lamplight, [
    (0.0, 0.22 * gleam),
    (0.5, 0.07 * gleam),
    (1.0, 0.0),
  ])
  for spread in [0.62, 0.42, 0.22] {
    brush.trace(
      Circle { ..wall, radius: wall.radius * 0.93 },
      lighting.angle - spread,
      lighting.angle + spread,
    )
    brush.stroke(white.at(0.17 * gleam), wall.radius * 0.02)
  }
}

// Her fringe beats in waves from front to back. The stronger she is, the longer it is.
fn paint_flagella(brush: Brush, wall: Circle, swimmer: Swimmer) {
  power = F64(swimmer.globe.power()) / 100.0
  length = wall.radius * (0.03 + 0.17 * power) * ease(swimmer.age / 2.0)
  count = if wall.radius > 90.0 { 160 } else { 40 }
  brush.pen.begin_path()
  for i in 0..count {
    around = tau * (F64(i) + 0.5) / F64(count) - pi
    beat = (swimmer.roll * 14.0 - around.abs() * 7.0).sin()
    angle = swimmer.heading + around
    root = wall.center + toward(angle) * wall.radius
    bend = root + toward(angle + 0.25 * beat * around.sign()) * (length * 0.6)
    tip = bend + toward(angle + (0.9 - 0.6 * beat) * around.sin().clamp(-0.8, 0.8)) * (length * 0.5)
    brush.pen.move_to(root.x, root.y)
    brush.pen.quadratic_curve_to(bend.x, bend.y, tip.x, tip.y)
  }

  brush.stroke(aqua.at(0.3 + 0.25 * power), (wall.radius * 0.004).clamp(0.6, 2.0))
}

// A swimmer, with all that's inside her.
import browser
import math { pi, tau }
import ../life/globe { Globe, fewest_cells }
import ../pond/anatomy
import ../pond/geometry { Circle, ease, scatter, toward }
import ../pond/swimmer { Swimmer }
import ../pond/water { Water }
import ./brush { Brush, Tint, amber }
import ./cells { Pose }
import ./glass { Lighting, paint_sphere }
import ./looks { bud_look, look_of }

const aqua = Tint(150, 236, 255)

pub fn paint_swimmer(brush: Brush, swimmer: Swimmer, water: Water) {
  pose = pose_of(brush, swimmer)
  if not brush.port.shows(Circle { ..pose.wall, radius: pose.wall.radius * 1.3 }) { return }
  lighting = Lighting {
    strength: F64(water.light_at(swimmer.position)) / 100.0,
    angle: (water.lamp - swimmer.position).angle(),
  }

  paint_flagella(brush, pose.wall, swimmer)
  paint_globe(brush, swimmer.globe, pose, lighting, ease(swimmer.age / 5.0))
}

pub fn pose_of(brush: Brush, swimmer: Swimmer) -> Pose {
  wall = brush.port.project(swimmer.circle())
  Pose { wall, heading: swimmer.heading, roll: swimmer.roll + idle_roll(brush) }
}

// The unborn face outward, which is the way that they'll roll when they're born.
fn unborn_pose(brush: Brush, cradle: Circle, parent: Circle) -> Pose {
  Pose { wall: cradle, heading: (cradle.center - parent.center).angle(), roll: idle_roll(brush) }
}

fn idle_roll(brush: Brush) -> F64 { brush.seconds * 0.08 }

// `settled` goes from 0 to 1 in the first seconds after the swimmer's birth.
fn paint_globe(brush: Brush, globe: Globe, pose: Pose, lighting: Lighting, settled: F64) {
  paint_sphere(brush, pose, globe.cell_count(), look_of(globe.stage, settled), lighting, () => {
    if globe.stage == :granddaughter {
      return paint_buds(brush, globe, pose.wall, lighting, settled)
    }

    for i, child in globe.young {
      cradle = anatomy.child_circle(globe, pose.wall, i, brush.seconds)
      paint_globe(brush, child, unborn_pose(brush, cradle, pose.wall), lighting, settled)
      if pose.wall.radius * brush.detail > 50.0 {
        paint_food(brush, globe, pose.wall, cradle, child.id)
      }
    }
  })
}

fn paint_buds(brush: Brush, globe: Globe, wall: Circle, lighting: Lighting, settled: F64) {
  for i in 0..globe.bud_count() {
    full = anatomy.bud_circle(globe, wall, i, brush.seconds)
    pose = unborn_pose(brush, Circle { ..full, radius: full.radius * settled }, wall)
    paint_sphere(brush, pose, fewest_cells / 3, bud_look, lighting, () => {})
  }
}

// Crumbs pass from a parent's wall to her child. The better fed the parent is, the more there are.
fn paint_food(brush: Brush, parent: Globe, wall: Circle, cradle: Circle, child_id: Int) {
  var crumbs = List<Circle>()
  for i in 0..parent.food().ceil_div(6) {
    trip = (brush.seconds * 0.4 + scatter(child_id, i)).floor_mod(1.0)
    angle = (cradle.center - wall.center).angle() + (scatter(i, child_id) - 0.5) * 2.2
    from = wall.center + toward(angle) * (wall.radius * 0.97)
    to = cradle.center + (from - cradle.center).limited_to(cradle.radius)
    size = min(0.5 + wall.radius * 0.008, 5.0) * (trip * pi).sin().sqrt()
    crumbs.push(Circle { center: from + (to - from) * trip, radius: size })
  }

  brush.fill(crumbs, amber.at(0.9))
}

// Her fringe beats in waves from front to back. The stronger she is, the longer it is.
fn paint_flagella(brush: Brush, wall: Circle, swimmer: Swimmer) {
  power = F64(swimmer.globe.power()) / 100.0
  length = wall.radius * (0.03 + 0.17 * power) * ease(swimmer.age / 2.0)
  count = if wall.radius > 90.0 { 160 } else { 40 }
  brush.pen.begin_path()
  for i in 0..count {
    around = tau * (F64(i) + 0.5) / F64(count) - pi
    beat = (swimmer.roll * 14.0 - around.abs() * 7.0).sin()
    angle = swimmer.heading + around
    root = wall.center + toward(angle) * wall.radius
    bend = root + toward(angle + 0.25 * beat * around.sign()) * (length * 0.6)
    tip = bend + toward(angle + (0.9 - 0.6 * beat) * around.sin().clamp(-0.8, 0.8)) * (length * 0.5)
    brush.pen.move_to(root.x, root.y)
    brush.pen.quadratic_curve_to(bend.x, bend.y, tip.x, tip.y)
  }

  brush.stroke(aqua.at(0.3 + 0.25 * power), (wall.radius * 0.004).clamp(0.6, 2.0))
}

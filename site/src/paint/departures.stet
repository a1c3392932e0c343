// The last few seconds of a swimmer who has opened or left.
import browser
import math { tau }
import ../pond/geometry { Circle, ease, scatter, toward }
import ../pond/pond { Departure }
import ../pond/swimmer { Swimmer }
import ../pond/water { Water }
import ./brush { Brush }
import ./cells { Pose }
import ./globes
import ./looks { look_of }

pub const fading_seconds = 5.0

pub fn paint_departure(brush: Brush, departure: Departure, water: Water) {
  progress = ((brush.seconds - departure.seconds) / fading_seconds).clamp(0.0, 1.0)
  brush.pen.global_alpha = 1.0 - ease(progress)
  match departure.fate {
    :opened => paint_husk(brush, departure.swimmer, progress)
    :left => globes.paint_swimmer(brush, swimming_off(departure.swimmer, progress), water)
  }

  brush.pen.global_alpha = 1.0
}

fn swimming_off(swimmer: Swimmer, progress: F64) -> Swimmer {
  outward = toward(swimmer.position.angle()) * (700.0 * progress * progress)
  Swimmer { ..swimmer, position: swimmer.position + outward, roll: swimmer.roll + 2.0 * progress }
}

// Her wall tears into shreds that draw back, and her cells drift loose.
fn paint_husk(brush: Brush, mother: Swimmer, progress: F64) {
  burst = 1.0 - (1.0 - progress).powi(3)
  pose = Pose { ..globes.pose_of(brush, mother), looseness: burst }
  look = look_of(:swimmer)
  flash = Circle { ..pose.wall, radius: pose.wall.radius * (1.2 + 0.6 * burst) }
  if not brush.port.shows(flash) { return }
  brush.glow(flash, look.jelly, [(0.5, 0.0), (0.82, 0.45 * (1.0 - burst)), (1.0, 0.0)])
  for skin in cells.skins(brush, pose, mother.globe.cell_count()) {
    brush.fill(skin.far, look.jelly.at(0.4 * skin.alpha))
    brush.fill(skin.near, look.cell.at(0.7 * skin.alpha))
  }

  shreds = mother.globe.young.size
  for i in 0..shreds {
    middle = mother.heading + tau * F64(i) / F64(shreds)
    spread = tau / F64(2 * shreds) * (1.0 - 0.85 * burst)
    radius = pose.wall.radius * (1.0 + burst * (0.15 + 0.3 * scatter(i, mother.globe.id)))
    brush.trace(Circle { ..pose.wall, radius }, middle - spread, middle + spread)
    brush.stroke(look.cell.at(0.8), (pose.wall.radius * 0.012).clamp(1.0, 4.0))
  }
}

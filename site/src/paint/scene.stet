// One whole picture of the drop.
import browser
import page { Rect }
import ../pond/camera { Viewport }
import ../pond/pond { Departure, Pond }
import ../pond/geometry { ease }
import ../pond/swimmer { Swimmer }
import ../pond/water { Water }
import ./backdrop
import ./brush { Brush }
import ./departures
import ./globes
import ./lifts { Lift, paint_lift }
import ./overlays

pub fn paint(
  pen: CanvasRenderingContext2D,
  port: Viewport,
  pond: Pond,
  departed: [Departure],
  lifted: [Lift],
  level: Int,
  covers: [Rect],
) {
  brush = Brush { pen, port, pixel_ratio: pen.get_transform().a, seconds: pond.seconds }
  pen.line_cap = :round
  backdrop.paint_water(brush, pond.water)
  for departure in departed { departures.paint_departure(brush, departure, pond.water) }

  for swimmer in pond.swimmers[1..] { paint_neighbor(brush, swimmer, pond.water) }
  globes.paint_swimmer(brush, pond.followed(), pond.water)
  overlays.paint_next_in_line(brush, pond, level)
  for lift in lifted { paint_lift(brush, lift, pond.water) }
  overlays.paint_lamp(brush, pond.water, covers)
}

// Close up, the others are fainter and coarser, so that the followed family stands out. That's much
// quicker to paint too. A newborn stays sharp while she rolls out.
fn paint_neighbor(brush: Brush, swimmer: Swimmer, water: Water) {
  blur = ease((800.0 - brush.port.shot.radius) / 500.0) * ease((swimmer.age - 3.0) / 4.0)
  brush.pen.global_alpha = 1.0 - 0.5 * blur
  globes.paint_swimmer(Brush { ..brush, detail: 1.0 - 0.5 * blur }, swimmer, water)
  brush.pen.global_alpha = 1.0
}

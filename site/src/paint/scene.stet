// One whole picture of the drop.
import browser
import ../pond/camera { Viewport }
import ../pond/pond { Departure, Pond }
import ./backdrop
import ./brush { Brush }
import ./departures
import ./globes
import ./marks

pub fn paint(
  pen: CanvasRenderingContext2D,
  port: Viewport,
  pond: Pond,
  departed: [Departure],
  level: Int,
) {
  brush = Brush { pen, port, seconds: pond.seconds }
  pen.line_cap = :round
  backdrop.paint_water(brush, pond.water)
  for departure in departed { departures.paint_departure(brush, departure, pond.water) }

  // The watched swimmer is painted last, over any that touch her.
  for swimmer in reverse pond.swimmers { globes.paint_swimmer(brush, swimmer, pond.water) }
  marks.paint_next_in_line(brush, pond, level)
  marks.paint_lamp(brush, pond.water)
}

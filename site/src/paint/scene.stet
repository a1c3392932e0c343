// One whole picture of the drop.
import browser
import ../pond/camera { Viewport }
import ../pond/pond { Pond }
import ../pond/swimmer { Swimmer }
import ../pond/water { Water }
import ./backdrop
import ./brush { Brush }
import ./globes { Lighting }
import ./marks

pub fn paint(pen: CanvasRenderingContext2D, port: Viewport, pond: Pond, level: Int) {
  brush = Brush { pen, port, seconds: pond.seconds }
  pen.line_cap = :round
  backdrop.paint_water(brush, pond.water)
  for swimmer in reverse pond.swimmers {
    globes.paint_swimmer(brush, swimmer, lighting_of(swimmer, pond.water))
  }

  marks.paint_next_in_line(brush, pond, level)
  marks.paint_lamp(brush, pond.water)
}

fn lighting_of(swimmer: Swimmer, water: Water) -> Lighting {
  Lighting {
    strength: F64(water.light_at(swimmer.position)) / 100.0,
    angle: (water.lamp - swimmer.position).angle(),
  }
}

// What's painted over the drop: the lamp's marker, and the ring round the next globe in.
import browser
import math { tau }
import page { Rect }
import ../pond/anatomy
import ../pond/geometry { Circle, Vector, toward }
import ../pond/marker
import ../pond/pond { Pond }
import ../pond/water { Water }
import ../words/names { name_of }
import ./brush { Brush, lamplight, white }

// When the lamp is out of the picture or behind one of `covers`, a smaller one waits in sight.
pub fn paint_lamp(brush: Brush, water: Water, covers: [Rect]) {
  lamp = brush.port.to_pixels(water.lamp)
  at = marker.place(brush.port, lamp, covers)
  size = if at == lamp { 11.0 } else { 6.0 }
  glare = F64(water.brightness) / 100.0
  brush.glow(Circle { center: at, radius: size }, lamplight, [(0.0, glare), (1.0, glare * 0.8)])
  brush.trace(Circle { center: at, radius: size })
  for i in 0..8 {
    ray = toward(tau * F64(i) / 8.0) * size
    brush.line(at + ray * 1.45, at + ray * (1.6 + 0.5 * glare))
  }

  brush.stroke(lamplight.at(0.9), 2.0)
}

// Rings and names the globe that the next zoom would go to.
pub fn paint_next_in_line(brush: Brush, pond: Pond, level: Int) {
  globe = pond.line().get(level) else return
  wall = brush.port.project(pond.line_circles()[level])
  ring = Circle { ..wall, radius: wall.radius + 7.0 }
  brush.pen.set_line_dash([2, 7])
  brush.trace(ring)
  brush.stroke(white.at(0.85), 1.5)
  brush.pen.set_line_dash(List<F64>())
  label(brush, name_of(globe.id), ring.center + Vector { y: ring.radius + 17.0 })
}

fn label(brush: Brush, text: Str, at: Vector) {
  pen = brush.pen
  pen.font = "italic 16px 'Iowan Old Style', Palatino, Georgia, serif"
  pen.text_align = :center
  pen.line_join = :round
  pen.line_width = 5
  pen.stroke_style = "rgb(3 20 20 / 0.75)"
  pen.stroke_text(text, at.x, at.y)
  pen.fill_style = "white"
  pen.fill_text(text, at.x, at.y)
}

// A few strokes that the rest of the painting is made of. Positions here are in pixels.
import browser
import math { tau }
import ../pond/camera { Viewport }
import ../pond/geometry { Circle, Vector }

// `detail` is less than 1 for what's out of focus.
pub data Brush {
  pen: CanvasRenderingContext2D,
  port: Viewport,
  pixel_ratio: F64,
  seconds: F64,
  detail: F64 = 1.0,
}

pub data Tint { red: F64, green: F64, blue: F64 }
pub Tint is vector

pub fn Tint.new(red: F64, green: F64, blue: F64) -> Tint { Tint { red, green, blue } }

pub const lamplight = Tint(255, 236, 178)
pub const amber = Tint(255, 184, 76)
pub const white = Tint(255, 255, 255)

pub fn Tint.at(self, alpha: F64) -> Text { "rgb({@red} {@green} {@blue} / {alpha.to_fixed(3)})" }

// Fills a circle with one tint. Each stop is how far out it is, from 0 to 1, and the alpha there.
pub fn Brush.glow(self, circle: Circle, tint: Tint, stops: [(F64, F64)]) {
  if not @port.shows(circle) { return }
  (x, y) = (circle.center.x, circle.center.y)
  shades = @pen.create_radial_gradient(x, y, 0, x, y, circle.radius)
  for (distance, alpha) in stops { shades.add_color_stop(distance, tint.at(alpha)) }
  @pen.fill_style = shades
  @trace(circle)
  @pen.fill()
}

pub fn Brush.trace(self, circle: Circle, from: F64 = 0.0, to: F64 = tau) {
  @pen.begin_path()
  @pen.arc(circle.center.x, circle.center.y, circle.radius, from, to)
}

pub fn Brush.line(self, from: Vector, to: Vector) {
  @pen.move_to(from.x, from.y)
  @pen.line_to(to.x, to.y)
}

pub fn Brush.stroke(self, color: Str, width: F64) {
  @pen.stroke_style = color
  @pen.line_width = width
  @pen.stroke()
}

// Dots are painted one by one, since a browser is slow to fill a path that has thousands of them.
// A square is quicker than a circle, and looks the same when it's tiny.
pub fn Brush.fill(self, dots: [Circle], color: Str) {
  @pen.fill_style = color
  for dot in dots {
    if dot.radius * @pixel_ratio < 1.3 {
      half = dot.radius * 0.9
      @pen.fill_rect(dot.center.x - half, dot.center.y - half, half * 2.0, half * 2.0)
    } else {
      @trace(dot)
      @pen.fill()
    }
  }
}

// A family as she's seen in her jar.
import browser
import ../pond/anatomy
import ../pond/camera { Viewport }
import ../pond/geometry { Circle, Vector, mix }
import ../pond/swimmer { Swimmer }
import ../pond/water { Water }
import ./brush { Brush }
import ./globes

// It's laid out this wide, whatever the canvas's own size.
const side = 130.0

// The radius of a swimmer with the most cells.
const largest_radius = 152.0

// The canvas is square, and is left clear round her.
pub fn paint_portrait(canvas: HTMLCanvasElement, jarred: Swimmer) {
  pen = canvas.get_context("2d") else return
  pixel_ratio = F64(canvas.width) / side
  pen.set_transform(pixel_ratio, 0, 0, pixel_ratio, 0, 0)
  pen.line_cap = :round

  // Even a newborn is shown unfolded, so that jars can be compared. The lamp is up to her left.
  sitter = Swimmer.wild(jarred.globe, Vector { x: 90.0, y: 120.0 })

  // A larger mother looks larger, but the smallest isn't lost in her jar.
  radius = 1.22 * mix(anatomy.unfolded_radius(jarred.globe), largest_radius, 0.35)
  port = Viewport { shot: Circle { center: sitter.position, radius }, width: side, height: side }
  globes.paint_swimmer(Brush { pen, port, pixel_ratio, seconds: 0.0 }, sitter, Water())
}

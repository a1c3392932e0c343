// The view through the eyepiece, and the keeper's hands on it.
import browser
import page { Rect }
import extra/gestures
import ../keeper/clock
import ../keeper/eyepiece
import ../keeper/tending
import ../keeper/tools
import ../layout
import ../paint/scene
import ../pond/camera { Viewport }
import ../pond/geometry { Circle, Vector }
import ../pond/picking

// A hidden tab gets no frames, so a longer gap than this isn't counted.
const longest_frame_seconds = 0.25

var pointers = gestures.Pointers.new()

// The camera may move while the lamp is held, so the hand's place is kept in pixels.
var hand: Vector? = none

// The finger that's left at the end of a pinch mustn't take the lamp.
var has_pinched = false
var is_over_globe = false

// Painting, taps and drags all go by this.
fn viewport() -> Viewport { layout.viewport(eyepiece.camera.shot) }

// What the lamp's marker has to keep clear of. A lamp that's being dragged across the picture stays
// under the hand, whatever is there.
fn covers(port: Viewport) -> List<Rect> {
  if @hand is some(center) and port.shows(Circle { center, radius: 0.0 }) { return [] }
  layout.covers()
}

fn point_of(event: PointerEvent) -> Vector { viewport().to_drop(Vector { x: event.x, y: event.y }) }

fn globe_under(event: PointerEvent) -> Size? {
  picking.globe_at(tending.pond, point_of(event), eyepiece.camera.level())
}

fn press(event: PointerEvent) {
  if event.button != 0 { return }
  @pointers.press(event)
  @has_pinched = @pointers.count() > 1
  @hand = none
}

fn move(event: PointerEvent) {
  @is_over_globe = globe_under(event) is not none
  motion = @pointers.move(event) else return
  if @has_pinched { return eyepiece.zoom_by(motion.scale) }
  @hand = Vector { x: motion.x, y: motion.y }
  tools.move_lamp(point_of(event))
}

fn lift(event: PointerEvent) {
  @hand = none
  if not @pointers.lift(event) { return }
  if globe_under(event) is some(id) { tools.look_at(id) } else { tools.feed_at(point_of(event)) }
}

fn cancel(event: PointerEvent) {
  @hand = none
  @pointers.cancel(event)
}

fn animate(canvas: HTMLCanvasElement) {
  pen = canvas.get_context("2d") else return
  var last_frame = await Window.next_frame()
  loop {
    now = await Window.next_frame()
    clock.pass_time(min((now - last_frame) / 1000.0, longest_frame_seconds))
    last_frame = now
    port = viewport()
    if @hand is some(pixel) { tools.move_lamp(port.to_drop(pixel)) }
    sharpen(canvas, pen, port)
    level = eyepiece.camera.level()
    scene.paint(pen, port, tending.pond, eyepiece.departed, eyepiece.lifted, level, covers(port))
  }
}

// Gives the canvas a pixel for each of the screen's, up to a point where more would only cost time.
fn sharpen(canvas: HTMLCanvasElement, pen: CanvasRenderingContext2D, port: Viewport) {
  ratio = min(window.device_pixel_ratio, 2.0)
  width = (port.width * ratio).round().to_int_clamped(1, 16_000)
  height = (port.height * ratio).round().to_int_clamped(1, 16_000)
  if canvas.width != width or canvas.height != height {
    canvas.width = width
    canvas.height = height
  }

  pen.set_transform(ratio, 0, 0, ratio, 0, 0)
}

pub view Stage() {
  <canvas
    role="img"
    aria-label="A drop of pond water with {tending.pond.swimmers.size.with_noun("swimmer", "swimmers")}"
    class.over-globe={@is_over_globe}
    class.holding={@hand is not none}
    on.mount={await animate(element)}
    on.pointerdown={press(event)}
    on.pointermove={move(event)}
    on.pointerup={lift(event)}
    on.pointercancel={cancel(event)}
    on.wheel.prevent={eyepiece.zoom_by(gestures.wheel(event, always_zooms: true).scale)}
  ></canvas>
  <div class="clearing"></div>
}

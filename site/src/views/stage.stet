// The view through the eyepiece.
import browser
import ../keeper
import ../paint/scene
import ../pond/camera { Viewport }

// A hidden tab gets no frames, so a longer gap than this isn't counted.
const longest_frame_seconds = 0.25

fn animate(canvas: HTMLCanvasElement) {
  pen = canvas.get_context("2d") else return
  var last_frame = await Window.next_frame()
  loop {
    now = await Window.next_frame()
    keeper.pass_time(min((now - last_frame) / 1000.0, longest_frame_seconds))
    last_frame = now
    port = Viewport {
      shot: keeper.camera.shot,
      width: F64(canvas.client_width),
      height: F64(canvas.client_height),
    }

    sharpen(canvas, pen, port)
    scene.paint(pen, port, keeper.pond)
  }
}

// Gives the canvas a pixel for each of the screen's, up to a point where more would only cost time.
fn sharpen(canvas: HTMLCanvasElement, pen: CanvasRenderingContext2D, port: Viewport) {
  ratio = min(window.device_pixel_ratio, 2.0)
  width = (port.width * ratio).round().to_int_clamped(1, 16_000)
  height = (port.height * ratio).round().to_int_clamped(1, 16_000)
  if canvas.width != width or canvas.height != height {
    canvas.width = width
    canvas.height = height
  }

  pen.set_transform(ratio, 0, 0, ratio, 0, 0)
}

pub view Stage() {
  <canvas role="img" aria-label="The drop" on.mount={await animate(element)}></canvas>
}

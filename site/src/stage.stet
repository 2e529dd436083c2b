// The canvas, which is kept the size of its box and redrawn on every frame.
import browser
import ./scene/layout { Fit, fit_to }
import ./scene/picture

var fit = Fit {}

fn animate(canvas: HTMLCanvasElement) {
  pen = canvas.get_context("2d") else return
  loop {
    now = await Window.next_frame()
    if canvas.client_width == 0 or canvas.client_height == 0 { continue }
    @fit = fit_to(F64(canvas.client_width), F64(canvas.client_height))
    density = match_screen(canvas)
    scale = @fit.scale * density
    pen.set_transform(scale, 0, 0, scale, @fit.corner.x * density, @fit.corner.y * density)
    picture.draw(pen, @fit, :morning, now / 1000.0)
  }
}

// Gives the canvas a pixel for each of the screen's, and returns how many that is to a CSS pixel.
fn match_screen(canvas: HTMLCanvasElement) -> F64 {
  density = min(window.device_pixel_ratio, 2.0)
  width = (F64(canvas.client_width) * density).to_int_clamped(1, 16_384)
  height = (F64(canvas.client_height) * density).to_int_clamped(1, 16_384)
  if canvas.width != width { canvas.width = width }
  if canvas.height != height { canvas.height = height }
  density
}

pub view Stage() {
  <div class="scene">
    <canvas
      role="img"
      aria-label="A long-necked dinosaur"
      on.mount={await animate(element)}
    ></canvas>
  </div>
}

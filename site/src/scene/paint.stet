// Shapes that the drawings share.
import browser
import math { tau }
import ./geometry { Box, Point }

pub type Pen = CanvasRenderingContext2D

// What glows round a highlighted leaf or stone.
pub const lit_color = "#fffbe0"

const typeface = `ui-rounded, "Arial Rounded MT Bold", "Trebuchet MS", system-ui, sans-serif`

pub fn oval(pen: Pen, color: Str, center: Point, across: F64, down: F64, tilt: F64 = 0.0) {
  pen.fill_style = color
  pen.begin_path()
  pen.ellipse(center.x, center.y, across, down, tilt, 0, tau)
  pen.fill()
}

pub fn disc(pen: Pen, color: Str, center: Point, radius: F64) {
  oval(pen, color, center, radius, radius)
}

pub fn slab(pen: Pen, color: Str, box: Box, rounding: F64) {
  pen.fill_style = color
  pen.begin_path()
  pen.round_rect(box.left(), box.top(), box.width, box.height, rounding)
  pen.fill()
}

// `outline` is written as an SVG path is.
pub fn shape(pen: Pen, color: Str, outline: Str) {
  pen.fill_style = color
  pen.fill(Path2D(outline))
}

pub fn line(pen: Pen, color: Str, width: F64, course: Str) {
  pen.stroke_style = color
  pen.line_width = width
  pen.line_cap = :round
  pen.line_join = :round
  pen.stroke(Path2D(course))
}

pub fn polygon(pen: Pen, color: Str, corners: [Point]) {
  pen.fill_style = color
  pen.begin_path()
  for corner in corners { pen.line_to(corner.x, corner.y) }
  pen.fill()
}

// Capitals are centered on the point.
pub fn write(pen: Pen, color: Str, text: Str, center: Point, size: F64, widest: F64 = 1000.0) {
  pen.fill_style = color
  pen.font = "bold {size}px {typeface}"
  pen.text_align = :center
  pen.fill_text(text, center.x, center.y + size * 0.36, widest)
}

// Draws something around an origin of its own.
pub fn placed(
  pen: Pen,
  origin: Point,
  draw: fn(),
  scale: F64 = 1.0,
  tilt: F64 = 0.0,
  opacity: F64 = 1.0,
) {
  if scale <= 0.0 or opacity <= 0.0 { return }
  pen.save()
  pen.translate(origin.x, origin.y)
  pen.rotate(tilt)
  pen.scale(scale, scale)
  pen.global_alpha = pen.global_alpha * opacity
  draw()
  pen.restore()
}

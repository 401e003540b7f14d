// Small drawing steps that the whole picture uses.
import browser
import math { tau }
import ./plan { Frame, Point }

pub type Pen = CanvasRenderingContext2D

pub const serif =
  "'Iowan Old Style', 'Palatino Linotype', Palatino, Georgia, 'Liberation Serif', serif"

// Sizes the canvas's pixels to match the screen's, and leaves the pen measuring in CSS pixels.
pub fn fit(canvas: HTMLCanvasElement, pen: Pen) -> (F64, F64) {
  (width, height) = (F64(canvas.client_width), F64(canvas.client_height))
  ratio = min(window.device_pixel_ratio, 2.0)
  across = (width * ratio).to_int_clamped(1, 8192)
  down = (height * ratio).to_int_clamped(1, 8192)
  if canvas.width != across { canvas.width = across }
  if canvas.height != down { canvas.height = down }
  pen.set_transform(ratio, 0, 0, ratio, 0, 0)
  (width, height)
}

// Runs `draw` with the origin at `origin` and its own scale, and then puts the pen back as it was.
pub fn placed(pen: Pen, origin: Point, scale: F64, draw: fn()) {
  pen.save()
  pen.translate(origin.x, origin.y)
  pen.scale(scale, scale)
  draw()
  pen.restore()
}

// `shape` is written as an SVG path is.
pub fn fill(pen: Pen, shape: Str, color: Str) {
  pen.fill_style = color
  pen.fill(Path2D(shape))
}

pub fn stroke(pen: Pen, shape: Str, color: Str, width: F64) {
  pen.stroke_style = color
  pen.line_width = width
  pen.line_cap = :round
  pen.line_join = :round
  pen.stroke(Path2D(shape))
}

pub fn block(pen: Pen, frame: Frame, color: Str) {
  pen.fill_style = color
  pen.fill_rect(frame.x, frame.y, frame.width, frame.height)
}

pub fn disc(pen: Pen, x: F64, y: F64, radius: F64, color: Str) {
  pen.fill_style = color
  pen.begin_path()
  pen.arc(x, y, radius, 0, tau)
  pen.fill()
}

// Adds light that fades to nothing at `radius`. `color` is written as #rrggbb.
pub fn glow(pen: Pen, x: F64, y: F64, radius: F64, color: Str, strength: F64) {
  light = pen.create_radial_gradient(x, y, 0, x, y, radius)
  light.add_color_stop(0, faded(color, strength))
  light.add_color_stop(0.35, faded(color, strength * 0.35))
  light.add_color_stop(1, faded(color, 0.0))
  pen.save()
  pen.global_composite_operation = :lighter
  pen.fill_style = light
  pen.fill_rect(x - radius, y - radius, radius * 2.0, radius * 2.0)
  pen.restore()
}

pub fn faded(color: Str, opacity: F64) -> Text {
  "{color}{(opacity * 255.0).to_int_clamped(0, 255).hex(2)}"
}

// A number from 0 to 1 that looks random, and is the same in every frame.
pub fn scatter(seed: Int) -> F64 {
  wave = (F64(seed) * 12.9898).sin() * 43758.5453
  wave - wave.floor()
}

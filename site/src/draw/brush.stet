// Shorthand for the canvas calls that every drawing makes.
import browser
import math { tau }
import ../rules/vector { Vector }
import ./camera { Camera }

const font = "system-ui, sans-serif"

pub data Brush { pen: CanvasRenderingContext2D, width: F64, height: F64, pixel_ratio: F64 }

// Matches the canvas to its size on the screen and wipes it. The brush draws in CSS pixels.
pub fn prepare(canvas: HTMLCanvasElement) -> Brush? {
  pen = try canvas.get_context("2d")
  (width, height) = (F64(canvas.client_width), F64(canvas.client_height))
  if width == 0.0 or height == 0.0 { return none }
  pixel_ratio = min(window.device_pixel_ratio, 2.0)
  pixels_across = (width * pixel_ratio).round().to_int_clamped()
  pixels_down = (height * pixel_ratio).round().to_int_clamped()
  if canvas.width != pixels_across { canvas.width = pixels_across }
  if canvas.height != pixels_down { canvas.height = pixels_down }

  brush = Brush { pen, width, height, pixel_ratio }
  brush.use_pixels()
  pen.clear_rect(0, 0, width, height)
  pen.line_cap = :round
  pen.line_join = :round
  brush
}

pub fn Brush.use_pixels(self) { @pen.set_transform(@pixel_ratio, 0, 0, @pixel_ratio, 0, 0) }

// From here on, the brush draws in the stadium's meters.
pub fn Brush.use_meters(self, camera: Camera) {
  @use_pixels()
  @pen.translate(-camera.left() * camera.scale, camera.ground())
  @pen.scale(camera.scale, -camera.scale)
}

pub fn Brush.faded(self, opacity: F64, draw: fn()) {
  before = @pen.global_alpha
  @pen.global_alpha = before * opacity
  draw()
  @pen.global_alpha = before
}

fn Brush.trace(self, points: [Vector]) {
  @pen.begin_path()
  for point in points { @pen.line_to(point.x, point.y) }
}

pub fn Brush.line(self, points: [Vector], width: F64, color: Str) {
  @trace(points)
  @pen.line_width = width
  @pen.stroke_style = color
  @pen.stroke()
}

pub fn Brush.dashes(self, points: [Vector], width: F64, color: Str) {
  @pen.set_line_dash([width * 2.0, width * 3.5])
  @line(points, width, color)
  @pen.set_line_dash(List<F64>())
}

pub fn Brush.shape(self, points: [Vector], color: Str) {
  @trace(points)
  @pen.fill_style = color
  @pen.fill()
}

pub fn Brush.box(self, from: Vector, to: Vector, color: Str) {
  @pen.fill_style = color
  @pen.fill_rect(from.x, from.y, to.x - from.x, to.y - from.y)
}

pub fn Brush.disc(self, center: Vector, radius: F64, color: Str) {
  @pen.begin_path()
  @pen.arc(center.x, center.y, radius, 0, tau)
  @pen.fill_style = color
  @pen.fill()
}

pub fn Brush.ring(self, center: Vector, radius: F64, width: F64, color: Str) {
  @pen.begin_path()
  @pen.arc(center.x, center.y, radius, 0, tau)
  @pen.line_width = width
  @pen.stroke_style = color
  @pen.stroke()
}

pub fn Brush.arrow(self, from: Vector, to: Vector, width: F64, color: Str) {
  back = (from - to).unit() * (width * 2.4)
  @line([from, to], width, color)
  @line([to + back + back.normal(), to, to + back - back.normal()], width, color)
}

// A rounded bar whose two ends have different radii.
pub fn Brush.taper(self, from: Vector, to: Vector, radii: (F64, F64), color: Str) {
  angle = (to - from).angle()
  @pen.begin_path()
  @pen.arc(from.x, from.y, radii.0, angle + tau / 4.0, angle - tau / 4.0)
  @pen.arc(to.x, to.y, radii.1, angle - tau / 4.0, angle + tau / 4.0)
  @pen.fill_style = color
  @pen.fill()
}

fn Brush.use_font(self, size: F64) { @pen.font = "700 {size.to_fixed(1)}px {font}" }

pub fn Brush.text_width(self, words: Str, size: F64) -> F64 {
  @use_font(size)
  @pen.measure_text(words).width
}

// Text is only drawn in pixels, since in meters it would be upside down.
pub fn Brush.text(self, words: Str, center: Vector, size: F64, color: Str) {
  @use_font(size)
  @pen.text_align = :center
  @pen.text_baseline = :middle
  @pen.line_width = size / 5.0
  @pen.stroke_style = "rgb(12 16 51 / 0.6)"
  @pen.stroke_text(words, center.x, center.y)
  @pen.fill_style = color
  @pen.fill_text(words, center.x, center.y)
}

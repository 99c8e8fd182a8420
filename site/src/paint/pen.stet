// The few kinds of mark that every picture is made of. As in the rules, y points up.
import browser
import math { tau }
import ../rules/vector { Vector }

const typeface = `ui-rounded, "SF Pro Rounded", Nunito, "Trebuchet MS", system-ui, sans-serif`

pub data Pen { context: CanvasRenderingContext2D }

// Gives the canvas one pixel for each of the screen's, and returns its size in them.
pub fn Pen.fit(self) -> Vector {
  canvas = @context.canvas
  ratio = min(window.device_pixel_ratio, 2.0)
  width = (F64(canvas.client_width) * ratio).to_int_clamped(1, 8000)
  height = (F64(canvas.client_height) * ratio).to_int_clamped(1, 8000)
  if canvas.width != width { canvas.width = width }
  if canvas.height != height { canvas.height = height }
  Vector(F64(width), F64(height))
}

// Puts the origin on this pixel of the canvas.
pub fn Pen.aim(self, origin: Vector, scale: F64) {
  @context.set_transform(scale, 0, 0, -scale, origin.x, origin.y)
}

pub fn Pen.at(self, place: Vector, draw: fn(), scale: F64 = 1.0) {
  @context.save()
  @context.translate(place.x, place.y)
  @context.scale(scale, scale)
  draw()
  @context.restore()
}

pub fn Pen.faded(self, opacity: F64, draw: fn()) {
  before = @context.global_alpha
  @context.global_alpha = before * opacity.clamp(0.0, 1.0)
  draw()
  @context.global_alpha = before
}

pub fn Pen.disc(self, center: Vector, radius: F64, color: Str) {
  @oval(center, Vector(radius, radius), color)
}

pub fn Pen.oval(self, center: Vector, radii: Vector, color: Str) {
  @context.begin_path()
  @context.ellipse(center.x, center.y, radii.x, radii.y, 0, 0, tau)
  @fill(color)
}

pub fn Pen.box(self, center: Vector, half: Vector, rounding: F64, color: Str) {
  @trace_box(center, half, rounding)
  @fill(color)
}

pub fn Pen.shape(self, corners: [Vector], color: Str) {
  @trace(corners)
  @fill(color)
}

pub fn Pen.line(self, points: [Vector], width: F64, color: Str) {
  @trace(points)
  @context.line_width = width
  @context.line_cap = :round
  @context.line_join = :round
  @context.stroke_style = color
  @context.stroke()
}

pub fn Pen.dashes(self, points: [Vector], width: F64, color: Str, pattern: [F64]) {
  @context.set_line_dash(pattern)
  @line(points, width, color)
  @context.set_line_dash(List<F64>())
}

pub fn Pen.trace(self, points: [Vector]) {
  @context.begin_path()
  for point in points { @context.line_to(point.x, point.y) }
}

pub fn Pen.trace_box(self, center: Vector, half: Vector, rounding: F64) {
  @context.begin_path()
  @context.round_rect(center.x - half.x, center.y - half.y, half.x * 2.0, half.y * 2.0, rounding)
}

pub fn Pen.fill(self, color: Str) {
  @context.fill_style = color
  @context.fill()
}

// Fills what was last traced, with colors that are spread evenly from one point to the other.
pub fn Pen.blend(self, from: Vector, to: Vector, colors: [Text]) {
  gradient = @context.create_linear_gradient(from.x, from.y, to.x, to.y)
  for i, color in colors {
    gradient.add_color_stop(F64(i) / F64(colors.size - 1), color)
  }

  @context.fill_style = gradient
  @context.fill()
}

pub fn Pen.write(self, words: Str, center: Vector, size: F64, color: Str) {
  @at(center, () => {
    @context.scale(1, -1)
    @context.font = "700 {size}px {typeface}"
    @context.text_align = :center
    @context.text_baseline = :middle
    @context.fill_style = color
    @context.fill_text(words, 0, 0)
  })
}

// Copies the other pen's canvas, with its top left corner on this pixel. That undoes `aim`.
pub fn Pen.stamp(self, other: Pen, corner: Vector) {
  @context.reset_transform()
  @context.draw_image(other.context.canvas, corner.x, corner.y)
}

pub fn Pen.width_of(self, words: Str, size: F64) -> F64 {
  @context.font = "700 {size}px {typeface}"
  @context.measure_text(words).width
}

// A number from 0 to 1 that looks random, and is always the same for the same arguments.
pub fn scatter(index: Int, salt: Int) -> F64 {
  ((F64(index) * 12.9898 + F64(salt) * 78.233).sin() * 43758.5453).floor_mod(1.0)
}

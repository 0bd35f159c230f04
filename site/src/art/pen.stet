// The few strokes that all of the drawings are made from.
import browser
import math { tau }
import ../rules/room { room_height, room_width }
import ../rules/vector { Vector }

pub type Pen { context: CanvasRenderingContext2D }

// Wipes a canvas, and returns a pen that draws on it in a room's units.
pub fn fresh_pen(canvas: HTMLCanvasElement) -> Pen? {
  context = try canvas.get_context("2d")
  scale = F64(canvas.width) / room_width
  context.set_transform(scale, 0, 0, scale, 0, 0)
  context.clear_rect(0, 0, room_width, room_height)
  context.line_cap = :round
  context.line_join = :round
  Pen { context }
}

// Paints a still picture, and again whenever the browser has lost the GPU and wiped it.
pub fn keep_painted(canvas: HTMLCanvasElement, draw: fn(Pen)) {
  loop {
    if fresh_pen(canvas) is some(pen) { draw(pen) }
    _ = await canvas.next_contextrestored()
  }
}

// Draws with the origin moved. Whatever `draw` changes about the pen is undone afterward.
pub fn Pen.at(self, origin: Vector, draw: fn()) {
  @context.save()
  @context.translate(origin.x, origin.y)
  draw()
  @context.restore()
}

pub fn Pen.rotate(self, angle: F64) { @context.rotate(angle) }
pub fn Pen.fade(self, opacity: F64) { @context.global_alpha = opacity.clamp(0, 1) }
pub fn Pen.scale(self, x: F64, y: F64) { @context.scale(x, y) }

pub fn Pen.box(self, x: F64, y: F64, width: F64, height: F64, color: Str, corner: F64 = 0.0) {
  @context.fill_style = color
  @context.begin_path()
  @context.round_rect(x, y, width, height, corner)
  @context.fill()
}

pub fn Pen.oval(self, x: F64, y: F64, radius_x: F64, radius_y: F64, color: Str) {
  @context.fill_style = color
  @context.begin_path()
  @context.ellipse(x, y, radius_x, radius_y, 0, 0, tau)
  @context.fill()
}

pub fn Pen.dot(self, x: F64, y: F64, radius: F64, color: Str) { @oval(x, y, radius, radius, color) }

// A slice of a circle about the origin, which opens clockwise from the x axis.
pub fn Pen.wedge(self, radius: F64, angle: F64, color: Str) {
  @context.fill_style = color
  @context.begin_path()
  @context.move_to(0, 0)
  @context.arc(0, 0, radius, 0, angle)
  @context.fill()
}

pub fn Pen.polygon(self, points: [Vector], color: Str) {
  @context.fill_style = color
  @context.begin_path()
  for point in points { @context.line_to(point.x, point.y) }
  @context.fill()
}

// `path` is written as it is in SVG.
pub fn Pen.shape(self, path: Str, color: Str) {
  @context.fill_style = color
  @context.fill(Path2D(path))
}

pub fn Pen.stroke(self, path: Str, width: F64, color: Str) {
  @context.stroke_style = color
  @context.line_width = width
  @context.stroke(Path2D(path))
}

pub fn Pen.label(self, text: Str, x: F64, y: F64, size: Int, color: Str) {
  @context.font = "bold {size}px ui-rounded, 'Trebuchet MS', sans-serif"
  @context.text_align = :center
  @context.fill_style = color
  @context.fill_text(text, x, y)
}

// Fills a box at the origin, with one color at its top and another at its bottom.
pub fn Pen.gradient(self, width: F64, height: F64, top: Str, bottom: Str) {
  colors = @context.create_linear_gradient(0, 0, 0, height)
  colors.add_color_stop(0, top)
  colors.add_color_stop(1, bottom)
  @context.fill_style = colors
  @context.fill_rect(0, 0, width, height)
}

// A soft light that fades out from its middle. `rgb` is three numbers, such as "255 220 150".
pub fn Pen.glow(self, center: Vector, radius: F64, rgb: Str, opacity: F64) {
  light = @context.create_radial_gradient(center.x, center.y, 0, center.x, center.y, radius)
  light.add_color_stop(0, "rgb({rgb} / {opacity})")
  light.add_color_stop(1, "rgb({rgb} / 0)")
  @context.fill_style = light
  @context.fill_rect(center.x - radius, center.y - radius, 2.0 * radius, 2.0 * radius)
}

// A number from 0 to 1 that looks random, and is always the same for a seed.
pub fn noise(seed: Int) -> F64 { ((F64(seed) * 12.9898).sin() * 43758.5453).floor_mod(1.0) }

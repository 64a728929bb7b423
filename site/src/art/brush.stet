// Short ways to paint on a canvas. Shapes are written as SVG paths.
import browser
import math { tau }
import ./geometry { Point }

pub data Brush { pen: CanvasRenderingContext2D }

pub fn Brush.fill(self, path: Str, color: Str) {
  @pen.fill_style = color
  @pen.fill(Path2D(path))
}

pub fn Brush.stroke(self, path: Str, color: Str, width: F64) {
  @dip(color, width)
  @pen.stroke(Path2D(path))
}

// Fills a shape with a color that changes between two points.
pub fn Brush.shade(self, path: Str, from: Point, to: Point, colors: [Str]) {
  blend = @pen.create_linear_gradient(from.x, from.y, to.x, to.y)
  for i, color in colors { blend.add_color_stop(F64(i) / F64(colors.size - 1), color) }
  @pen.fill_style = blend
  @pen.fill(Path2D(path))
}

pub fn Brush.line(self, points: [Point], color: Str, width: F64) {
  @dip(color, width)
  @pen.begin_path()
  for point in points { @pen.line_to(point.x, point.y) }
  @pen.stroke()
}

pub fn Brush.dot(self, center: Point, radius: F64, color: Str) {
  @oval(center, radius, radius, color)
}

pub fn Brush.oval(self, center: Point, across: F64, down: F64, color: Str, tilt: F64 = 0.0) {
  @pen.fill_style = color
  @pen.begin_path()
  @pen.ellipse(center.x, center.y, across, down, tilt, 0, tau)
  @pen.fill()
}

// Strokes part of a circle around the origin.
pub fn Brush.arc(self, radius: F64, from: F64, to: F64, color: Str, width: F64) {
  @dip(color, width)
  @pen.begin_path()
  @pen.arc(0, 0, radius, from - tau / 4.0, to - tau / 4.0)
  @pen.stroke()
}

// A pool of light. Its color has to be written as #rrggbb.
pub fn Brush.glow(self, center: Point, radius: F64, color: Str, strength: F64) {
  light = @pen.create_radial_gradient(center.x, center.y, 0, center.x, center.y, radius)
  light.add_color_stop(0, color)
  light.add_color_stop(1, "{color}00")
  @faded(strength, () => {
    @pen.fill_style = light
    @pen.fill_rect(center.x - radius, center.y - radius, radius * 2.0, radius * 2.0)
  })
}

pub fn Brush.write(self, words: Str, center: Point, size: F64, color: Str) {
  @pen.font = font(size)
  @pen.text_align = :center
  @pen.text_baseline = :middle
  @pen.fill_style = color
  @pen.fill_text(words, center.x, center.y)
}

pub fn Brush.width_of(self, words: Str, size: F64) -> F64 {
  @pen.font = font(size)
  @pen.measure_text(words).width
}

fn font(size: F64) -> Text {
  "bold {size}px Palatino, 'Palatino Linotype', 'Liberation Serif', serif"
}

// Paints with the origin moved. A `facing` of -1 mirrors what's painted.
pub fn Brush.at(
  self,
  origin: Point,
  scale: F64 = 1.0,
  turn: F64 = 0.0,
  facing: F64 = 1.0,
  paint: fn(),
) {
  @pen.save()
  @pen.translate(origin.x, origin.y)
  @pen.scale(scale * facing, scale)
  @pen.rotate(turn)
  paint()
  @pen.restore()
}

pub fn Brush.faded(self, opacity: F64, paint: fn()) {
  if opacity <= 0.0 { return }
  @pen.save()
  @pen.global_alpha = @pen.global_alpha * min(opacity, 1.0)
  paint()
  @pen.restore()
}

pub fn Brush.dashed(self, dash: F64, gap: F64, paint: fn()) {
  @pen.save()
  @pen.set_line_dash([dash, gap])
  paint()
  @pen.restore()
}

pub fn Brush.inside(self, path: Str, paint: fn()) {
  @pen.save()
  @pen.clip(Path2D(path))
  paint()
  @pen.restore()
}

fn Brush.dip(self, color: Str, width: F64) {
  @pen.stroke_style = color
  @pen.line_width = width
  @pen.line_cap = :round
  @pen.line_join = :round
}

pub fn box(left: F64, top: F64, width: F64, height: F64) -> Text {
  "M{left} {top} h{width} v{height} h{-width} Z"
}

// Small strokes that all the drawings share. Outlines are written as SVG paths.
import browser
import math { tau }
import ../vector { Vector }

pub type Pen = CanvasRenderingContext2D

pub const gold = "#f2c14e"
pub const old_gold = "#b98a32"
pub const rose = "#ff5d9e"
pub const cream = "#fff6e6"
pub const ink = "#2a1526"

pub fn shape(pen: Pen, color: Str, outline: Str) {
  pen.fill_style = color
  pen.fill(Path2D(outline))
}

pub fn line(pen: Pen, color: Str, width: F64, outline: Str) {
  pen.stroke_style = color
  pen.line_width = width
  pen.stroke(Path2D(outline))
}

pub fn oval(pen: Pen, color: Str, x: F64, y: F64, half_width: F64, half_height: F64) {
  pen.fill_style = color
  pen.begin_path()
  pen.ellipse(x, y, half_width, half_height, 0, 0, tau)
  pen.fill()
}

pub fn dot(pen: Pen, color: Str, x: F64, y: F64, radius: F64) {
  oval(pen, color, x, y, radius, radius)
}

// A pool of light that fades to nothing at its edge. `tint` is red, green and blue, as in "255 0
// 0".
pub fn glow(pen: Pen, tint: Str, strength: F64, center: Vector, radius: F64) {
  light = pen.create_radial_gradient(center.x, center.y, 0, center.x, center.y, radius)
  light.add_color_stop(0, "rgb({tint} / {strength})")
  light.add_color_stop(1, "rgb({tint} / 0)")
  pen.fill_style = light
  pen.fill_rect(center.x - radius, center.y - radius, radius * 2.0, radius * 2.0)
}

// Draws with the origin moved to `place`, and then puts the pen back as it was.
pub fn at(pen: Pen, place: Vector, draw: fn(), size: F64 = 1.0, lean: F64 = 0.0) {
  pen.save()
  pen.translate(place.x, place.y)
  pen.rotate(lean)
  pen.scale(size, size)
  draw()
  pen.restore()
}

pub const heart_outline = "M0 9C-14 0-11-10-5-10C-2-10 0-7 0-5C0-7 2-10 5-10C11-10 14 0 0 9Z"

pub fn heart(pen: Pen, color: Str, center: Vector, radius: F64) {
  at(pen, center, () => shape(pen, color, heart_outline), size: radius / 10.0)
}

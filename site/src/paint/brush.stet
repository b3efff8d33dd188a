// The colors and small shapes that all the pictures share.
import browser
import math { tau }

pub type Pen = CanvasRenderingContext2D

pub const ink = "#170b33"
pub const boards = "#120829"
pub const gold = "#ffd45e"
pub const chalk = "#f6f0ff"
pub const haze = "#b7a6e0"

// The color has to be written as #rrggbb.
pub fn faded(color: Str, opacity: F64) -> Text {
  "{color}{(opacity * 255.0).to_int_clamped(0, 255).hex(2)}"
}

pub fn dot(pen: Pen, x: F64, y: F64, radius: F64, color: Str) {
  oval(pen, x, y, radius, radius, color)
}

pub fn oval(pen: Pen, x: F64, y: F64, across: F64, up: F64, color: Str, tilt: F64 = 0.0) {
  pen.fill_style = color
  pen.begin_path()
  pen.ellipse(x, y, across, up, tilt, 0, tau)
  pen.fill()
}

pub fn line(pen: Pen, from: (F64, F64), to: (F64, F64), color: Str, width: F64 = 1.0) {
  pen.stroke_style = color
  pen.line_width = width
  pen.begin_path()
  pen.move_to(from.0, from.1)
  pen.line_to(to.0, to.1)
  pen.stroke()
}

// Fills a shape that's written as an SVG path.
pub fn shape(pen: Pen, path: Str, color: Str) {
  pen.fill_style = color
  pen.fill(Path2D(path))
}

// Words and numbers reach the canvas through this port, so that a test can read them.
pub port Lettering {
  write(pen: Pen, text: Str, x: F64, y: F64)
}

pub data CanvasLettering {}

pub CanvasLettering is Lettering {
  fn write(self, pen: Pen, text: Str, x: F64, y: F64) { pen.fill_text(text, x, y) }
}

// Writes bold text that's centered on the point.
pub fn label(pen: Pen, text: Str, x: F64, y: F64, size: F64, color: Str) {
  pen.font = "700 {size.to_fixed(1)}px system-ui, sans-serif"
  pen.text_align = :center
  pen.text_baseline = :middle
  pen.fill_style = color
  Lettering.write(pen, text, x, y)
}

// Draws around a new origin and at a new scale, and then puts the pen back as it was.
pub fn placed(pen: Pen, x: F64, y: F64, scale: F64, draw: fn()) {
  pen.save()
  pen.translate(x, y)
  pen.scale(scale, scale)
  draw()
  pen.restore()
}

// Returns a number from 0 to 1 that looks random, but is always the same for the same `n`.
pub fn scatter(n: Int) -> F64 { ((F64(n) * 12.9898).sin() * 43_758.5453).floor_mod(1.0) }

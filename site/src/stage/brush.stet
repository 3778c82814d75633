// Shorthand for the canvas's most common strokes.
import browser
import math { tau }

pub type Pen = CanvasRenderingContext2D

pub fn fill(pen: Pen, path: Str, color: Str) {
  pen.fill_style = color
  pen.fill(Path2D(path), :nonzero)
}

pub fn stroke(pen: Pen, path: Str, color: Str, width: F64) {
  pen.stroke_style = color
  pen.line_width = width
  pen.stroke(Path2D(path))
}

pub fn oval(pen: Pen, x: F64, y: F64, radius_x: F64, radius_y: F64, color: Str) {
  pen.fill_style = color
  pen.begin_path()
  pen.ellipse(x, y, radius_x, radius_y, 0, 0, tau)
  pen.fill()
}

pub fn disc(pen: Pen, x: F64, y: F64, radius: F64, color: Str) {
  oval(pen, x, y, radius, radius, color)
}

// Runs `draw` with the origin moved to x and y, and then puts the pen back as it was.
pub fn placed(pen: Pen, x: F64, y: F64, draw: fn(), angle: F64 = 0.0, size: F64 = 1.0) {
  pen.save()
  pen.translate(x, y)
  pen.rotate(angle)
  pen.scale(size, size)
  draw()
  pen.restore()
}

// The few shapes that the other painters are built from.
import browser
import math { tau }
import ../geometry { Point }

pub type Pen = CanvasRenderingContext2D

pub fn disc(pen: Pen, at: Point, radius: F64, color: Str) {
  pen.fill_style = color
  pen.begin_path()
  pen.arc(at.x, at.y, radius, 0, tau)
  pen.fill()
}

pub fn ring(pen: Pen, at: Point, radius: F64, width: F64, color: Str) {
  pen.begin_path()
  pen.arc(at.x, at.y, radius, 0, tau)
  outline(pen, width, color)
}

pub fn line(pen: Pen, points: [Point], width: F64, color: Str) {
  pen.begin_path()
  for point in points { pen.line_to(point.x, point.y) }
  outline(pen, width, color)
}

// Strokes the current path.
pub fn outline(pen: Pen, width: F64, color: Str) {
  pen.line_width = width
  pen.stroke_style = color
  pen.stroke()
}

// Starts a path that's a rounded box.
pub fn box(pen: Pen, middle: Point, width: F64, height: F64, radius: F64) {
  pen.begin_path()
  pen.round_rect(middle.x - width / 2.0, middle.y - height / 2.0, width, height, radius)
}

pub fn fill(pen: Pen, color: Str) {
  pen.fill_style = color
  pen.fill()
}

// Browsers lay out a font of under a pixel badly, so text is set large and scaled down.
pub fn write(pen: Pen, text: Str, at: Point, size: F64, color: Str, style: Str = "700") {
  pen.save()
  pen.translate(at.x, at.y)
  pen.scale(size / 100.0, size / 100.0)
  pen.font = "{style} 100px system-ui, sans-serif"
  pen.text_align = :center
  pen.fill_style = color
  pen.fill_text(text, 0, 36)
  pen.restore()
}

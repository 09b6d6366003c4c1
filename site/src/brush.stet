// Small strokes that the pictures are made from. Sizes are in the layout's units.
import browser
import math { tau }
import ./point { Point }

// How many units a canvas's shorter side shows. It leaves room for a square wand's corners to turn.
const span = 2.56

// How many screen pixels one unit takes.
pub fn unit_size(width: F64, height: F64) -> F64 { min(width, height) / span }

// Wipes the canvas, gives it the screen's resolution, and puts the origin in its middle.
pub fn begin_picture(pen: CanvasRenderingContext2D) {
  canvas = pen.canvas
  width = (F64(canvas.client_width) * window.device_pixel_ratio).round()
  height = (F64(canvas.client_height) * window.device_pixel_ratio).round()
  if F64(canvas.width) != width { canvas.width = width }
  if F64(canvas.height) != height { canvas.height = height }

  pen.reset_transform()
  pen.clear_rect(0, 0, width, height)
  unit = unit_size(width, height)
  pen.set_transform(unit, 0, 0, unit, width / 2.0, height / 2.0)
  pen.line_cap = :round
  pen.line_join = :round
  pen.text_align = :center
  pen.font = "700 100px ui-rounded, system-ui, sans-serif"
}

pub fn trace_circle(pen: CanvasRenderingContext2D, center: Point, radius: F64) {
  pen.begin_path()
  pen.arc(center.x, center.y, radius, 0, tau)
}

pub fn trace_line(pen: CanvasRenderingContext2D, points: [Point]) {
  pen.begin_path()
  for point in points { pen.line_to(point.x, point.y) }
}

pub fn stroke(pen: CanvasRenderingContext2D, color: Str, width: F64) {
  pen.stroke_style = color
  pen.line_width = width
  pen.stroke()
}

pub fn disc(pen: CanvasRenderingContext2D, center: Point, radius: F64, color: Str) {
  trace_circle(pen, center, radius)
  pen.fill_style = color
  pen.fill()
}

// Browsers round very small font sizes, so this scales down a large one.
pub fn write(pen: CanvasRenderingContext2D, text: Str, center: Point, size: F64, color: Str) {
  pen.save()
  pen.translate(center.x, center.y)
  pen.scale(size / 100.0, size / 100.0)
  pen.fill_style = color
  pen.fill_text(text, 0, 36)
  pen.restore()
}

// Small helpers for drawing on a canvas.
import browser
import math { tau }

pub type Pen = CanvasRenderingContext2D
pub type Point = (F64, F64)

// A cleared canvas and its size, in CSS pixels.
pub data Surface { pen: Pen, width: F64, height: F64 }

// Gives the canvas a pixel for each of the screen's, so that its lines are sharp.
pub fn surface_of(canvas: HTMLCanvasElement) -> Surface? {
  pen = try canvas.get_context("2d")
  (width, height) = (F64(canvas.client_width), F64(canvas.client_height))
  if width == 0.0 or height == 0.0 { return none }

  ratio = window.device_pixel_ratio
  (columns, rows) = ((width * ratio).to_int_clamped(), (height * ratio).to_int_clamped())
  if canvas.width != columns { canvas.width = columns }
  if canvas.height != rows { canvas.height = rows }
  pen.set_transform(ratio, 0, 0, ratio, 0, 0)
  pen.clear_rect(0, 0, width, height)
  pen.line_cap = :round
  pen.line_join = :round
  Surface { pen, width, height }
}

fn trace_path(pen: Pen, points: [Point]) {
  pen.begin_path()
  for (x, y) in points { pen.line_to(x, y) }
}

pub fn line(pen: Pen, color: Str, width: F64, points: [Point]) {
  trace_path(pen, points)
  pen.stroke_style = color
  pen.line_width = width
  pen.stroke()
}

pub fn polygon(pen: Pen, color: Str, points: [Point]) {
  trace_path(pen, points)
  pen.fill_style = color
  pen.fill()
}

pub fn rectangle(pen: Pen, color: Str, corner: Point, width: F64, height: F64) {
  pen.fill_style = color
  pen.fill_rect(corner.0, corner.1, width, height)
}

pub fn disc(pen: Pen, color: Str, center: Point, radius: F64) {
  pen.begin_path()
  pen.arc(center.0, center.1, radius, 0, tau)
  pen.fill_style = color
  pen.fill()
}

pub fn label(pen: Pen, color: Str, center: Point, text: Str) {
  pen.font = "600 11px system-ui, sans-serif"
  pen.text_align = :center
  pen.text_baseline = :middle
  pen.fill_style = color
  pen.fill_text(text, center.0, center.1)
}

pub fn mix(from: F64, to: F64, share: F64) -> F64 { from + (to - from) * share }

// A number from 0 to 1 that looks random, but is always the same for the same seed.
pub fn scatter(seed: Int) -> F64 {
  ((F64(seed) * 12.9898).sin_full_range() * 43_758.5453).floor_mod(1.0)
}

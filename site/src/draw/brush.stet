// Small helpers for drawing on a canvas.
import browser
import math { tau }

pub type Pen = CanvasRenderingContext2D

pub data Point { x: F64, y: F64 }

pub const ink = "#2c3a35"
pub const cream = "#fcf8ee"
pub const gold = "#ffd45e"

const serif = `"Iowan Old Style", "Palatino Linotype", Palatino, Georgia, "Liberation Serif", serif`

pub fn Point.new(x: F64, y: F64) -> Point { Point { x, y } }
pub fn Point.moved(self, x: F64, y: F64) -> Point { Point(@x + x, @y + y) }
pub fn Point.distance_to(self, other: Point) -> F64 { (@x - other.x).hypot(@y - other.y) }

pub fn Point.toward(self, other: Point, share: F64) -> Point {
  Point(mix(@x, other.x, share), mix(@y, other.y, share))
}

pub fn mix(from: F64, to: F64, share: F64) -> F64 { from + (to - from) * share }

// A number from 0 to 1 that looks random, and is always the same for the same item and aspect.
pub fn scatter(item: Int, aspect: Int) -> F64 {
  ((F64(item) * 12.9898 + F64(aspect) * 78.233).sin() * 43758.5453).floor_mod(1.0)
}

pub fn path_through(pen: Pen, points: [Point]) {
  pen.begin_path()
  for point in points { pen.line_to(point.x, point.y) }
}

pub fn polygon(pen: Pen, points: [Point], color: Str) {
  path_through(pen, points)
  pen.fill_style = color
  pen.fill()
}

// Fills a polygon whose corners are given from `origin`.
pub fn figure(pen: Pen, origin: Point, corners: [(F64, F64)], color: Str, size: F64 = 1.0) {
  polygon(pen, corners.map(((x, y)) => origin.moved(x * size, y * size)), color)
}

pub fn line(pen: Pen, points: [Point], color: Str, width: F64) {
  path_through(pen, points)
  stroke(pen, color, width)
}

pub fn stroke(pen: Pen, color: Str, width: F64) {
  pen.stroke_style = color
  pen.line_width = width
  pen.line_cap = :round
  pen.line_join = :round
  pen.stroke()
}

pub fn disc(pen: Pen, middle: Point, radius: F64, color: Str) {
  pen.begin_path()
  pen.arc(middle.x, middle.y, radius, 0, tau)
  pen.fill_style = color
  pen.fill()
}

pub fn ring(pen: Pen, middle: Point, radius: F64, color: Str, width: F64) {
  pen.begin_path()
  pen.arc(middle.x, middle.y, radius, 0, tau)
  stroke(pen, color, width)
}

pub fn write(pen: Pen, text: Str, middle: Point, style: Str, color: Str) {
  set_font(pen, style)
  pen.fill_style = color
  pen.fill_text(text, middle.x, middle.y)
}

// The halo keeps the words clear of whatever is behind them.
pub fn write_with_halo(pen: Pen, text: Str, middle: Point, style: Str, color: Str, halo: Str) {
  set_font(pen, style)
  pen.stroke_style = halo
  pen.line_width = 3
  pen.line_join = :round
  pen.stroke_text(text, middle.x, middle.y)
  write(pen, text, middle, style, color)
}

fn set_font(pen: Pen, style: Str) {
  pen.font = "{style} {serif}"
  pen.text_align = :center
  pen.text_baseline = :middle
}

pub fn text_width(pen: Pen, text: Str, style: Str) -> F64 {
  pen.font = "{style} {serif}"
  pen.measure_text(text).width
}

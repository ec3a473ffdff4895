// Cutting shapes out of paper, and laying them on one another.
import browser
import math { pi, tau }
import ../vector { Vector, at }
import ./colour { Colour }

pub type Pen = CanvasRenderingContext2D

// Draws with the origin moved, turned and scaled, and then puts the pen back as it was.
pub fn placed(pen: Pen, origin: Vector, draw: fn(), turn: F64 = 0.0, size: F64 = 1.0) {
  pen.save()
  pen.translate(origin.x, origin.y)
  pen.rotate(turn)
  pen.scale(size, size)
  draw()
  pen.restore()
}

pub fn faded(pen: Pen, opacity: F64, draw: fn()) {
  if opacity < 0.01 { return }
  before = pen.global_alpha
  pen.global_alpha = before * min(opacity, 1.0)
  draw()
  pen.global_alpha = before
}

// Whatever this draws casts a shadow on the sheet below. It's a hard one, since a blur is slow.
pub fn raised(pen: Pen, draw: fn()) {
  pen.shadow_color = "rgba(12,14,40,0.24)"
  draw()
  pen.shadow_color = "transparent"
}

// Fills an outline that's written as an SVG path.
pub fn cut(pen: Pen, colour: Colour, outline: Str) {
  pen.fill_style = colour.css()
  pen.fill(Path2D(outline))
}

// Lays a strip with round ends along an SVG path.
pub fn strip(pen: Pen, colour: Colour, width: F64, line: Str) {
  pen.stroke_style = colour.css()
  pen.line_width = width
  pen.stroke(Path2D(line))
}

pub fn strip_through(pen: Pen, colour: Colour, width: F64, points: [Vector]) {
  pen.stroke_style = colour.css()
  pen.line_width = width
  join_up(pen, points)
  pen.stroke()
}

pub fn polygon(pen: Pen, colour: Colour, corners: [Vector]) {
  pen.fill_style = colour.css()
  join_up(pen, corners)
  pen.fill()
}

pub fn disc(pen: Pen, colour: Colour, centre: Vector, radius: F64) {
  pen.fill_style = colour.css()
  pen.begin_path()
  pen.arc(centre.x, centre.y, radius, 0, tau)
  pen.fill()
}

// A ring around the origin, which closes clockwise from its top as `progress` goes from 0 to 1.
pub fn closing_ring(pen: Pen, colour: Colour, width: F64, radius: F64, progress: F64) {
  pen.stroke_style = colour.css()
  pen.line_width = width
  pen.begin_path()
  pen.arc(0, 0, radius, -pi / 2.0, progress * tau - pi / 2.0)
  pen.stroke()
}

// The points of an edge that runs from 0 to `width`.
pub fn edge_across(width: F64, height_at: fn(F64) -> F64) -> List<Vector> {
  List.filled_by(101, step => {
    x = F64(step) * width / 100.0
    at(x, height_at(x))
  })
}

fn join_up(pen: Pen, points: [Vector]) {
  pen.begin_path()
  for point in points { pen.line_to(point.x, point.y) }
}

// A number from 0 to 1 that looks random, but is the same in every frame.
pub fn quirk(index: Int, salt: Int) -> F64 {
  ((F64(index) * 12.9898 + F64(salt) * 78.233).sin() * 43758.5453).floor_mod(1.0)
}

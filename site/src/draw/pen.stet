// Small strokes that the other drawings share.
import browser
import math { tau }
import ../rules/shapes { Shape, stencil_size }

pub const ink = "#2b1232"
pub const cream = "#fdf3dc"
pub const scarlet = "#d9482f"
pub const brass = "#f2b63d"

// How many of the scene's units a pixel on the screen covers, to keep fine things legible on a
// phone.
pub fn screen_pixel(pen: CanvasRenderingContext2D) -> F64 {
  F64(pen.canvas.width) / F64(pen.canvas.client_width) / pen.get_transform().a
}

pub fn fill_circle(pen: CanvasRenderingContext2D, x: F64, y: F64, radius: F64) {
  pen.begin_path()
  pen.arc(x, y, radius, 0, tau)
  pen.fill()
}

pub fn trace_points(pen: CanvasRenderingContext2D, points: [(F64, F64)]) {
  pen.begin_path()
  for (x, y) in points { pen.line_to(x, y) }
}

pub fn fill_polygon(pen: CanvasRenderingContext2D, points: [(F64, F64)]) {
  trace_points(pen, points)
  pen.fill()
}

pub fn stroke_line(pen: CanvasRenderingContext2D, width: F64, points: [(F64, F64)]) {
  pen.line_width = width
  trace_points(pen, points)
  pen.stroke()
}

// Fill the path by the even-odd rule, or the stencil's holes may close up.
pub fn trace_shape(pen: CanvasRenderingContext2D, shape: Shape, x: F64, y: F64, size: F64) {
  scale = size / stencil_size
  pen.begin_path()
  for outline in shape.stencil().outlines {
    pen.move_to(x + outline[0].x * scale, y + outline[0].y * scale)
    for point in outline[1..] { pen.line_to(x + point.x * scale, y + point.y * scale) }
    pen.close_path()
  }
}

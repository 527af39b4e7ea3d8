// The marchers with their kites, and the dozer in a deck chair.
import browser
import math { tau }
import ./carnival { street }
import ./pen {
  brass, cream, fill_circle, fill_polygon, ink, scarlet, screen_pixel, stroke_line, trace_shape,
}
import ../rules/parade { Kite, Parade }

pub fn draw_marchers(pen: CanvasRenderingContext2D, parade: Parade, clock: Int) {
  for kite in parade.kites {
    x = parade.x_of(kite, clock)
    pen.stroke_style = "rgb(43 18 50 / 0.35)"
    stroke_line(pen, 1.2, [(x, F64(kite.y)), (x, street - 44.0)])
    draw_marcher(pen, kite, x)
  }
}

// `hand_x` is where the marcher holds the string.
fn draw_marcher(pen: CanvasRenderingContext2D, kite: Kite, hand_x: F64) {
  x = hand_x - (if kite.speed > 0 { 14.0 } else { -14.0 })
  stride = 9.0 * (hand_x / 16.0).sin()
  hip = street - 17.0 + stride.abs() / 4.0
  pen.stroke_style = ink
  stroke_line(pen, 4.0, [(x - stride, street), (x, hip), (x + stride, street)])
  stroke_line(pen, 3.0, [(x, hip - 14.0), (hand_x, street - 44.0)])
  pen.fill_style = ink
  fill_circle(pen, x, hip - 25.0, 6.5)
  pen.fill_style = kite.dye.color.css()
  fill_polygon(pen, [
    (x - 4.0, hip - 18.0),
    (x + 4.0, hip - 18.0),
    (x + 10.0, hip + 4.0),
    (x - 10.0, hip + 4.0),
  ])
  fill_polygon(pen, [(x - 6.0, hip - 29.0), (x, hip - 45.0), (x + 6.0, hip - 29.0)])
}

// Kites are made of tissue paper, so one shows through another.
pub fn draw_kites(pen: CanvasRenderingContext2D, parade: Parade, clock: Int) {
  pen.save()
  pen.global_composite_operation = :multiply
  for kite in parade.kites {
    pen.fill_style = kite.dye.color.css()
    fill_kite(pen, kite, parade.x_of(kite, clock))
  }

  pen.restore()
}

pub fn fill_kite(pen: CanvasRenderingContext2D, kite: Kite, x: F64) {
  trace_shape(pen, kite.shape, x, F64(kite.y), F64(kite.size))
  pen.fill(:evenodd)
}

// A tag under each kite names its color, for anyone who can't tell them apart by eye.
pub fn draw_tags(pen: CanvasRenderingContext2D, parade: Parade, clock: Int) {
  pen.font = "bold {max(16.0, 10.0 * screen_pixel(pen))}px system-ui, sans-serif"
  pen.text_align = :center
  pen.line_width = 6
  pen.stroke_style = cream
  pen.fill_style = ink
  for kite in parade.kites {
    x = parade.x_of(kite, clock)
    y = F64(kite.y) + kite.shape.depth() * F64(kite.size) + 24.0
    pen.stroke_text(kite.dye.name, x, y)
    pen.fill_text(kite.dye.name, x, y)
  }
}

pub fn draw_dozer(pen: CanvasRenderingContext2D, seconds: F64, is_asleep: Bool) {
  pen.save()
  pen.translate(-405, street + 16.0)
  draw_deck_chair(pen)
  draw_body(pen, breath: 1.5 * (seconds * 1.6).sin())
  draw_head(pen, is_asleep)

  // A trail of bubbles leads up to the great eye, to show whose it is.
  pen.fill_style = ink
  for (x, y, radius) in [(-10.0, -152.0, 4.0), (14.0, -180.0, 7.0), (46.0, -212.0, 11.0)] {
    fill_circle(pen, x, y + 2.0 * (seconds * 1.6 + x).sin(), radius)
  }

  pen.restore()
}

fn draw_deck_chair(pen: CanvasRenderingContext2D) {
  pen.stroke_style = "#b9772f"
  stroke_line(pen, 5.0, [(-62.0, -108.0), (40.0, 0.0)])
  stroke_line(pen, 5.0, [(-38.0, -82.0), (-50.0, 0.0), (46.0, -42.0)])
  pen.stroke_style = scarlet
  stroke_line(pen, 9.0, [(-60.0, -106.0), (-34.0, -54.0), (-4.0, -28.0), (44.0, -42.0)])
}

fn draw_body(pen: CanvasRenderingContext2D, breath: F64) {
  pen.stroke_style = "#35507e"
  stroke_line(pen, 17.0, [(2.0, -45.0), (48.0, -56.0), (76.0, -16.0)])
  pen.stroke_style = brass
  stroke_line(pen, 10.0, [(78.0, -6.0), (95.0, -17.0)])
  pen.stroke_style = "#7a3b78"
  stroke_line(pen, 30.0 + breath, [(-24.0, -76.0), (-2.0, -50.0)])
  pen.stroke_style = "#d99a6c"
  stroke_line(pen, 8.0, [(-22.0, -70.0), (-18.0, -44.0), (-20.0, -20.0 - breath)])
}

fn draw_head(pen: CanvasRenderingContext2D, is_asleep: Bool) {
  pen.fill_style = "#d99a6c"
  fill_circle(pen, -35.0, -103.0, 17.0)
  fill_circle(pen, -18.0, -105.0, 4.0)
  pen.stroke_style = ink
  if is_asleep {
    stroke_line(pen, 2.0, [(-33.0, -104.0), (-28.0, -103.0), (-25.0, -107.0)])
  } else {
    pen.fill_style = "white"
    fill_circle(pen, -28.0, -105.0, 5.0)
    pen.fill_style = ink
    fill_circle(pen, -27.0, -106.0, 2.5)
  }

  pen.fill_style = brass
  pen.begin_path()
  pen.arc(-40, -113, 17, tau * 0.43, tau * 0.93)
  pen.fill()
  pen.stroke_style = "#d6952a"
  stroke_line(pen, 5.0, [(-63.0, -102.0), (-16.0, -124.0)])
}

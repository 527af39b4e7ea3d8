// The fairground around the eye. The dozer sees none of it, so it leaves no afterimage.
import browser
import math { tau }
import ./pen { brass, cream, fill_circle, fill_polygon, ink, scarlet, stroke_line }
import ../rules/parade { stage_half_width }

pub const top = -290.0
pub const bottom = 340.0
pub const street = 312.0

const edge = F64(stage_half_width)
const haze = "#ecc9a6"
const rose = "#e9ab94"

pub fn draw_fairground(pen: CanvasRenderingContext2D, seconds: F64) {
  draw_sunburst(pen, seconds)
  draw_ferris_wheel(pen, 520.0, 140.0, seconds)
  for (x, size) in [(-600.0, 105.0), (-250.0, 55.0), (290.0, 66.0), (660.0, 60.0)] {
    draw_tent(pen, x, size)
  }

  draw_bunting(pen, -1.0, seconds)
  draw_bunting(pen, 1.0, seconds)
  pen.fill_style = "#4a2350"
  pen.fill_rect(-edge, street, 2.0 * edge, bottom - street)
}

fn draw_sunburst(pen: CanvasRenderingContext2D, seconds: F64) {
  glow = pen.create_radial_gradient(0, 0, 300, 0, 0, 820)
  glow.add_color_stop(0, "#fffaf0")
  glow.add_color_stop(1, "#fbe6bf")
  pen.fill_style = glow
  pen.fill_rect(-edge, top, 2.0 * edge, bottom - top)

  rays = 20
  pen.fill_style = "rgb(242 182 61 / 0.13)"
  for ray in 0..rays {
    angle = tau * F64(ray) / F64(rays) + seconds * 0.012
    pen.begin_path()
    pen.move_to(0, 0)
    pen.arc(0, 0, 800, angle, angle + tau / F64(2 * rays))
    pen.fill()
  }
}

fn draw_ferris_wheel(pen: CanvasRenderingContext2D, x: F64, y: F64, seconds: F64) {
  cars = 12
  rim = List.filled_by(cars + 1, car => {
    angle = tau * F64(car) / F64(cars) + seconds * 0.12
    (x + 125.0 * angle.cos(), y + 125.0 * angle.sin())
  })

  pen.stroke_style = haze
  stroke_line(pen, 4.0, rim)
  stroke_line(pen, 7.0, [(x - 60.0, street), (x, y), (x + 60.0, street)])
  pen.fill_style = rose
  for (car_x, car_y) in rim[1..] {
    stroke_line(pen, 2.0, [(x, y), (car_x, car_y), (car_x, car_y + 12.0)])
    pen.begin_path()
    pen.arc(car_x, car_y + 10.0, 14, 0, tau / 2.0)
    pen.fill()
  }

  fill_circle(pen, x, y, 11.0)
}

fn draw_tent(pen: CanvasRenderingContext2D, x: F64, size: F64) {
  eaves = street - size * 0.75
  peak = street - size * 1.55
  stripe_width = 2.0 * size / 7.0
  for stripe in 0..7 {
    left = x - size + stripe_width * F64(stripe)
    pen.fill_style = if stripe % 2 == 0 { haze } else { cream }
    pen.fill_rect(left, eaves, stripe_width, street - eaves)
    pen.fill_style = if stripe % 2 == 0 { rose } else { "#f6dcbc" }
    fill_polygon(pen, [(x, peak), (left, eaves), (left + stripe_width, eaves)])
    pen.begin_path()
    pen.arc(left + stripe_width / 2.0, eaves - 0.5, stripe_width / 2.0, 0, tau / 2.0)
    pen.fill()
  }

  fill_polygon(pen, [
    (x - 1.0, peak + 4.0),
    (x - 1.0, peak - 22.0),
    (x + 20.0, peak - 15.0),
    (x + 1.0, peak - 9.0),
  ])
}

// `side` is -1 for the left string of flags, and 1 for the right.
fn draw_bunting(pen: CanvasRenderingContext2D, side: F64, seconds: F64) {
  knots = List.filled_by(17, knot => {
    share = F64(knot) / 16.0
    (side * (130.0 + share * (edge - 130.0)), top - 14.0 + 82.0 * (share * 2.3).sin())
  })

  for flag in 1..knots.size {
    (from, to) = (knots[flag - 1], knots[flag])
    flutter = 3.0 * (seconds * 2.0 + F64(flag)).sin()
    pen.fill_style = [scarlet, brass, "#7a3b78"][flag % 3]
    fill_polygon(pen, [from, to, ((from.0 + to.0) / 2.0 + flutter, (from.1 + to.1) / 2.0 + 30.0)])
  }

  pen.stroke_style = ink
  stroke_line(pen, 1.5, knots)
}

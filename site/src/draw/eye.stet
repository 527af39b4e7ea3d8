// The great eye in the middle of the stage. What's inside it is exactly what the dozer sees.
// Its `openness` goes from 0, with the lid down, to 1, with the lid up.
import browser
import ./pen { brass, cream, ink, scarlet, screen_pixel, stroke_line, trace_points, trace_shape }
import ./people
import ../rules/colors
import ../rules/parade { Parade, Streak }
import ../rules/sight

const corner = F64(sight.half_width)
const edge_steps = 60

// An arc from one corner of the eye to the other. A `bulge` of -1 is its top, and 1 its bottom.
fn edge(bulge: F64) -> List<(F64, F64)> {
  List.filled_by(edge_steps + 1, step => {
    x = corner * (2.0 * F64(step) / F64(edge_steps) - 1.0)
    (x, bulge * sight.reach_at(x))
  })
}

fn lid_bulge(openness: F64) -> F64 { 1.0 - 2.0 * openness }

// Keeps further drawing to the lid, until the pen is restored. A shut lid covers the whole eye.
pub fn clip_to_lid(pen: CanvasRenderingContext2D, openness: F64) {
  trace_points(pen, edge(-1.0) + edge(lid_bulge(openness)).reversed())
  pen.clip()
}

fn flood(pen: CanvasRenderingContext2D) {
  pen.fill_rect(-corner, -sight.half_height, 2.0 * corner, 2 * sight.half_height)
}

pub fn draw_view(pen: CanvasRenderingContext2D, parade: Parade, clock: Int) {
  pen.save()
  clip_to_lid(pen, 0.0)
  pen.fill_style = colors.sky.css()
  flood(pen)
  people.draw_kites(pen, parade, clock)
  pen.restore()
}

pub fn draw_darkness(pen: CanvasRenderingContext2D) {
  dark = pen.create_radial_gradient(0, 0, 120, 0, 0, corner)
  dark.add_color_stop(0, "#10061a")
  dark.add_color_stop(1, "#2c1030")
  pen.fill_style = dark
  flood(pen)
}

// Only a dim gray shape gets through the lid. It moves on with its kite, and leaves nothing.
pub fn draw_shadows(pen: CanvasRenderingContext2D, parade: Parade, clock: Int) {
  pen.fill_style = "rgb(255 255 255 / 0.15)"
  for kite in parade.kites { people.fill_kite(pen, kite, parade.x_of(kite, clock)) }
}

// Dots each kite where its streak begins, in the color that it leaves.
pub fn draw_outlines(pen: CanvasRenderingContext2D, streaks: [Streak]) {
  pen.save()
  pen.global_composite_operation = :lighter
  pen.line_width = max(3.0, 1.6 * screen_pixel(pen))
  pen.set_line_dash([0.1, 7.0])
  for streak in streaks {
    pen.stroke_style = streak.dye.color.opposite().css()
    trace_shape(pen, streak.shape, streak.x, streak.y, streak.size)
    pen.stroke()
  }

  pen.restore()
}

pub fn draw_rim(pen: CanvasRenderingContext2D, openness: F64) {
  pen.stroke_style = ink
  for bulge in [-1.0, 1.0, lid_bulge(openness)] { stroke_line(pen, 9.0, edge(bulge)) }
  draw_lashes(pen, openness)
}

pub fn draw_lashes(pen: CanvasRenderingContext2D, openness: F64) {
  bulge = lid_bulge(openness)
  roots = edge(bulge)
  pen.fill_style = ink
  for step in 5..edge_steps by 5 {
    (x, y) = roots[step]
    flare = x / corner
    length = bulge * (44.0 - 22.0 * flare * flare)
    pen.begin_path()
    pen.move_to(x - 7.0, bulge * sight.reach_at(x - 7.0) - bulge)
    pen.quadratic_curve_to(x - 3.0 + 8.0 * flare, y + 0.7 * length, x + 42.0 * flare, y + length)
    pen.quadratic_curve_to(
      x + 3.0 + 8.0 * flare,
      y + 0.6 * length,
      x + 7.0,
      bulge * sight.reach_at(x + 7.0) - bulge,
    )
    pen.fill()
  }
}

// The lower rim lights up from the middle, and reaches the corners when the stare is full.
pub fn draw_stare_gauge(pen: CanvasRenderingContext2D, percent: Int) {
  middle = edge_steps / 2
  reach = middle * percent / 100
  lit = edge(1.0)[middle - reach..middle + reach + 1]
  pen.stroke_style = ink
  stroke_line(pen, 18.0, lit)
  pen.stroke_style = if percent == 100 { brass } else { "#c9a3d6" }
  stroke_line(pen, 11.0, lit)
}

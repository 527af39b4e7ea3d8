// Develops streaks into an afterimage. These pixels are both what's shown and what's judged.
import ./colors { Color, rgb }
import ./doze { Freshness, full_stare, fully_fresh }
import ./parade { Streak }
import ./shapes { stencil_size }
import ./sight

pub const units_per_pixel = 2
pub const width = 2 * sight.half_width / units_per_pixel
pub const height = 2 * sight.half_height / units_per_pixel
pub const pixel_count = width * height

// The pixels go row by row, from the top left.
pub data Picture { pixels: List<Color> } where pixels.size == pixel_count

pub fn Picture.is_blank(self) -> Bool { @pixels.all(pixel => pixel == colors.black) }

pub fn Picture.light(self) -> Int { @pixels.sum(pixel => Int(pixel.brightness())) }

pub fn develop(streaks: [Streak]) -> Picture {
  claim if streaks.is_empty() { result.is_blank() }

  var pixels = List.filled(pixel_count, colors.black)
  for streak in streaks {
    for row in 0..height {
      expose_row(edit pixels[row * width..(row + 1) * width], row, streak)
    }
  }

  Picture { pixels }
}

fn expose_row(edit pixels: [Color], row: Int, streak: Streak) {
  y = center_of(row, sight.half_height)
  if (y - streak.y).abs() > streak.size / 2.0 { return }
  for column, ticks in ticks_in_view(streak, y) {
    if ticks > 0 and y.abs() < sight.reach_at(center_of(column, sight.half_width)) {
      pixels[column] = mix(pixels[column], afterglow(streak.dye.color, ticks, streak.freshness))
    }
  }
}

// For each pixel of the row at `y`, the number of ticks for which the kite covered it.
fn ticks_in_view(streak: Streak, y: F64) -> List<Int> {
  scale = streak.size / stencil_size

  // Mark only where each span begins and ends at each tick, and let a running total fill them in.
  var counts = List.filled(width + 1, 0)
  for (left, right) in streak.shape.stencil().spans_at((y - streak.y) / scale) {
    for tick in 0..streak.stare {
      x = streak.x + streak.drift * F64(tick)
      counts[first_column_from(x + left * scale)] += 1
      counts[first_column_from(x + right * scale)] -= 1
    }
  }

  for column in 1..width { counts[column] += counts[column - 1] }
  counts.truncate(width)
  counts
}

fn center_of(pixel: Int, half_extent: Int) -> F64 {
  (F64(pixel) + 0.5) * F64(units_per_pixel) - F64(half_extent)
}

// The first column whose center is at `x` or beyond, or `width` if there's none.
fn first_column_from(x: F64) -> Int {
  ((x + F64(sight.half_width)) / F64(units_per_pixel) - 0.5).ceil().to_int_clamped(0, width)
}

// What's left of a color that was seen for this many ticks.
fn afterglow(seen: Color, ticks: Size, freshness: Freshness) -> Color {
  claim if ticks >= full_stare and freshness == fully_fresh { result == seen.opposite() }
  claim if ticks == 0 or freshness == 0 { result == colors.black }

  full = seen.opposite()
  strength = min(ticks, full_stare) * freshness
  rgb(dim(full.red, strength), dim(full.green, strength), dim(full.blue, strength))
}

fn dim(level: u8, strength: Int) -> u8 { u8(Int(level) * strength / (full_stare * fully_fresh)) }

// Afterimages add up as lights do, so red on green makes yellow.
fn mix(a: Color, b: Color) -> Color {
  rgb(a.red.saturating_add(b.red), a.green.saturating_add(b.green), a.blue.saturating_add(b.blue))
}

spec fn is_no_brighter(a: Color, b: Color) -> Bool {
  a.red <= b.red and a.green <= b.green and a.blue <= b.blue
}

pub proof fn longer_is_stronger(seen: Color, short: Size, long: Size, freshness: Freshness) {
  require short <= long
  claim is_no_brighter(afterglow(seen, short, freshness), afterglow(seen, long, freshness))
}

pub proof fn fading_adds_no_light(seen: Color, ticks: Size, faded: Freshness, fresh: Freshness) {
  require faded <= fresh
  claim is_no_brighter(afterglow(seen, ticks, faded), afterglow(seen, ticks, fresh))
}

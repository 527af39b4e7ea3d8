// Develops streaks into an afterimage. These pixels are both what's shown and what's judged.
import ./colors { Color, rgb }
import ./doze { Freshness, Impression, adds_nothing, full_stare, fully_fresh }
import ./parade { Parade, Streak }
import ./shapes { stencil_size }
import ./sight

part proofs/brightness

pub const units_per_pixel = 2
pub const width = 2 * sight.half_width / units_per_pixel
pub const height = 2 * sight.half_height / units_per_pixel
pub const pixel_count = width * height

// The pixels go row by row, from the top left.
pub data Picture { pixels: List<Color> } where pixels.size == pixel_count

pub fn Picture.is_blank(self) -> Bool {
  claim result == every pixel in @pixels { pixel.red + pixel.green + pixel.blue == 0 }

  @pixels.all(pixel => pixel == colors.black)
}

pub fn Picture.light(self) -> Int { @pixels.sum(pixel => Int(pixel.brightness())) }

pub fn develop(streaks: [Streak]) -> Picture {
  claim if streaks.is_empty() { result.is_blank() }
  claim every i in 0..pixel_count { is_mix_of(result.pixels[i], streaks, i / width, i % width) }

  var pixels = List.filled(pixel_count, colors.black)
  for streak in streaks { expose(edit pixels, streak) }

  Picture { pixels }
}

fn expose(edit pixels: [Color], streak: Streak) {
  require pixels.size == pixel_count
  claim every i in 0..pixel_count {
    pixels[i] == mix((old pixels)[i], glow(streak, i / width, i % width))
  }

  for row in 0..height {
    // The rows above have the streak's light, and the rest are as they were.
    invariant every i in 0..row * width {
      pixels[i] == mix((old pixels)[i], glow(streak, i / width, i % width))
    }

    invariant every i in row * width..pixel_count { pixels[i] == (old pixels)[i] }

    expose_row(edit pixels[row * width..(row + 1) * width], row, streak)
  }
}

fn expose_row(edit pixels: [Color], row: Int, streak: Streak) {
  require pixels.size == width and 0 <= row < height
  claim every column in 0..width {
    pixels[column] == mix((old pixels)[column], glow(streak, row, column))
  }

  y = center_of(row, sight.half_height)
  if (y - streak.y).abs() > streak.size / 2.0 { return }
  for column, ticks in ticks_in_view(streak, y) {
    invariant every i in 0..column { pixels[i] == mix((old pixels)[i], glow(streak, row, i)) }
    invariant every i in column..width { pixels[i] == (old pixels)[i] }

    if ticks > 0 and y.abs() < sight.reach_at(center_of(column, sight.half_width)) {
      pixels[column] = mix(pixels[column], afterglow(streak.dye.color, ticks, streak.freshness))
    }
  }
}

// For each pixel of the row at `y`, the number of ticks for which the kite covered it.
fn ticks_in_view(streak: Streak, y: F64) -> List<Int> {
  claim result.size == width
  claim every column in 0..width { result[column] == ticks_over(streak, y, column) }

  scale = streak.size / stencil_size

  // Mark only where each span begins and ends at each tick, and let a running total fill them in.
  var counts = List.filled(width + 1, 0)
  spans = streak.shape.stencil().spans_at((y - streak.y) / scale)
  for done, span in spans {
    invariant every column in 0..width {
      counts[..column + 1].sum()
        == spans[..done].sum(it => ticks_under(it, streak, streak.stare, column))
    }

    mark_ends(edit counts, span, streak)
  }

  spec marks = counts
  for column in 1..width {
    invariant every i in 0..column { counts[i] == marks[..i + 1].sum() }
    invariant every i in column..width { counts[i] == marks[i] }

    counts[column] += counts[column - 1]
  }

  counts.truncate(width)
  counts
}

fn mark_ends(edit marks: [Int], span: (F64, F64), streak: Streak) {
  require marks.size == width + 1
  claim every column in 0..width {
    marks[..column + 1].sum()
      == (old marks)[..column + 1].sum() + ticks_under(span, streak, streak.stare, column)
  }

  scale = streak.size / stencil_size
  (left, right) = (span.0 * scale, span.1 * scale)
  for tick in 0..streak.stare {
    invariant every column in 0..width {
      marks[..column + 1].sum()
        == (old marks)[..column + 1].sum() + ticks_under(span, streak, tick, column)
    }

    x = streak.x + streak.drift * F64(tick)
    from = first_column_from(x + left)
    to = first_column_from(x + right)
    if from < to {
      marks[from] += 1
      marks[to] -= 1
    }
  }
}

fn center_of(pixel: Int, half_extent: Int) -> F64 {
  (F64(pixel) + 0.5) * F64(units_per_pixel) - F64(half_extent)
}

// The first column whose center is at `x` or beyond, or `width` if there's none.
fn first_column_from(x: F64) -> Int {
  ((x + F64(sight.half_width)) / F64(units_per_pixel) - 0.5).ceil().to_int_clamped(0, width)
}

// What's left of a color that was seen for this many ticks.
fn afterglow(seen: Color, ticks: Size, freshness: Freshness) -> Color {
  claim if ticks >= full_stare and freshness == fully_fresh { result == seen.opposite() }
  claim if ticks == 0 or freshness == 0 { result == colors.black }

  // In between, it's the opposite color in proportion to both.
  claim is_share_of(result.red, 255 - seen.red, ticks, freshness)
    and is_share_of(result.green, 255 - seen.green, ticks, freshness)
    and is_share_of(result.blue, 255 - seen.blue, ticks, freshness)

  full = seen.opposite()
  strength = min(ticks, full_stare) * freshness
  rgb(dim(full.red, strength), dim(full.green, strength), dim(full.blue, strength))
}

spec fn is_share_of(level: Int, full: Int, ticks: Int, freshness: Int) -> Bool {
  whole = full_stare * fully_fresh
  level * whole <= full * (min(ticks, full_stare) * freshness) < (level + 1) * whole
}

fn dim(level: u8, strength: Int) -> u8 { u8(Int(level) * strength / (full_stare * fully_fresh)) }

// Afterimages add up as lights do, so red on green makes yellow.
fn mix(a: Color, b: Color) -> Color {
  rgb(a.red.saturating_add(b.red), a.green.saturating_add(b.green), a.blue.saturating_add(b.blue))
}

// A pixel has the light of every streak, and no other, up to the most that it can show.
pub spec fn is_mix_of(pixel: Color, streaks: [Streak], row: Int, column: Int) -> Bool {
  require 0 <= row < height and 0 <= column < width

  pixel.red == min(streaks.sum(streak => Int(glow(streak, row, column).red)), 255)
    and pixel.green == min(streaks.sum(streak => Int(glow(streak, row, column).green)), 255)
    and pixel.blue == min(streaks.sum(streak => Int(glow(streak, row, column).blue)), 255)
}

// A streak lights only the pixels that are inside the eye, and for as long as its kite covered
// them.
spec fn glow(streak: Streak, row: Int, column: Int) -> Color {
  opaque

  require 0 <= row < height and 0 <= column < width

  (x, y) = (center_of(column, sight.half_width), center_of(row, sight.half_height))
  if (y - streak.y).abs() > streak.size / 2.0 or not (y.abs() < sight.reach_at(x)) {
    return colors.black
  }

  afterglow(streak.dye.color, min(ticks_over(streak, y, column), full_stare), streak.freshness)
}

spec fn ticks_over(streak: Streak, y: F64, column: Int) -> Int {
  claim result >= 0

  spans = streak.shape.stencil().spans_at((y - streak.y) / (streak.size / stencil_size))
  spans.sum(it => ticks_under(it, streak, streak.stare, column))
}

// For how many of a stare's first `ticks` a column was under one span of the kite's paper.
spec fn ticks_under(span: (F64, F64), streak: Streak, ticks: Int, column: Int) -> Int {
  require 0 <= ticks <= doze.longest_stare
  claim result >= 0
  decreases ticks

  if ticks == 0 { return 0 }
  last = ticks - 1
  (x, scale) = (streak.x + streak.drift * F64(last), streak.size / stencil_size)
  is_under = first_column_from(x + span.0 * scale) <= column < first_column_from(x + span.1 * scale)
  ticks_under(span, streak, last, column) + (if is_under { 1 } else { 0 })
}

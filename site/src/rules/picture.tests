import random
import ./colors { Dye }
import ./doze { Stare }
import ./shapes { Shape }
import ../testing/pixels { picture_color }
import ../testing/samples { still_sun }

fn color_of(streaks: [Streak]) -> Color { picture_color(develop(streaks), 100, -60) }

test "a teal kite leaves red where it was, and nothing elsewhere" {
  picture = develop([still_sun])
  expect picture_color(picture, 100, -60) == rgb(255, 65, 70)
  expect picture_color(picture, -100, -60) == colors.black
    and picture_color(picture, 100, 60) == colors.black
}

test "a longer stare is stronger, up to a full one, and an older one is weaker" {
  expect color_of([Streak { ..still_sun, stare: 16 }]) == rgb(51, 13, 14)
  expect color_of([Streak { ..still_sun, stare: 400 }]) == rgb(255, 65, 70)
  expect color_of([Streak { ..still_sun, freshness: 400_000 }]) == rgb(102, 26, 28)
}

test "red on green makes yellow" {
  expect color_of([still_sun, Streak { ..still_sun, dye: :magenta }]) == rgb(255, 255, 140)
}

test "a kite beyond the corner of the eye leaves nothing" {
  expect develop([Streak { ..still_sun, x: 330.0, y: -190.0 }]).is_blank()
}

test "a moving kite leaves what looking at each pixel on each tick would" (
  shape: Shape,
  dye: Dye,
  x: i8,
  y: i8,
  speed: i8,
  stare: Stare,
) {
  streak = Streak {
    ..still_sun,
    shape,
    dye,
    stare,
    x: F64(x) * 3.0,
    y: F64(y) / 3.0,
    drift: F64(speed) / 256.0,
  }

  picture = develop([streak])
  spans = shape.stencil().spans_at(1.0 - streak.y)
  for at in -359..360 by 2 {
    var ticks = 0
    for tick in 0..stare {
      kite_x = streak.x + streak.drift * F64(tick)
      if spans.any(((left, right)) => kite_x + left <= F64(at) < kite_x + right) { ticks += 1 }
    }

    expect picture_color(picture, at, 1).green == (255 - Int(dye.color.green)) * min(ticks, 80) / 80
  }
}

// A point is on the paper if a line straight up from it crosses an odd number of edges. The code
// goes by level lines, so the two share nothing but the outlines.
fn is_on_paper(shape: Shape, x: F64, y: F64) -> Bool {
  var is_inside = false
  for outline in shape.stencil().outlines {
    for i, a in outline {
      b = outline[(i + 1) % outline.size]
      if (a.x <= x) != (b.x <= x) and a.y + (b.y - a.y) * (x - a.x) / (b.x - a.x) < y {
        is_inside = not is_inside
      }
    }
  }

  is_inside
}

fn plain_color_at(streaks: [Streak], x: F64, y: F64) -> Color {
  if (x.abs() / 360.0).pow(2.4) + y.abs() / 220.0 >= 1.0 { return rgb(0, 0, 0) }
  var light = [0, 0, 0]
  for streak in streaks {
    var ticks = 0
    for tick in 0..streak.stare {
      across = x - streak.x - streak.drift * F64(tick)
      if is_on_paper(
        streak.shape,
        across * 100.0 / streak.size,
        (y - streak.y) * 100.0 / streak.size,
      ) {
        ticks += 1
      }
    }

    seen = streak.dye.color
    for i, level in [seen.red, seen.green, seen.blue] {
      light[i] += (255 - Int(level)) * min(ticks, 80) * streak.freshness / 80_000_000
    }
  }

  rgb(u8(min(light[0], 255)), u8(min(light[1], 255)), u8(min(light[2], 255)))
}

test "overlapping kites of any size, anywhere in the eye or on its rim, match a plain model" (
  seed: Int,
) {
  set_time_limit(120s)

  var rng = random.new(seed)
  (x, y) = (2 * rng.between(-150, 149) + 1, 2 * rng.between(-80, 79) + 1)
  var streaks = List<Streak>()
  for _ in 0..3 {
    streaks.push(Streak {
      shape: Shape.all[rng.below(Shape.all.size)],
      dye: Dye.all[rng.below(Dye.all.size)],
      size: 40.0 + 400.0 * rng.float(),
      x: F64(x) + 80.0 * (rng.float() - 0.5),
      y: F64(y) + 80.0 * (rng.float() - 0.5),
      drift: rng.float() - 0.5,
      stare: 1 + rng.below(400),
      freshness: rng.below(1_000_001),
    })
  }

  picture = develop(streaks)
  for row in y - 60..=y + 60 by 30 {
    for column in x - 60..=x + 60 by 30 {
      expect picture_color(picture, column, row) == plain_color_at(streaks, F64(column), F64(row))
    }
  }
}

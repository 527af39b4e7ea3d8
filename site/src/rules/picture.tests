import ./colors { Dye }
import ./doze { Stare }
import ./shapes { Shape }

pub fn color_at(picture: Picture, x: Int, y: Int) -> Color {
  picture.pixels[(y + 220) / units_per_pixel * width + (x + 360) / units_per_pixel]
}

// Its disc has a radius of 27.
pub const still_sun = Streak {
  shape: :sun,
  dye: :teal,
  size: 100.0,
  x: 100.0,
  y: -60.0,
  drift: 0.0,
  stare: 80,
  freshness: fully_fresh,
}

fn color_of(streaks: [Streak]) -> Color { color_at(develop(streaks), 100, -60) }

test "a teal kite leaves red where it was, and nothing elsewhere" {
  picture = develop([still_sun])
  expect color_at(picture, 100, -60) == rgb(255, 65, 70)
  expect color_at(picture, -100, -60) == colors.black and color_at(picture, 100, 60) == colors.black
}

test "a longer stare is stronger, up to a full one, and an older one is weaker" {
  expect color_of([Streak { ..still_sun, stare: 16 }]) == rgb(51, 13, 14)
  expect color_of([Streak { ..still_sun, stare: 400 }]) == rgb(255, 65, 70)
  expect color_of([Streak { ..still_sun, freshness: 400_000 }]) == rgb(102, 26, 28)
}

test "red on green makes yellow" {
  expect color_of([still_sun, Streak { ..still_sun, dye: :magenta }]) == rgb(255, 255, 140)
}

test "a kite beyond the corner of the eye leaves nothing" {
  expect develop([Streak { ..still_sun, x: 330.0, y: -190.0 }]).is_blank()
}

test "a moving kite leaves what looking at each pixel on each tick would" (
  shape: Shape,
  dye: Dye,
  x: i8,
  y: i8,
  speed: i8,
  stare: Stare,
) {
  streak = Streak {
    ..still_sun,
    shape,
    dye,
    stare,
    x: F64(x) * 3.0,
    y: F64(y) / 3.0,
    drift: F64(speed) / 256.0,
  }

  picture = develop([streak])
  spans = shape.stencil().spans_at(1.0 - streak.y)
  for at in -359..360 by 2 {
    var ticks = 0
    for tick in 0..stare {
      kite_x = streak.x + streak.drift * F64(tick)
      if spans.any(((left, right)) => kite_x + left <= F64(at) < kite_x + right) { ticks += 1 }
    }

    expect color_at(picture, at, 1).green == (255 - Int(dye.color.green)) * min(ticks, 80) / 80
  }
}

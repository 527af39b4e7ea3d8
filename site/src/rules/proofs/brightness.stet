// Fading never brightens a picture, and a longer stare never dims it: first for one kite at one
// pixel, and then for every pixel of the whole picture.
part of picture

spec fn is_no_brighter(a: Color, b: Color) -> Bool {
  a.red <= b.red and a.green <= b.green and a.blue <= b.blue
}

pub proof fn longer_is_stronger(seen: Color, short: Size, long: Size, freshness: Freshness) {
  require short <= long
  claim is_no_brighter(afterglow(seen, short, freshness), afterglow(seen, long, freshness))
}

pub proof fn fading_adds_no_light(seen: Color, ticks: Size, faded: Freshness, fresh: Freshness) {
  require faded <= fresh
  claim is_no_brighter(afterglow(seen, ticks, faded), afterglow(seen, ticks, fresh))
}

// The same kite on the same path, but no fresher, and seen for no longer.
spec fn is_no_stronger(weak: Streak, strong: Streak) -> Bool {
  identical(weak, Streak { ..strong, stare: weak.stare, freshness: weak.freshness })
    and weak.stare <= strong.stare
    and weak.freshness <= strong.freshness
}

spec fn are_no_stronger(weak: [Streak], strong: [Streak]) -> Bool {
  weak.size == strong.size and every i in 0..weak.size { is_no_stronger(weak[i], strong[i]) }
}

spec fn is_nowhere_brighter(a: Picture, b: Picture) -> Bool {
  every i in 0..pixel_count { is_no_brighter(a.pixels[i], b.pixels[i]) }
}

pub proof fn weaker_streaks_are_nowhere_brighter(weak: [Streak], strong: [Streak]) {
  require are_no_stronger(weak, strong)
  claim if develop(weak) returns dimmer and develop(strong) returns brighter {
    is_nowhere_brighter(dimmer, brighter)
  }

  prove every i in 0..pixel_count { gives_no_more_light(weak, strong, i / width, i % width) } by {
    weaker_streaks_give_less(weak, strong, i / width, i % width)
  }
}

// A Round claims `adds_nothing` of all that happens with the eyes shut. This carries it to the
// pixels.
pub proof fn no_pixel_brightens_in_the_dark(
  parade: Parade,
  earlier: [Impression],
  later: [Impression],
) {
  require adds_nothing(earlier, later)
  claim if picture_of(parade, earlier) returns before and picture_of(parade, later) returns after {
    is_nowhere_brighter(after, before)
  }

  weak = later.flat_map(it => parade.trails(it))
  strong = earlier.flat_map(it => parade.trails(it))
  faded_impressions_leave_weaker_streaks(parade, earlier, later)
  prove every i in 0..pixel_count { gives_no_more_light(weak, strong, i / width, i % width) } by {
    weaker_streaks_give_less(weak, strong, i / width, i % width)
  }
}

fn picture_of(parade: Parade, impressions: [Impression]) -> Picture {
  develop(parade.streaks(impressions))
}

proof fn faded_impressions_leave_weaker_streaks(
  parade: Parade,
  earlier: [Impression],
  later: [Impression],
) {
  require adds_nothing(earlier, later)
  claim are_no_stronger(
    later.flat_map(it => parade.trails(it)),
    earlier.flat_map(it => parade.trails(it)),
  )

  last = later.size - 1
  if last >= 0 {
    faded_impressions_leave_weaker_streaks(parade, earlier[..last], later[..last])
  }
}

spec fn gives_no_more_light(a: [Streak], b: [Streak], row: Int, column: Int) -> Bool {
  require 0 <= row < height and 0 <= column < width

  a.sum(it => Int(glow(it, row, column).red)) <= b.sum(it => Int(glow(it, row, column).red))
    and a.sum(it => Int(glow(it, row, column).green))
      <= b.sum(it => Int(glow(it, row, column).green))
    and a.sum(it => Int(glow(it, row, column).blue)) <= b.sum(it => Int(glow(it, row, column).blue))
}

proof fn weaker_streaks_give_less(weak: [Streak], strong: [Streak], row: Int, column: Int) {
  require are_no_stronger(weak, strong) and 0 <= row < height and 0 <= column < width
  claim gives_no_more_light(weak, strong, row, column)

  if weak.size > 0 {
    weaker_streak_glows_less(weak[0], strong[0], row, column)
    weaker_streaks_give_less(weak[1..], strong[1..], row, column)
  }
}

proof fn weaker_streak_glows_less(weak: Streak, strong: Streak, row: Int, column: Int) {
  require is_no_stronger(weak, strong) and 0 <= row < height and 0 <= column < width
  claim is_no_brighter(glow(weak, row, column), glow(strong, row, column))

  y = center_of(row, sight.half_height)
  prove every span: (F64, F64) {
    ticks_under(span, weak, weak.stare, column) <= ticks_under(span, strong, strong.stare, column)
  } by {
    fewer_ticks_cover_less(span, weak, strong, weak.stare, strong.stare, column)
  }

  prove ticks_over(weak, y, column) <= ticks_over(strong, y, column)
  (short, long) =
    (min(ticks_over(weak, y, column), full_stare), min(ticks_over(strong, y, column), full_stare))
  longer_is_stronger(weak.dye.color, short, long, weak.freshness)
  fading_adds_no_light(weak.dye.color, long, weak.freshness, strong.freshness)
}

proof fn fewer_ticks_cover_less(
  span: (F64, F64),
  weak: Streak,
  strong: Streak,
  few: Int,
  many: Int,
  column: Int,
) {
  require is_no_stronger(weak, strong) and 0 <= few <= many <= doze.longest_stare
  claim ticks_under(span, weak, few, column) <= ticks_under(span, strong, many, column)

  if many > 0 {
    fewer_ticks_cover_less(span, weak, strong, min(few, many - 1), many - 1, column)
  }
}

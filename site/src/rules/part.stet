// A part is what one of a target's glimpses catches. A small or faded one has so little light that
// the pixels hardly notice its loss, so a picture is also searched for each part's kites.
import ./doze { full_stare, fully_fresh }
import ./parade { Streak, has_no_nan }
import ./sight

// A kite is nowhere near its place if it stays more than an eighth of the eye's width away.
const farthest = F64(2 * sight.half_width / 8)

// A kite can't be made out if it has less than this much of its strength in the target.
const faintest_percent = 20

// A clear kite has a sixteenth of the eye's width to spare on each side of its middle.
const clear_margin = F64(2 * sight.half_width / 16)

// It also has this much of the strength of a fresh, full stare.
const clear_percent = 10

pub data Part { streaks: List<Streak> }

// A sender's glimpses also catch strays at the eye's edge, and their first ones may have faded.
pub fn clear_parts(whole_parts: [Part]) -> List<Part> {
  claim identical(
    result.flat_map(part => part.streaks),
    whole_parts.flat_map(whole => whole.streaks).filter(is_clear_by_the_rule),
  )
  claim result.size == whole_parts.count(whole => whole.streaks.any(is_clear_by_the_rule))
  claim every part in result {
    part.streaks.size > 0 and any whole in whole_parts {
      identical(part.streaks, whole.streaks.filter(is_clear_by_the_rule))
    }
  }

  var parts = List<Part>()
  for whole in whole_parts {
    streaks = whole.streaks.filter(is_clear)
    if not streaks.is_empty() { parts.push(Part { streaks }) }
  }

  parts
}

fn is_clear(kite: Streak) -> Bool {
  claim result == is_clear_by_the_rule(kite)

  places = [kite.x - clear_margin, kite.x, kite.x + clear_margin]
  is_inside = places.all(x => kite.y.abs() < sight.reach_at(x))
  is_inside and 100 * strength(kite) >= clear_percent * full_stare * fully_fresh
}

// README.md's rule, with its own numbers.
pub spec fn is_clear_by_the_rule(kite: Streak) -> Bool {
  kite.y.abs() < sight.reach_at(kite.x)
    and kite.y.abs() < sight.reach_at(kite.x - 45.0)
    and kite.y.abs() < sight.reach_at(kite.x + 45.0)
    and 10 * exposure(kite) >= 80 * 1_000_000
}

pub fn Part.is_in(self, picture: [Streak]) -> Bool {
  claim if every wanted in @streaks { has_copy_of(wanted, picture) } { result }
  claim result == every wanted in @streaks { can_be_made_out(wanted, picture) }
  claim if result {
    every wanted in @streaks { shows_if_wanted(wanted, picture) }
  }

  @streaks.all(wanted => is_caught(wanted, picture))
}

pub fn is_caught(wanted: Streak, picture: [Streak]) -> Bool {
  claim result == can_be_made_out(wanted, picture)

  catches = catches_of(wanted, picture)
  not catches.is_empty() and 100 * catches.sum(strength) >= faintest_percent * strength(wanted)
}

// README.md's rule, with its own numbers: the catches near a kite's place add up to a fifth of it.
pub spec fn can_be_made_out(wanted: Streak, picture: [Streak]) -> Bool {
  catches = picture.filter(caught => is_catch_of(wanted, caught))
  catches.size > 0 and 5 * catches.sum(exposure) >= exposure(wanted)
}

// It's the same kite, and it didn't stay more than 90 units to one side of its place.
spec fn is_catch_of(wanted: Streak, caught: Streak) -> Bool {
  caught.shape == wanted.shape
    and caught.dye == wanted.dye
    and caught.size == wanted.size
    and caught.y == wanted.y
    and not is_far_right_of(caught, wanted)
    and not is_far_right_of(wanted, caught)
}

spec fn is_far_right_of(a: Streak, b: Streak) -> Bool {
  leftmost = min(a.x, a.x + a.drift * F64(a.stare - 1))
  rightmost = max(b.x, b.x + b.drift * F64(b.stare - 1))
  leftmost - rightmost > 90.0
}

spec fn exposure(streak: Streak) -> Int {
  claim result >= 0 and (result > 0) == shows(streak)

  ticks = range_list(0, streak.stare).count(tick => is_inside_the_eye(streak, tick))
  streak.freshness * (if ticks < 80 { ticks } else { 80 })
}

// A kite that shows in the target shows in the picture too.
pub spec fn shows_if_wanted(wanted: Streak, picture: [Streak]) -> Bool {
  not shows(wanted) or any caught in picture {
    caught.shape == wanted.shape and caught.dye == wanted.dye and shows(caught)
  }
}

spec fn shows(streak: Streak) -> Bool {
  streak.freshness > 0 and any tick in 0..streak.stare { is_inside_the_eye(streak, tick) }
}

spec fn is_inside_the_eye(streak: Streak, tick: Int) -> Bool {
  streak.y.abs() < sight.reach_at(streak.x + streak.drift * F64(tick))
}

spec fn has_copy_of(wanted: Streak, picture: [Streak]) -> Bool {
  any caught in picture { identical(caught, wanted) and has_no_nan(wanted) }
}

// The picture's streaks of this very kite that came near its place.
pub fn catches_of(wanted: Streak, picture: [Streak]) -> List<Streak> {
  claim identical(result, picture.filter(caught => is_catch_of(wanted, caught)))
  claim if has_copy_of(wanted, picture) { has_copy_of(wanted, result) }
  claim if has_copy_of(wanted, picture) { result.sum(strength) >= strength(wanted) }

  picture.filter(caught => {
    (caught.shape, caught.dye, caught.size) == (wanted.shape, wanted.dye, wanted.size)
      and caught.y == wanted.y
      and gap(caught, wanted) <= farthest
  })
}

// A kite moves sideways during a stare, so this is the gap between the nearest points of two paths.
fn gap(a: Streak, b: Streak) -> F64 {
  claim (result <= farthest) == not (is_far_right_of(a, b) or is_far_right_of(b, a))

  first_end = min(max(a.x, last_x(a)), max(b.x, last_x(b)))
  last_start = max(min(a.x, last_x(a)), min(b.x, last_x(b)))
  if first_end < last_start { last_start - first_end } else { 0.0 }
}

fn last_x(streak: Streak) -> F64 { streak.x + streak.drift * F64(streak.stare - 1) }

pub fn strength(streak: Streak) -> Int {
  claim result == exposure(streak)

  min(ticks_in_sight(streak), full_stare) * streak.freshness
}

// A kite that's near its place can still be outside the eye, where it leaves no light. So a stare
// counts only while the kite's middle is inside.
pub fn ticks_in_sight(streak: Streak) -> Int {
  path = List.filled_by(streak.stare, tick => streak.x + streak.drift * F64(tick))
  path.count(x => streak.y.abs() < sight.reach_at(x))
}

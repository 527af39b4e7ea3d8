// A part is what one of a target's glimpses catches. A small or faded one has so little light that
// the pixels hardly notice its loss, so a picture is also searched for each part's kites.
import ./doze { full_stare }
import ./parade { Streak }
import ./sight

// A kite is nowhere near its place if it stays more than an eighth of the eye's width away.
const farthest = F64(2 * sight.half_width / 8)

// A kite can't be made out if it has less than this much of its strength in the target.
const faintest_percent = 20

pub data Part { streaks: List<Streak> }

pub fn Part.is_in(self, picture: [Streak]) -> Bool {
  claim if result {
    every wanted in @streaks {
      any caught in picture { caught.shape == wanted.shape and caught.dye == wanted.dye }
    }
  }

  claim if every wanted in @streaks { has_copy_of(wanted, picture) } { result }

  @is_placed_in(picture) and @streaks.all(wanted => {
    100 * catches_of(wanted, picture).sum(strength) >= faintest_percent * strength(wanted)
  })
}

// The `==` rules out a NaN, which is identical to itself but matches nothing.
spec fn has_copy_of(wanted: Streak, picture: [Streak]) -> Bool {
  any caught in picture { identical(caught, wanted) and caught == wanted }
}

// Whether each of its kites was caught near its place, however faintly.
pub fn Part.is_placed_in(self, picture: [Streak]) -> Bool {
  @streaks.all(wanted => not catches_of(wanted, picture).is_empty())
}

// Whether each of its kites is within a tenth of its strength in the target.
pub fn Part.is_as_strong_in(self, picture: [Streak]) -> Bool {
  @streaks.all(wanted => {
    10 * (catches_of(wanted, picture).sum(strength) - strength(wanted)).abs() <= strength(wanted)
  })
}

fn catches_of(wanted: Streak, picture: [Streak]) -> List<Streak> {
  claim if has_copy_of(wanted, picture) { has_copy_of(wanted, result) }
  claim if has_copy_of(wanted, picture) { result.sum(strength) >= strength(wanted) }

  prove gap(wanted, wanted) <= farthest
  picture.filter(caught => {
    (caught.shape, caught.dye, caught.size) == (wanted.shape, wanted.dye, wanted.size)
      and gap(caught, wanted) <= farthest
  })
}

// A kite moves during a stare, so this is the distance between the nearest points of two paths.
fn gap(a: Streak, b: Streak) -> F64 {
  first_end = min(max(a.x, last_x(a)), max(b.x, last_x(b)))
  last_start = max(min(a.x, last_x(a)), min(b.x, last_x(b)))
  if first_end < last_start { last_start - first_end } else { 0.0 }
}

fn last_x(streak: Streak) -> F64 { streak.x + streak.drift * F64(streak.stare - 1) }

fn strength(streak: Streak) -> Int { min(streak.stare, full_stare) * streak.freshness }

// A parade of kites that goes round and round, and the streaks that they leave in an open eye.
import json { Json }
import ./colors { Dye }
import ./doze { Freshness, Impression, Stare, staring_tick_ms }
import ./shapes { Shape }
import ./sight

// The player can see this far to each side, which is further than the dozer can.
pub const stage_half_width = 680

// A kite is at `x` when the parade's clock reads `due`, and again on each later lap. Its speed is
// in units a second, and is negative if it goes to the left.
pub data Kite { shape: Shape, dye: Dye, size: Int, x: Int, y: Int, speed: Int, due: Int = 0 }

pub data Parade { lap_ms: Int, kites: List<Kite> } where lap_ms > 0

// What one kite leaves in one glimpse. It starts at `x`, and moves by `drift` at each tick.
pub data Streak {
  shape: Shape,
  dye: Dye,
  size: F64,
  x: F64,
  y: F64,
  drift: F64,
  stare: Stare,
  freshness: Freshness,
}

pub Streak is Json

// A NaN is the one number that doesn't equal itself, so a streak that had one could never be
// matched.
pub spec fn has_no_nan(streak: Streak) -> Bool { streak == streak }

pub fn Parade.x_of(self, kite: Kite, clock: Int) -> F64 {
  claim identical(result, @place_of(kite, clock))
  claim not result.is_nan()

  // A kite goes back to the start half a lap after it's due, when it's far off the stage.
  half_lap = @lap_ms / 2
  overdue_ms = (clock - kite.due + half_lap).floor_mod(@lap_ms) - half_lap
  plus_thousandths(kite.x, kite.speed * overdue_ms)
}

fn plus_thousandths(units: Int, thousandths: Int) -> F64 {
  claim not result.is_nan()

  F64(units) + F64(thousandths) / 1000.0
}

// The same with no overflow, so that a proof can compare any two times.
pub spec fn Parade.place_of(self, kite: Kite, clock: Int) -> F64 {
  overdue_ms = (clock - kite.due + @lap_ms / 2).floor_mod(@lap_ms) - @lap_ms / 2
  F64(kite.x) + F64(kite.speed * overdue_ms) / 1000.0
}

pub proof fn kites_keep_their_times(parade: Parade, kite: Kite, clock: Int, lap_later: Int) {
  require lap_later == clock + parade.lap_ms

  claim parade.x_of(kite, kite.due) == F64(kite.x)
  claim identical(parade.x_of(kite, lap_later), parade.x_of(kite, clock))
}

// That very kite, where it really was as the eyes opened, and going at its own speed.
pub spec fn Parade.trail(self, kite: Kite, impression: Impression) -> Streak {
  Streak {
    shape: kite.shape,
    dye: kite.dye,
    size: F64(kite.size),
    x: @place_of(kite, impression.from),
    y: F64(kite.y),
    drift: F64(kite.speed * staring_tick_ms) / 1000.0,
    stare: impression.stare,
    freshness: impression.freshness,
  }
}

// A kite goes unseen only if it's wholly beyond one corner of the eye, as it opens and as it shuts.
pub spec fn Parade.is_seen(self, kite: Kite, impression: Impression) -> Bool {
  first = @place_of(kite, impression.from)
  last = first + F64(kite.speed * staring_tick_ms) / 1000.0 * F64(impression.stare - 1)
  corner = F64(sight.half_width) + F64(kite.size) / 2.0
  not (first >= corner and last >= corner) and not (first <= -corner and last <= -corner)
}

pub spec fn Parade.trails(self, impression: Impression) -> [Streak] {
  @kites.filter(kite => @is_seen(kite, impression)).map(kite => @trail(kite, impression))
}

// Gives none if the kite was out of view for the whole glimpse.
pub fn Parade.streak_of(self, kite: Kite, impression: Impression) -> Streak? {
  claim (result is not none) == @is_seen(kite, impression)
  claim if result is some(streak) { identical(streak, @trail(kite, impression)) }
  claim if result is some(streak) { has_no_nan(streak) }

  x = @x_of(kite, impression.from)
  drift = F64(kite.speed * staring_tick_ms) / 1000.0
  prove not drift.is_nan()
  prove not F64(kite.size).is_nan() and not F64(kite.y).is_nan()
  last_x = x + drift * F64(impression.stare - 1)
  edge = F64(sight.half_width) + F64(kite.size) / 2.0
  if min(x, last_x) >= edge or max(x, last_x) <= -edge { return none }

  Streak {
    shape: kite.shape,
    dye: kite.dye,
    size: F64(kite.size),
    x,
    y: F64(kite.y),
    drift,
    stare: impression.stare,
    freshness: impression.freshness,
  }
}

pub fn Parade.streaks(self, impressions: [Impression]) -> List<Streak> {
  claim identical(result, impressions.flat_map(impression => @trails(impression)))
  claim result.all(has_no_nan)

  // Nothing is made up, nothing that was seen is left out, and nothing counts twice.
  claim every streak in result {
    any impression in impressions {
      any kite in @kites { identical(streak, @trail(kite, impression)) }
    }
  }

  claim every impression in impressions {
    every kite in @kites {
      if @is_seen(kite, impression) {
        any streak in result { identical(streak, @trail(kite, impression)) }
      }
    }
  }

  claim result.size
    == impressions.sum(impression => @kites.count(kite => @is_seen(kite, impression)))

  // Both of these are only here to make the proof quicker.
  prove every impression in impressions {
    @trails(impression).size == @kites.count(kite => @is_seen(kite, impression))
  }

  prove every impression in impressions {
    every kite in @kites {
      if @is_seen(kite, impression) {
        any streak in @trails(impression) { identical(streak, @trail(kite, impression)) }
      }
    }
  }

  impressions.flat_map(impression => @glimpse(impression))
}

pub fn Parade.glimpse(self, impression: Impression) -> List<Streak> {
  claim identical(result, @trails(impression))
  claim result.all(has_no_nan)

  var streaks = List<Streak>()
  for i, kite in @kites {
    invariant identical(
      streaks,
      @kites[..i].filter(it => @is_seen(it, impression)).map(it => @trail(it, impression)),
    )
    invariant streaks.all(has_no_nan)

    if @streak_of(kite, impression) is some(streak) { streaks.push(streak) }
  }

  streaks
}

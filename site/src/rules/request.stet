// A request for a picture. It holds no picture of its own: its target is whatever a dozer gets by
// opening their eyes on cue, in the same parade and by the same rules as the player.
import json { Json }
import ./doze { Doze, Impression, Stare, are_as_left, end_of, longest_wind, tick_ms, ticks_since }
import ./parade { Parade, Streak, has_no_nan }
import ./part { Part, clear_parts, is_clear_by_the_rule }

pub type Winding = Int where it > 0

// A time on the parade's clock to open the eyes, and how long to keep them open.
pub data Cue {
  at: Int,
  stare: Stare,
  // How far to wind back in the wait before it. A none isn't written, so a link with no winding
  // has the code that it always had, and friends' pictures were saved under that.
  wound_ticks: Winding? = none,
}

pub Cue is Json

// The cue that gives this impression again.
pub fn Cue.from_impression(seen: Impression) -> Cue {
  claim result.at == seen.from and result.stare == seen.stare
  claim result.winding() == seen.wound_ticks

  Cue { at: seen.from, stare: seen.stare, wound_ticks: Winding.of(seen.wound_ticks) }
}

pub fn Cue.winding(self) -> Int { @wound_ticks else 0 }

pub data Request {
  name: Text,
  wish: Text,
  hint: Text,
  parade: Parade,
  cues: List<Cue>,
  // A request that a friend sent borrows the parade of the one with this name.
  borrows_from: Text? = none,
} where cues.size > 0

pub fn Request.is_sent(self) -> Bool { @borrows_from is not none }

pub fn Request.parade_name(self) -> Text { @borrows_from else @name }

// The player gets as many glimpses as the target took.
pub fn Request.new_doze(self) -> Doze { Doze(@cues.size) }

// Opens or shuts the eyes or winds back, and returns true, if the cues say that it's time to. A
// player can tap, or let go and press again, between two ticks. So ask until it returns false.
pub fn Request.prompt(self, edit doze: Doze) -> Bool {
  if @is_time_to_open(doze) {
    doze.open_eyes()
  } else if @is_time_to_shut(doze) {
    doze.shut_eyes()
  } else if @is_time_to_wind(doze) {
    doze.wind_back()
  } else {
    return false
  }

  true
}

pub fn Request.is_time_to_open(self, doze: Doze) -> Bool {
  doze.phase == :shut and doze.clock >= @cues[doze.impressions.size].at and @left_to_wind(doze) <= 0
}

// Winding back stops where the wait began, so from near there it can go by any number of ticks.
pub fn Request.is_time_to_wind(self, doze: Doze) -> Bool {
  if doze.phase != :shut { return false }
  left = @left_to_wind(doze)
  left > 0 and doze.ticks_to_wind() >= min(left, longest_wind)
}

fn Request.left_to_wind(self, doze: Doze) -> Int {
  @cues[doze.impressions.size].winding() - doze.wound_ticks
}

pub fn Request.is_time_to_shut(self, doze: Doze) -> Bool {
  newest = doze.impressions.size - 1
  doze.phase == :open and doze.impressions[newest].stare >= @cues[newest].stare
}

pub fn Request.target(self) -> List<Streak> {
  claim identical(result, @parade.streaks(@rehearsal()))
  claim identical(result, @rehearsal().flat_map(impression => @parade.trails(impression)))
  claim result.all(has_no_nan)

  // Nobody is asked for a kite that isn't in the parade, or for one in a place where it never was.
  claim every streak in result {
    any impression in @rehearsal() {
      any kite in @parade.kites { identical(streak, @parade.trail(kite, impression)) }
    }
  }

  @parade.streaks(@rehearsal())
}

// Each glimpse is a part. But a sent request's parts have only its clear kites, and a glimpse that
// caught none isn't a part.
pub fn Request.parts(self) -> List<Part> {
  claim identical(result, if @is_sent() { clear_parts(@whole_parts()) } else { @whole_parts() })
  claim identical(result.flat_map(part => part.streaks), @wanted_from(@target()))

  if @is_sent() { clear_parts(@whole_parts()) } else { @whole_parts() }
}

// A part for each glimpse, with every kite that it caught.
fn Request.whole_parts(self) -> List<Part> {
  claim result.size == @cues.size
  claim every i, impression in @rehearsal() {
    identical(result[i].streaks, @parade.glimpse(impression))
  }

  claim identical(
    result.flat_map(part => part.streaks),
    @rehearsal().flat_map(impression => @parade.trails(impression)),
  )

  @rehearsal().map(impression => Part { streaks: @parade.glimpse(impression) })
}

pub spec fn Request.wanted_from(self, target: [Streak]) -> [Streak] {
  if @borrows_from is none { target } else { target.filter(is_clear_by_the_rule) }
}

// The impressions that a dozer wakes with, after following every cue.
pub fn Request.rehearsal(self) -> List<Impression> {
  claim terminates
  claim result.size == @cues.size and are_as_left(result)
  claim every i in 0..result.size {
    opens_on_cue(result, @cues, i) and result[i].stare == @cues[i].stare
  }

  var doze = @new_doze()
  while doze.phase != :awake {
    invariant doze.allowance == @cues.size and @is_followed_by(doze)
    decreases (
      doze.glimpses_left,
      if doze.phase == :open { 1 } else { 0 },
      if doze.phase == :shut { @left_to_wind(doze) } else { 0 },
      @time_to_next_cue(doze),
    )

    if not @prompt(edit doze) { doze.tick() }
  }

  doze.impressions
}

// A glimpse begins within a tick of when it's due, after just the winding that its cue asks for.
pub spec fn opens_on_cue(impressions: [Impression], cues: [Cue], i: Int) -> Bool {
  require 0 <= i < impressions.size <= cues.size

  0 <= impressions[i].from - due(impressions, cues, i) < tick_ms
    and impressions[i].wound_ticks == cues[i].winding()
}

// It's due on its cue, unless the glimpse before it hasn't ended by then.
spec fn due(impressions: [Impression], cues: [Cue], i: Int) -> Int {
  require 0 <= i <= impressions.size and i < cues.size

  max(cues[i].at, if i == 0 { 0 } else { end_of(impressions[i - 1]) })
}

// So far, the dozer has missed no cue.
spec fn Request.is_followed_by(self, doze: Doze) -> Bool {
  require doze.allowance == @cues.size

  seen = doze.impressions
  finished = if doze.phase == :open { seen.size - 1 } else { seen.size }
  (every i in 0..seen.size { opens_on_cue(seen, @cues, i) })
    and (every i in 0..finished { seen[i].stare == @cues[i].stare })
    and match doze.phase {
      :shut => if @left_to_wind(doze) == 0 {
        doze.clock < due(seen, @cues, finished) + tick_ms
      } else {
        ticks_since(seen, doze.clock) <= min(@left_to_wind(doze), longest_wind)
      }
      :open => seen[finished].stare <= @cues[finished].stare
      :awake => finished == @cues.size and are_as_left(seen)
    }
}

spec fn Request.time_to_next_cue(self, doze: Doze) -> Int {
  require doze.allowance == @cues.size

  spent = doze.impressions.size
  match doze.phase {
    :shut if @left_to_wind(doze) > 0 => longest_wind - doze.ticks_to_wind()
    :shut => max(@cues[spent].at - doze.clock, 0)
    :open => max(@cues[spent - 1].stare - doze.impressions[spent - 1].stare, 0)
    :awake => 0
  }
}

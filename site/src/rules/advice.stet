// The one piece of advice that a verdict gives. `advise` chooses it, and the rest of this file
// looks for each fault in turn: the choice of colors, the timing and the stares.
import ./doze { Impression, Stare, full_stare, staring_tick_ms, tick_ms }
import ./likeness { Likeness, stars }
import ./parade { Streak }
import ./part { Part, catches_of, strength, ticks_in_sight }
import ./picture { Picture, develop }
import ./request { Cue, Request }

// Color is a fault if its figure is under Position's and under this, since that alone would cost
// the third star.
const good_color_percent = 80

// A Position under this leaves almost no room for a third star, so any press that was off time is
// then blamed, even if the stares were wrong too.
const good_position_percent = 85

// A picture has about the right light if it's this near the target's, and a kite has about the
// right strength if it's this near its own.
const light_leeway_percent = 5
const strength_leeway_percent = 10

// Presses that are this near their moments earn three stars, if their stares are right.
const on_time_ms = 40

// A press is meant for a moment if it's within this many ticks of it.
const near_ticks = 20

pub table Tip       | words: Str {
  just_right        | "That's just what was asked for."
  check_the_key     | "Each kite leaves its opposite color, so check the key before you look."
  mind_the_outlines | "Open your eyes just as the shadows fill their outlines."
  faint_glimpse     | "A glimpse was too faint to make out. Try a longer stare, and remember that what you see first fades most."
  stare_equally     | "The kites are right, but they mix unevenly. Stare equally at each, and remember that what you see first fades most."
  watch_show_me     | "The kites are right, but they mix unevenly. Watch Show me for how long to stare and wait, and remember that what you see first fades most."
  too_faint         | "On the whole it's too faint. Try a longer stare, and remember that what you see first fades most."
  too_strong        | "On the whole it's too strong. Try a shorter stare, and remember that what you see first fades most."
}

// What was asked for and what the player did, as they were worked out for the score.
pub data Evidence {
  request: read Request,
  parts: [Part],
  target: [Streak],
  target_pixels: read Picture,
  seen: [Impression],
  picture: [Streak],
  pixels: read Picture,
  judged: Likeness,
}

pub fn advise(evidence: Evidence) -> Tip {
  // Nobody is told to stare equally who did, or whose target took unequal stares.
  claim if result == :stare_equally {
    are_equal_by_the_rule(evidence.request.cues.map(cue => cue.stare))
      and not are_equal_by_the_rule(evidence.seen.map(it => it.stare))
  }

  if stars(evidence.judged.overall) == 3 { return :just_right }
  if evidence.has_twin() { return :check_the_key }

  light_percent = evidence.pixels.light() * 100 / evidence.target_pixels.light()
  missing = evidence.parts.filter(part => not part.is_in(evidence.picture))
  is_a_part_faint = missing.any(part => is_placed_in(part, evidence.picture))
  if not is_a_part_faint {
    if evidence.is_off_color() and evidence.has_stray() { return :check_the_key }
    if not missing.is_empty() or evidence.looks_off_time(light_percent) {
      return :mind_the_outlines
    }
  }

  // All the advice that's left is about stares, and would mislead if they were good enough.
  if evidence.earns_three_stars_on_time() { return :mind_the_outlines }

  if is_a_part_faint {
    :faint_glimpse
  } else if evidence.is_off_color() and not evidence.is_each_kite_as_strong() {
    if evidence.needs_equal_stares() { :stare_equally } else { :watch_show_me }
  } else if light_percent < 100 {
    :too_faint
  } else {
    :too_strong
  }
}

// The choice of colors.

// Even the right kites can mix to the wrong color.
fn Evidence.is_off_color(self) -> Bool { @judged.color < min(@judged.position, good_color_percent) }

// A twin is a stray with the shape of a kite that's wanted.
fn Evidence.has_twin(self) -> Bool {
  @picture.any(streak => {
    @parts.any(part => part.streaks.any(wanted => wanted.shape == streak.shape))
      and is_stray(streak, @target)
  })
}

fn Evidence.has_stray(self) -> Bool { @picture.any(streak => is_stray(streak, @target)) }

// A kite that shows in the picture, and that the target doesn't have.
fn is_stray(streak: Streak, target: [Streak]) -> Bool {
  not target.any(it => it.shape == streak.shape and it.dye == streak.dye) and is_noticeable(streak)
}

// More than a fifth of the kite got into the picture, and not just a tip at the edge of the eye.
fn is_noticeable(streak: Streak) -> Bool {
  whole = Streak { ..streak, x: 0.0, y: 0.0, stare: min(streak.stare, full_stare) }
  5 * develop([streak]).light() > develop([whole]).light()
}

// The timing.

// A kite that's out of place also spoils the color and the strength along its edges, so timing is
// blamed first. But a long stare's smear is out of place too, however well it was timed.
fn Evidence.looks_off_time(self, light_percent: Int) -> Bool {
  if @parts.all(part => is_on_time_in(part, @picture)) { return false }
  if @judged.position < good_position_percent { return true }
  @is_each_kite_as_strong()
    and (@is_off_color() or (light_percent - 100).abs() <= light_leeway_percent)
}

// Whether each of the part's kites was at its place as the eyes opened.
fn is_on_time_in(part: Part, picture: [Streak]) -> Bool {
  part.streaks.all(wanted => {
    leeway = wanted.drift.abs() * F64(on_time_ms / staring_tick_ms)
    catches_of(wanted, picture).any(caught => (caught.x - wanted.x).abs() <= leeway)
  })
}

// A picture doesn't show whether timing was its only fault, since kites that overlap a little off
// their places look much like a wrong stare. So the play is acted out again, on time.
fn Evidence.earns_three_stars_on_time(self) -> Bool {
  cues = put_on_time(@seen, @request) else return false
  replayed = Request { ..@request, cues }.target()
  @parts.all(part => part.is_in(replayed))
    and stars(likeness.judge(develop(replayed), @target_pixels).overall) == 3
}

// The same stares, laps and winding back, with each press moved to its moment. Gives none unless
// each of the request's moments has a press of its own.
fn put_on_time(seen: [Impression], request: Request) -> List<Cue>? {
  lap_ms = request.parade.lap_ms
  var moments = request.cues.map(cue => cue.at), cues = List<Cue>()
  for it in seen {
    meant = try moments.find_where(moment => is_near(slip_ms(it.from, moment, lap_ms)))
    at = it.from - slip_ms(it.from, moments.remove(meant), lap_ms)
    cues.push(Cue { ..Cue.from_impression(it), at })
  }

  if not moments.is_empty() { return none }

  // The replay begins in the first lap, even if its first moment came just before the start.
  whole_laps_ms = cues[0].at.floor_div(lap_ms) * lap_ms
  cues.map(cue => Cue { ..cue, at: cue.at - whole_laps_ms })
}

// How late a press was for a moment, on the nearest lap.
fn slip_ms(pressed_at: Int, moment: Int, lap_ms: Int) -> Int {
  (pressed_at - moment + lap_ms / 2).floor_mod(lap_ms) - lap_ms / 2
}

// A press that's on time falls in the first tick from its moment.
fn is_near(slip: Int) -> Bool { slip.floor_div(tick_ms).abs() <= near_ticks }

expect is_near(each(-200, 0, 209)) and not is_near(each(-201, 210))

// The stares.

// Whether each of the part's kites was caught near its place and well inside the eye, however
// faintly.
fn is_placed_in(part: Part, picture: [Streak]) -> Bool {
  part.streaks.all(wanted => catches_of(wanted, picture).any(is_well_in_sight))
}

// The eye's edge cost it none of its strength.
fn is_well_in_sight(streak: Streak) -> Bool {
  ticks_in_sight(streak) >= min(streak.stare, full_stare)
}

// A kite's catches are added up in the target too, since a sender may have stared at it twice.
fn Evidence.is_each_kite_as_strong(self) -> Bool {
  @parts.all(part => part.streaks.all(wanted => {
    asked_for = catches_of(wanted, @target).sum(strength)
    gap = (catches_of(wanted, @picture).sum(strength) - asked_for).abs()
    100 * gap <= strength_leeway_percent * asked_for
  }))
}

fn Evidence.needs_equal_stares(self) -> Bool {
  are_equal(@request.cues.map(cue => cue.stare)) and not are_equal(@seen.map(it => it.stare))
}

fn are_equal(stares: [Stare]) -> Bool {
  claim result == are_equal_by_the_rule(stares)

  shortest = stares.min() else return true
  longest = stares.max() else return true
  10 * min(shortest, full_stare) >= 9 * min(longest, full_stare)
}

expect are_equal([72, 400]) and not are_equal([71, 80]) and are_equal([30, 27])

// README.md's rule, with its own numbers: no stare is under nine tenths of another.
spec fn are_equal_by_the_rule(stares: [Stare]) -> Bool {
  every one in stares {
    every other in stares { 10 * min(one, 80) >= 9 * min(other, 80) }
  }
}

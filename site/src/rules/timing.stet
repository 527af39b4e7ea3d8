// Whether timing was a play's only fault. A picture doesn't show that, since kites that overlap a
// little off their places look much like a wrong stare. So the play is acted out again, on time.
import ./doze { Impression, tick_ms }
import ./likeness { stars }
import ./part { Part }
import ./picture { Picture, develop }
import ./request { Cue, Request }

// A press is meant for a moment if it's within this many ticks of it.
const near_ticks = 20

// `parts` and `asked_for` are the request's own, which the caller has already worked out.
pub fn is_only_off_time(
  seen: [Impression],
  request: Request,
  parts: [Part],
  asked_for: Picture,
) -> Bool {
  cues = put_on_time(seen, request) else return false
  picture = Request { ..request, cues }.target()
  parts.all(part => part.is_in(picture))
    and stars(likeness.judge(develop(picture), asked_for).overall) == 3
}

// The same stares, laps and winding back, with each press moved to its moment. Gives none unless
// each of the request's moments has a press of its own.
fn put_on_time(seen: [Impression], request: Request) -> List<Cue>? {
  lap_ms = request.parade.lap_ms
  var moments = request.cues.map(cue => cue.at), cues = List<Cue>()
  for it in seen {
    meant = try moments.find_where(moment => is_near(slip_ms(it.from, moment, lap_ms)))
    at = it.from - slip_ms(it.from, moments.remove(meant), lap_ms)
    cues.push(Cue { ..Cue.from_impression(it), at })
  }

  if not moments.is_empty() { return none }

  // The replay begins in the first lap, even if its first moment came just before the start.
  whole_laps_ms = cues[0].at.floor_div(lap_ms) * lap_ms
  cues.map(cue => Cue { ..cue, at: cue.at - whole_laps_ms })
}

// How late a press was for a moment, on the nearest lap.
fn slip_ms(pressed_at: Int, moment: Int, lap_ms: Int) -> Int {
  (pressed_at - moment + lap_ms / 2).floor_mod(lap_ms) - lap_ms / 2
}

// A press that's on time falls in the first tick from its moment.
fn is_near(slip: Int) -> Bool { slip.floor_div(tick_ms).abs() <= near_ticks }

expect is_near(each(-200, 0, 209)) and not is_near(each(-201, 210))

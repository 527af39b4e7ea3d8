// A free picture that's sent as a request. Its link holds only the moments that were caught, and
// the friend's page acts them out, as it does for any request.
import codec
import json { Json }
import ./album { Keepsake }
import ./catalog
import ./doze { staring_tick_ms, tick_ms }
import ./picture { develop }
import ./request { Cue, Request }
import ./round { free_glimpses }
import ./title { title_from }

// A sent request's name is this and then its code, so a keepsake can find its request again.
pub const name_prefix = "sent-"

// The most that may pass from the start of the first glimpse to the start of the last.
const longest_span_ms = 5 * 60 * 1000

const hint = "A friend painted this, and dares you to match it. "
  + "Open your eyes as the kites' shadows fill their outlines."

// All that a link says. Links outlive the page that made them, so don't rename these fields.
pub data Dare { parade: Text, title: Text, cues: List<Cue> }

pub Dare is Json

pub table Refusal | reason: Str {
  nothing_clear   | "no kite in it is clear. Catch one well inside the eye, and don't let it fade."
  too_slow        | "its first and last glimpses began over five minutes apart."
  impossible      | "what was saved of it is damaged."
}

pub fn send(picture: Keepsake) -> Request fails Refusal {
  lender = catalog.find_parade(picture.request) else fail Refusal.impossible
  glimpses = picture.glimpses else fail Refusal.impossible
  first = glimpses.first() else fail Refusal.impossible
  if glimpses.any(it => it.at < 0) { fail Refusal.impossible }

  whole_laps_ms = first.at - first.at % lender.parade.lap_ms
  cues = glimpses.map(it => Cue { ..it, at: it.at - whole_laps_ms })
  Dare { parade: picture.request, title: picture.wish, cues }.request()
}

// Gives none if the link is damaged. One that has lost its end has lost its closing brace.
pub fn open(code: Str) -> Request? {
  said = try codec.from_base64_exact(code, codec.base64_url_safe)
  dare = try json.try_decode<Dare>(try said.utf8())
  dare.request() catch _ { return none }
}

pub fn Dare.code(self) -> Text { codec.base64_with(json.encode(self), codec.base64_url_safe) }

// Sending and opening both come through here, so a link opens just if it could have been sent.
fn Dare.request(self) -> Request fails Refusal {
  lender = catalog.find_parade(@parade) else fail Refusal.impossible
  if title_from(@title) != @title or not can_be_pressed(@cues) { fail Refusal.impossible }

  // Acting the cues out takes a step for each tick, so their times are limited first.
  if @cues[0].at >= lender.parade.lap_ms { fail Refusal.impossible }
  if @cues[@cues.size - 1].at - @cues[0].at > longest_span_ms { fail Refusal.too_slow }

  request = Request {
    name: "{name_prefix}{@code()}",
    wish: @title,
    hint,
    parade: lender.parade,
    cues: @cues,
    borrows_from: lender.name,
  }

  if request.parts().is_empty() or develop(request.target()).is_blank() {
    fail Refusal.nothing_clear
  }

  request
}

// Whether a free round could have just these glimpses. Shut eyes wait a whole number of ticks.
fn can_be_pressed(cues: [Cue]) -> Bool {
  if not (1 <= cues.size <= free_glimpses) { return false }
  var shut_at = 0
  for cue in cues {
    if cue.at < shut_at or (cue.at - shut_at) % tick_ms != 0 { return false }
    shut_at = cue.at.checked_add((cue.stare - 1) * staring_tick_ms) else return false
  }

  true
}

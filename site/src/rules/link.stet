// The link by which a free picture is sent, and the sent request that it opens. It holds only the
// moments that were caught, and the friend's page acts them out, as it does for any request.
import codec
import json { Json }
import ./album { Keepsake }
import ./catalog
import ./doze { Impression, are_as_left, are_sooner, staring_tick_ms, tick_ms, ticks_to_vanish }
import ./outcome { outcome_of }
import ./parade { Parade }
import ./part { is_clear_by_the_rule }
import ./picture { develop }
import ./playbill
import ./request { Cue, Request, Winding, opens_on_cue }
import ./round { Round, free_glimpses, paint_on_cue }
import ./title { title_from }

part proofs/sending

// A sent request's name is this and then its code, so a keepsake can find its request again.
pub const name_prefix = "sent-"

// The most that may pass from the start of the first glimpse to the start of the last.
const longest_span_ms = 5 * 60 * 1000

const hint = "A friend painted this, and dares you to match it. "
  + "Open your eyes as the kites' shadows fill their outlines."

// All that a link says. Links outlive the page that made them, so don't rename these fields.
pub data Link { parade: Text, title: Text, cues: List<Cue> }

pub Link is Json

pub table Refusal | reason: Str {
  nothing_clear   | "no kite in it is clear. Catch one well inside the eye, and don't let it fade."
  too_slow        | "its first and last glimpses began over five minutes apart."
  impossible      | "what was saved of it is damaged."
}

pub fn send(picture: Keepsake) -> Request fails Refusal {
  claim if succeeds {
    result.wish == picture.wish
      and catalog.find_built_in(picture.request) is some(lender)
      and identical(result.parade, lender.parade)
      and picture.cues is some(kept)
      and are_laps_sooner(result.cues, kept, result.parade.lap_ms)
  }

  // The link opens this very request.
  claim if succeeds {
    link = Link { parade: picture.request, title: picture.wish, cues: result.cues }
    if link.code() returns code {
      result.name == "{name_prefix}{code}"
        and (if open(code) returns opened { identical(opened, some(result)) })
    }
  }

  claim if succeeds { is_fit_to_play(result) }

  lender = catalog.find_built_in(picture.request) else fail Refusal.impossible
  kept = picture.cues else fail Refusal.impossible
  first = kept.first() else fail Refusal.impossible
  if kept.any(it => it.at < 0) { fail Refusal.impossible }

  whole_laps_ms = first.at - first.at % lender.parade.lap_ms
  var cues =
    kept.map(it => Cue { ..it, at: it.at - whole_laps_ms, wound_ticks: winding_to_send(it) })

  // Nothing was fading before the first glimpse.
  cues[0].wound_ticks = none
  Link { parade: picture.request, title: picture.wish, cues }.request()
}

// A sender can wind back for hours, and their friend's page acts out each tick. But once all that
// came before has faded away, more winding makes no difference to the picture.
fn winding_to_send(cue: Cue) -> Winding? { Winding.of(min(cue.winding(), ticks_to_vanish)) }

// The same glimpses, without the whole laps before the first, or any winding that left no mark.
spec fn are_laps_sooner(cues: [Cue], kept: [Cue], lap_ms: Int) -> Bool {
  require lap_ms > 0

  cues.size == kept.size and every i in 0..cues.size {
    cues[i].stare == kept[i].stare
      and cues[i].at == kept[i].at - kept[0].at / lap_ms * lap_ms
      and cues[i].winding() == (if i == 0 { 0 } else { min(kept[i].winding(), 30_000) })
  }
}

// README.md's limits, with its own numbers.
spec fn is_fit_to_play(request: Request) -> Bool {
  cues = request.cues
  request.is_sent()
    and cues.size <= 5
    and are_pressable(cues)
    and cues[0].at < request.parade.lap_ms
    and cues[cues.size - 1].at - cues[0].at <= 300_000
    and cues[0].winding() == 0
    and cues.all(cue => cue.winding() * 10 <= 300_000)
    and request.target().any(is_clear_by_the_rule)
    and not develop(request.target()).is_blank()
}

spec fn are_pressable(cues: [Cue]) -> Bool {
  every i in 0..cues.size {
    wait_ms = cues[i].at - (if i == 0 { 0 } else { cues[i - 1].at + cues[i - 1].stare - 1 })
    wait_ms >= 0 and wait_ms % 10 == 0
  }
}

// Gives none if the link is damaged. One that has lost its end has lost its closing brace.
pub fn open(code: Str) -> Request? {
  claim if result is some(request) { is_fit_to_play(request) }

  // So a friend's score is never the best for one of the nine.
  claim if result is some(request) {
    every act: playbill.Act { request.name != act.name }
  }

  link = try Link.from_code(code)
  link.request() catch _ { return none }
}

pub fn Link.code(self) -> Text {
  claim identical(Link.from_code(result), some(self))

  said = json.encode(self)
  proof codec.base64_round_trip(said, codec.base64_url_safe)
  codec.base64_with(said, codec.base64_url_safe)
}

fn Link.from_code(code: Str) -> Link? {
  said = try codec.from_base64_exact(code, codec.base64_url_safe)
  json.try_decode<Link>(try said.utf8())
}

// Sending and opening both come through here, so a link opens just if it could have been sent.
fn Link.request(self) -> Request fails Refusal {
  claim if succeeds { is_fit_to_play(result) }

  lender = catalog.find_built_in(@parade) else fail Refusal.impossible
  if title_from(@title) != @title or not can_be_pressed(@cues) { fail Refusal.impossible }

  // Acting the cues out takes a step for each tick, so their times are limited first.
  if @cues[0].at >= lender.parade.lap_ms { fail Refusal.impossible }
  if @cues[@cues.size - 1].at - @cues[0].at > longest_span_ms { fail Refusal.too_slow }
  if @cues[0].winding() > 0 or @cues.any(it => it.winding() > ticks_to_vanish) {
    fail Refusal.impossible
  }

  request = Request {
    name: "{name_prefix}{@code()}",
    wish: @title,
    hint: hint_for(@cues),
    parade: lender.parade,
    cues: @cues,
    borrows_from: lender.name,
  }

  if request.parts().is_empty() or develop(request.target()).is_blank() {
    fail Refusal.nothing_clear
  }

  request
}

fn hint_for(cues: [Cue]) -> Text {
  seconds = (cues.sum(cue => cue.winding()) * tick_ms).ceil_div(1000)
  if seconds == 0 { return hint }
  "{hint} They wound back {seconds.with_noun("second", "seconds")} in all, and Show me shows when."
}

// Whether a free round could have just these glimpses. Shut eyes wait a whole number of ticks.
fn can_be_pressed(cues: [Cue]) -> Bool {
  claim if result { 1 <= cues.size <= 5 and are_pressable(cues) }

  if not (1 <= cues.size <= free_glimpses) { return false }
  var shut_at = 0
  for cue in cues {
    if cue.at < shut_at or (cue.at - shut_at) % tick_ms != 0 { return false }
    shut_at = cue.at.checked_add((cue.stare - 1) * staring_tick_ms) else return false
  }

  true
}

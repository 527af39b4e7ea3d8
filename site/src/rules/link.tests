import ./album { Album }
import ./doze { Stare }
import ./outcome { free_picture }
import ./parade { Streak }
import ./playbill { Act }
import ./sight
import ../testing/generated { Choice, Sender, Wait }
import ../testing/rounds { cues_at, paint_freely, play, pressed, wound_at }
import ../testing/samples {
  code_for, finished_as_night_sail, first_cue_json, flower_stares, forged, forgeries, keepsake_of,
  last_cue_json, night_sail, night_sail_code, sample_album, sent_from, tap_json, wound_flower,
  wound_night_sail,
}

test "a link asks for the picture by its title, in as many glimpses, in the same parade" {
  request = open(code_for(night_sail())) else panic("the link is damaged")
  expect (request.wish, request.cues.size, request.parade_name()) == ("Night sail", 2, "boat")
  expect request.target() == night_sail().streaks and catalog.find(request.name) == request
}

test "a link from this version of the page opens" {
  expect open(night_sail_code)?.target() == night_sail().streaks
}

test "whole laps before the first glimpse, and fading after the last, are dropped" {
  request = send(paint_freely(:boat, [39_000, 50_000], then_wait_ms: 28_000))
  expect request.target() == night_sail().streaks and request.cues == cues_at([3000, 14_009])
}

test "a link's target has faded for as long as its sender wound back" {
  picture = wound_night_sail(10)
  said = `{"at":14009,"stare":80,"wound_ticks":3000}`
  expect code_for(picture) == forged(last_cue_json, said)
  request = open(forged(last_cue_json, said)) else panic("the link is damaged")
  expect request.target() == picture.streaks and picture.streaks != night_sail().streaks

  var album = sample_album()
  album.keep(picture)
  expect json.decode<Album>(json.encode(album)) == album
}

test "winding back before the first glimpse, or after the last, leaves the link as it was" {
  early = wound_at(Round(Act.boat.request(), kind: :free), 5000, times: 4)
  late = pressed(early, cues_at([3000, 14_000]))
  expect code_for(finished_as_night_sail(wound_at(late, 20_000))) == night_sail_code
}

test "a picture is sent exactly, however long it was wound back for" {
  times = each(70, 100, 101, 1200)
  picture = wound_night_sail(times)
  request = open(code_for(picture)) else panic("the link is damaged")
  expect request.target() == picture.streaks
  expect request.cues[1].wound_ticks == min(300 * times, 30_000)
}

test "a picture of slivers, or of taps, can't be sent" {
  expect send(paint_freely(:whale, [6500])) fails :nothing_clear
  tapped =
    free_picture(pressed(Round(Act.boat.request(), kind: :free), [Cue { at: 14_000, stare: 7 }]))
  expect send(tapped else panic("the picture is blank")) fails :nothing_clear
}

test "glimpses can begin five minutes apart, and no more" {
  expect send(paint_freely(:boat, [7000, 302_000])) succeeds
  expect send(paint_freely(:boat, [7000, 320_000])) fails :too_slow

  (at, stare): (Int, Stare) = each((307_000, 81), (307_001, 82))
  cues = [Cue { at: 7000, stare }, Cue { at, stare: 80 }].list()
  expect (open(Link { parade: "boat", title: "Slow", cues }.code()) is none) == (at > 307_000)
}

expect send(keepsake_of(:boat, 50)) fails :impossible

test "a link that's cut off anywhere is damaged" {
  code = code_for(Keepsake { ..night_sail(), wish: each("a", "ab", "abc", `"}]} 🌙`) })
  for size in 0..code.size { expect open(code[..size]) is none }
}

test "a link that asks for what no sender could is damaged" {
  expect open(forged(first_cue_json, tap_json.repeat(3) + first_cue_json))?.cues.size == 5
  expect open(forged(last_cue_json, `{"at":14009,"stare":400}`)) is not none
  for code in forgeries() { expect open(code) is none }

  (piece, replacement): (Str, Text) = each(
    ("{first_cue_json},{last_cue_json}", Text("")),
    ("{first_cue_json},{last_cue_json}", Text(`{"at":21000,"stare":80}`)),
    ("{first_cue_json},{last_cue_json}", Text(`{"at":9223372036854775800,"stare":80}`)),
    ("{first_cue_json},{last_cue_json}", Text(`{"at":14000,"stare":7}`)),
    ("3000", Text("-15000")),
    ("14009", Text("3069")),
    ("14009", Text("14000")),
    ("80", Text("0")),
    (first_cue_json, Text(`{"at":3000,"stare":80,"wound_ticks":300}`)),
    (last_cue_json, Text(`{"at":14009,"stare":80,"wound_ticks":30001}`)),
    (last_cue_json, Text(`{"at":14009,"stare":80,"wound_ticks":0}`)),
    (last_cue_json, Text(`{"at":14009,"stare":80,"wound_ticks":-300}`)),
    ("Night sail", Text("")),
    ("Night sail", Text(" Night sail")),
    ("Night sail", "w".repeat(61)),
    ("boat", "{name_prefix}{night_sail_code}"),
  )

  expect open(forged(piece, replacement)) is none
}

const friends_hint = "A friend painted this, and dares you to match it. "
  + "Open your eyes as the kites' shadows fill their outlines."

test "a link's hint tells of winding back only if there was some" {
  free = Round(Act.flower.request(), kind: :free)
  expect sent_from(pressed(free, flower_stares(30, 80))).hint == friends_hint
  expect sent_from(wound_flower(free)).hint
    == "{friends_hint} They wound back 12 seconds in all, and Show me shows when."
}

test "a link's winding back is told in whole seconds, rounded up" {
  (ticks, told) = each((1, "1 second"), (40, "1 second"), (100, "1 second"), (101, "2 seconds"))
  request = open(forged(last_cue_json, `{"at":14009,"stare":80,"wound_ticks":` + "{ticks}}"))
    else panic("the link is damaged")
  expect request.hint.ends_with("They wound back {told} in all, and Show me shows when.")
}

// The hint ends with the fewest whole seconds that cover these ticks, unless there were none.
fn expect_winding_told(request: Request, wound_ticks: Int) {
  var seconds = 0
  while 100 * seconds < wound_ticks { seconds += 1 }
  expect request.hint.ends_with(match seconds {
    0 => "fill their outlines."
    1 => "fill their outlines. They wound back 1 second in all, and Show me shows when."
    else => "fill their outlines. They wound back {seconds} seconds in all, and Show me shows when."
  })
}

// README.md's rule for a clear kite, worked out afresh from a streak.
fn looks_clear(kite: Streak) -> Bool {
  is_inside = [-45.0, 0.0, 45.0].all(by => kite.y.abs() < sight.reach_at(kite.x + by))
  var ticks = 0
  for tick in 0..kite.stare {
    if kite.y.abs() < sight.reach_at(kite.x + kite.drift * F64(tick)) { ticks += 1 }
  }

  is_inside and min(ticks, 80) * kite.freshness >= 8_000_000
}

test "whatever is painted is refused by the rules, or arrives exactly and can be matched" (
  sender: Sender,
  choice: Choice,
  wait_after: Wait,
) {
  set_time_limit(120s)

  var round = sender.paint_in(choice.request())
  seen = round.afterimage()
  starts = round.doze.impressions.map(it => it.from)
  span_ms = starts[starts.size - 1] - starts[0]
  wait_after.pass_in(edit round)
  picture = free_picture(round) else return
  if span_ms > 300_000 or not seen.any(looks_clear) {
    expect send(picture) fails _
    return
  }

  request = open(code_for(picture)) else panic("the link is damaged")
  expect request.target() == seen and paint_on_cue(request) == seen
  expect Round(request).outlined() == seen.filter(looks_clear)
  expect_winding_told(request, round.doze.impressions[1..].sum(it => it.wound_ticks))
  expect play(request, request.cues).judged.overall == 100

  var shown = Round(request, kind: :demonstration)
  while shown.doze.phase != :awake { shown.advance(16.7) }
  expect shown.afterimage() == seen
}

test "a friend's picture leads back to its request, and earns none of the 27 stars" {
  request = send(night_sail())
  kept = play(request, request.cues).keepsake else panic("the picture wasn't kept")
  var album = sample_album()
  album.keep(kept)
  expect catalog.find(kept.request) == request and not kept.is_free()
  expect album.star_count() == 5 and album.best_for("boat") == 85
}

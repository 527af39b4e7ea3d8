import ./doze { longest_stare }
import ./link
import ./outcome { Outcome, free_picture, outcome_of }
import ./parade { Kite, Parade }
import ./playbill { Act }
import ./round { Round }
import ./surprise
import ../testing/generated { Choice, Sender, Slip }
import ../testing/parades { twin_in, whale_twin }
import ../testing/rounds { cue_at, cues_at, kites_in, play, pressed }
import ../testing/samples { flower_stares, sent_from, sent_in, wound_flower }
import ../testing/verdicts { mind_the_time }

const too_strong = "On the whole it's too strong. Try a shorter stare"
const too_faint = "On the whole it's too faint. Try a longer stare"
const mixes_unevenly = "The kites are right, but they mix unevenly. "
const mind_the_fading = ", and remember that what you see first fades most."
const stare_equally = mixes_unevenly + "Stare equally at each" + mind_the_fading

const watch_show_me =
  mixes_unevenly + "Watch Show me for how long to stare and wait" + mind_the_fading

fn verdict_on(request: Request, presses: [Cue]) -> (Int, Text) {
  outcome = play(request, presses)
  (outcome.judged.overall, outcome.advice)
}

// Plays every cue with the same slip, and with each stare at a percent of the target's.
fn play_scaled(request: Request, slip_ms: Int, percents: [Int]) -> Outcome {
  var presses = request.cues
  for i, edit press in presses {
    press.at += slip_ms
    press.stare = min(press.stare * percents[i] / 100, longest_stare)
  }

  play(request, presses)
}

type Laps = Int where 0 <= it <= 2

// Each glimpse has its own slip, stare and lap.
fn advice_for(request: Request, slips_ms: [Slip], stares: [Stare], laps: [Laps]) -> Text {
  var presses = request.cues
  for i, edit press in presses {
    press.at += slips_ms[i] + laps[i] * request.parade.lap_ms
    press.stare = stares[i]
  }

  play(request, presses.sorted_by(press => press.at)).advice
}

test "a target's own moments are just what was asked for" {
  for act in Act.all {
    expect play(act.request(), act.request().cues).advice == "That's just what was asked for."
  }
}

// When the choice of colors is blamed.

test "a player who caught any one twin is told what's missing, and then about opposite colors" {
  set_time_limit(120s)

  for act in Act.all {
    request = act.request()
    for i, tableau in act.plan().tableaus {
      wanted = tableau.kites[0]
      twin = twin_in(request, wanted) else continue
      var presses = request.cues
      presses[i].at = (twin.due + wanted.x * 1000 / twin.speed).floor_mod(request.parade.lap_ms)
      told = play(request, presses.sorted_by(press => press.at)).advice
      expect told.starts_with("It's missing the {wanted.dye.leaves} {wanted.shape.name}")
      expect told.contains("leaves its opposite color")
    }
  }
}

test "a twin that drifts into the eye during a stare is explained too" {
  told = play(Act.flower.request(), [cue_at(17_729, stare: 400)]).advice
  expect told.contains("leaves its opposite color")
}

fn expect_twin_explained(request: Request, twin: Kite, stare: Stare) {
  (parade, target, parts) = (request.parade, request.target(), request.parts())
  target_pixels = develop(target)
  unalike = Likeness { overall: 0, position: 0, color: 0, strength: 0 }
  whole = parade.streak_of(twin, Impression { from: twin.due, stare: 80 })
    else panic("a twin isn't in view when it's due")
  third = develop([whole]).light() / 3
  for slip_ms in -3000..=3000 by 150 {
    caught = parade.streak_of(twin, Impression { from: twin.due + slip_ms, stare }) else continue
    (picture, pixels) = ([caught], develop([caught]))
    evidence = Evidence {
      request,
      parts,
      target,
      target_pixels,
      seen: [],
      picture,
      pixels,
      judged: unalike,
    }

    (light, is_told) = (pixels.light(), advise(evidence) == :check_the_key)
    if light >= third { expect is_told }
    if light == 0 { expect not is_told }
  }
}

test "wherever a twin is caught, it's explained if a third of it shows, and not if none does" {
  set_time_limit(120s)

  stare: Stare = each(80, 400)
  for act in Act.all {
    request = act.request()
    for tableau in act.plan().tableaus {
      twin = twin_in(request, tableau.kites[0]) else continue
      expect_twin_explained(request, twin, stare)
    }
  }
}

test "a twin that's in a sent target isn't taken for one, even if it isn't clear there" {
  twin = whale_twin()
  faded_twin = sent_in(:whale, [twin.due, 16_500 + 6 * 18_000])
  expect not kites_in(Round(faded_twin).outlined()).contains("yellow whale")
  expect not play(faded_twin, [cue_at(twin.due)]).advice.contains("opposite color")
  expect play(sent_in(:whale, [16_500]), [cue_at(twin.due)]).advice.contains("opposite color")
}

test "a passerby of a clashing color, where a wanted kite should be, is blamed on color" {
  request = Act.boat.request()
  moon = request.parade.kites[0]
  passerby = Kite { ..moon, shape: :sun, dye: :gold, due: 1000 }
  crowded = Request { ..request, parade: Parade { ..request.parade, kites: [moon, passerby] } }
  expect play(crowded, [cue_at(1000)]).advice.contains("leaves its opposite color")
}

test "the right flowers, a lap apart, are blamed on fading and not on the color key" {
  told = play(Act.flower.request(), [cue_at(6500), cue_at(11_500 + 18_000)]).advice
  expect not told.contains("opposite color") and told.contains("what you see first fades most")
}

test "a player who caught just the right kites is never sent to the color key" (
  slips_ms: [Slip; 5],
  stares: [Stare; 5],
  laps: [Laps; 5],
  choice: Choice,
) {
  set_time_limit(120s)

  // The flowers are always tried, since only they have to mix.
  for request in [Act.flower.request(), choice.request()] {
    expect not advice_for(request, slips_ms, stares, laps).contains("opposite color")
  }
}

// When timing is blamed.

test "a right flower that's late is blamed on timing, and a short stare at one on the mix" {
  request = Act.flower.request()
  expect play(request, [cue_at(6500), cue_at(11_700)]).advice == mind_the_time
  expect play(request, [cue_at(6500), cue_at(11_500, stare: 40)]).advice
    .starts_with("The kites are right, but they mix unevenly.")
}

test "a player whose stares were right, but late, isn't told to change them" {
  set_time_limit(120s)

  late_ms = each(50, 100, 150)
  for act in Act.all {
    outcome = play_scaled(act.request(), late_ms, [100; 5])
    expect stars(outcome.judged.overall) == 3 or outcome.advice == mind_the_time
  }
}

test "a friend whose stares were right, but late, is told so when a kite was caught twice" {
  request = sent_in(:boat, [14_000, 32_000])
  for late_ms in 50..=200 by 10 {
    outcome = play_scaled(request, late_ms, [100; 5])
    expect stars(outcome.judged.overall) == 3 or outcome.advice == mind_the_time
  }
}

test "a player who pressed on time is never told to mind their timing" (
  stares: [Stare; 5],
  laps: [Laps; 5],
  choice: Choice,
) {
  set_time_limit(120s)

  expect not advice_for(choice.request(), [0; 5], stares, laps).contains(mind_the_time)
}

test "stares that would earn three stars on time are blamed on timing" {
  flower = Act.flower.request()
  expect verdict_on(flower, cues_at([6400, 11_500])) == (70, mind_the_time)

  longer = [6400, 6500].map(at => [cue_at(at, stare: 100), cue_at(11_500, stare: 100)])
  expect verdict_on(flower, longer[0]) == (72, mind_the_time)
    and verdict_on(flower, longer[1]).0 == 94

  expect verdict_on(surprise.request_for(95), cues_at([5960, 13_460, 20_960]))
    == (77, mind_the_time)
  expect verdict_on(sent_in(:cottage, [5000, 13_500]), cues_at([5100, 13_600]))
    == (62, mind_the_time)
}

test "stares that wouldn't earn three stars on time are still blamed" {
  (score, advice) =
    verdict_on(Act.boat.request(), [cue_at(6550, stare: 40), cue_at(14_050, stare: 40)])
  expect score == 48 and advice.starts_with(too_faint)

  mountains = verdict_on(Act.mountains.request(), cues_at([6500, 15_000]))
  expect mountains.0 == 63 and mountains.1.starts_with(too_strong)
}

test "timing isn't blamed for what the player lost by waiting a lap, or by winding back" {
  flower = Act.flower.request()
  wound = [600, 900].map(ticks => [cue_at(6400), Cue { at: 11_500, stare: 80, wound_ticks: ticks }])
  expect verdict_on(flower, wound[0]) == (58, mind_the_time)
  expect verdict_on(flower, wound[1]).1.contains("they mix unevenly")
  expect verdict_on(flower, cues_at([6400, 29_500])).1.contains("they mix unevenly")
}

// Gives none if the picture can't be sent.
fn link_from(sender: Sender, lender: Request) -> Request? {
  link.send(try free_picture(sender.paint_in(lender))) catch _ { return none }
}

// `on_time` is a play with each press at its moment, on some lap.
fn expect_stares_spared(request: Request, on_time: [Cue], slips_ms: [Slip]) {
  var presses = List<Cue>()
  for i, cue in on_time { presses.push(Cue { ..cue, at: cue.at + slips_ms[i] }) }

  // A stare that's still going on can make the next press later than it was meant to be.
  round = pressed(Round(request), presses)
  for i, seen in round.doze.impressions {
    if seen.from - on_time[i].at >= 210 { return }
  }

  if stars(play(request, on_time).judged.overall) == 3 {
    expect not outcome_of(round).advice.lower_ascii().contains("stare")
  }
}

type NearStare = Int where -12 <= it <= 25

test "nobody is told about stares if the same play would earn three stars on time" (
  slips_ms: [Slip; 5],
  longer_by: [NearStare; 5],
  laps: Laps,
  choice: Choice,
  sender: Sender,
) {
  set_time_limit(120s)

  // The flowers are always tried, since they overlap.
  var requests = [Act.flower.request(), choice.request()].list()
  if link_from(sender, choice.request()) is some(sent) { requests.push(sent) }
  for request in requests {
    var on_time = copy request.cues
    for i, edit press in on_time {
      press.at += laps * request.parade.lap_ms
      press.stare = (press.stare + longer_by[i]).clamp(1, longest_stare)
    }

    expect_stares_spared(request, on_time, slips_ms)
  }
}

test "a slip of up to 0.2 seconds is never blamed on right stares, wherever they are in the lap" {
  set_time_limit(120s)

  // Some of these come round to the same kites, follow at once, or are at the lap's very end.
  moments_ms = each([5000, 13_509], [6000, 29_109], [13_500, 13_579], [22_950, 29_009])
  request = sent_in(:cottage, moments_ms)
  for first in [-200, -60, 0, 100, 200] {
    for second in [-200, 0, 60, 200] {
      expect_stares_spared(request, request.cues, [first, second])
    }
  }
}

// The boat's lap is 18 seconds.
fn moved(moments_ms: [Int], presses_ms: [Int]) -> List<Int>? {
  request = Request { ..Act.boat.request(), cues: cues_at(moments_ms) }
  put_on_time(presses_ms.map(from => Impression { from }), request)?.map(cue => cue.at)
}

test "each press is moved to its moment, on its own lap and in its own order" {
  expect moved([6500, 14_000], [6300, 14_209]) == [6500, 14_000]
  expect moved([6500, 14_000], [14_100, 24_409]) == [14_000, 24_500]
  expect moved([6500, 6579], [6600, 6679]) == [6500, 6579]
}

test "a moment that's over 0.2 seconds from every press, or has none of its own, isn't met" {
  expect moved([6500, 14_000], [6290, 14_009]) is none
  expect moved([6500, 14_000], [6500, 14_219]) is none
  expect moved([6500, 14_000], [6500, 24_509]) is none
  expect moved([14_000, 32_009], [14_100]) is none
  expect moved([6500], []) is none
}

test "the replay begins in the first lap" {
  expect moved([6500, 14_000], [3_606_400, 3_614_009]) == [6500, 14_000]
  expect moved([17_950, 24_509], [50, 6609]) == [17_950, 24_509]
}

// When strength is blamed.

test "mountains that were given a full stare are too strong" {
  outcome = play(Act.mountains.request(), [cue_at(6500), cue_at(15_000)])
  expect outcome.advice.starts_with(too_strong) and not outcome.advice.contains("longer")
}

test "mountains that were caught on time, and smeared by a long stare, are too strong" {
  told = play(Act.mountains.request(), [cue_at(6500, stare: 400), cue_at(15_000)]).advice
  expect told.starts_with(too_strong)
}

test "a boat and a moon at half a stare are too faint, and neither is missing" {
  outcome = play(Act.boat.request(), [cue_at(6500, stare: 40), cue_at(14_000, stare: 40)])
  expect stars(outcome.judged.overall) == 1
  expect outcome.advice.starts_with(too_faint)
}

test "parts in the wrong order are blamed on strength, though their light adds up" {
  told = play(Act.cat.request(), [cue_at(5000), cue_at(13_000)]).advice
  expect told.starts_with("On the whole") and told.contains("what you see first fades most")
}

test "a picture at half its target's strength is too faint, and one at twice it is too strong" (
  choice: Choice,
) {
  set_time_limit(120s)

  request = choice.request()
  full = Request { ..request, cues: request.cues.map(cue => cue_at(cue.at)) }
  half = Request { ..request, cues: request.cues.map(cue => cue_at(cue.at, stare: 40)) }
  expect play(full, half.cues).advice.starts_with(too_faint)
  expect play(half, full.cues).advice.starts_with(too_strong)
}

type Shorter = Int where 25 <= it <= 100

type Longer = Int where 100 <= it <= 500

test "nobody is told to go further the way that they already erred" (
  choice: Choice,
  slip_ms: Slip,
  shorter: [Shorter; 5],
  longer: [Longer; 5],
) {
  set_time_limit(120s)

  request = choice.request()
  expect not play_scaled(request, slip_ms, shorter.map(it => Int(it))).advice.contains("shorter")
  expect not play_scaled(request, slip_ms, longer.map(it => Int(it))).advice.contains("longer")
}

// When an uneven mix is blamed.

test "the flower's player is told to stare equally only if they didn't" {
  flower = Act.flower.request()
  expect verdict_on(flower, flower_stares(80, 40)) == (53, stare_equally)
  expect verdict_on(flower, cues_at([6500, 29_500])) == (50, watch_show_me)
}

test "a stare of nine tenths of another counts as equal to it, and a shorter one doesn't" {
  flower = Act.flower.request()
  expect verdict_on(flower, [cue_at(6500, stare: 72), cue_at(29_500)]) == (41, watch_show_me)
  expect verdict_on(flower, [cue_at(6500, stare: 71), cue_at(29_500)]) == (39, stare_equally)
}

test "a friend isn't told to stare equally at a target that took unequal stares" {
  request = sent_from(pressed(Round(Act.flower.request(), kind: :free), flower_stares(30, 80)))
  expect verdict_on(request, flower_stares(80, 80)) == (14, watch_show_me)
  expect verdict_on(request, flower_stares(30, 30)) == (25, watch_show_me)
  expect verdict_on(request, flower_stares(30, 80)).0 == 100
}

test "a friend who stared equally isn't told to, if the sender wound back" {
  request = sent_from(wound_flower(Round(Act.flower.request(), kind: :free)))
  expect verdict_on(request, flower_stares(80, 80)) == (64, watch_show_me)
  expect outcome_of(wound_flower(Round(request))).judged.overall == 100
}

import ./dare { Dare }
import ./doze { Impression, longest_stare }
import ./parade { Kite, Parade }
import ./playbill { Act }
import ./request { Cue, Request, Winding }
import ./round { Outcome, Round }
import ./surprise
import ../testing/generated { Choice, Slip }
import ../testing/parades { twin_in, whale_twin }
import ../testing/rounds {
  cue_at, cues_at, expected_account, free_picture_of, kites_in, play, pressed, wound_at,
}
import ../testing/samples { sent_in }

const no_moon = "It's missing the yellow moon and the yellow star. "
const mind_the_time = "Open your eyes just as the shadows fill their outlines."
const too_strong = "On the whole it's too strong. Try a shorter stare"
const too_faint = "On the whole it's too faint. Try a longer stare"

test "a boat with no moon is half a picture" {
  outcome = play(Act.boat.request(), [cue_at(14_000)])
  expect outcome.judged.overall == 50
  expect outcome.advice == no_moon + mind_the_time
}

test "a moon that can't be made out is missing" {
  outcome = play(Act.boat.request(), [cue_at(6500, stare: 1), cue_at(14_000)])
  expect outcome.judged.overall == 50
  expect outcome.advice.starts_with(no_moon + "A glimpse was too faint to make out. Try a longer")
}

test "four parts of five stop short of three stars" {
  outcome = play(Act.lighthouse.request(), cues_at([6000, 12_500, 24_500, 31_000]))
  expect outcome.judged.overall == 79
  expect outcome.advice == "It's missing the white boat. " + mind_the_time
}

test "a star that never came inside the eye is missing, though it was near its place" {
  presses = cues_at([6000, 12_020, 18_500, 24_500, 31_000])
  outcome = play(Act.lighthouse.request(), presses)
  expect outcome.judged.overall == 79
  expect outcome.advice == "It's missing the aqua star. " + mind_the_time
}

test "a late boat that's near enough isn't named with the waves that aren't" {
  outcome = play(Act.boat.request(), [cue_at(6500), cue_at(14_750)])
  expect outcome.judged.overall == 50
  expect outcome.advice == "It's missing the blue waves. " + mind_the_time
}

test "one lost pine is told from two" {
  one = play(Act.cottage.request(), cues_at([6650, 13_500, 21_000]))
  expect one.judged.overall == 49
  expect one.advice == "It's missing one of the green pines. " + mind_the_time

  both = play(Act.cottage.request(), [cue_at(13_500), cue_at(21_000)])
  expect both.judged.overall == 66
  expect both.advice == "It's missing the green pines. " + mind_the_time
}

test "the reef's stems aren't named with its lost bubbles" {
  outcome = play(Act.reef.request(), cues_at([6550, 12_000, 18_000, 24_000]))
  expect outcome.judged.overall == 75
  expect outcome.advice == "It's missing the aqua bubbles. " + mind_the_time
}

test "a part that's a fifth of a second late, or a lap late, isn't missing" {
  late = play(Act.boat.request(), [cue_at(6700), cue_at(14_200)])
  expect late.judged.overall == 70 and not late.advice.contains("missing")
  expect stars(play(Act.boat.request(), [cue_at(6500), cue_at(32_000)]).judged.overall) == 3
}

test "several missing parts are listed in the target's order" {
  expect play(Act.cottage.request(), []).advice
    == "It's missing the green pines, the yellow sun and the red house. " + mind_the_time
}

test "a part that was left to fade away is missing" {
  faded = play(Act.boat.request(), [cue_at(6500), cue_at(14_000 + 4 * 18_000)])
  expect faded.judged.overall == 50 and faded.advice.starts_with(no_moon)
}

test "a player who caught any one twin is told what's missing, and then about opposite colors" {
  set_time_limit(120s)

  for act in Act.all {
    request = act.request()
    for i, tableau in act.plan().tableaus {
      wanted = tableau.kites[0]
      twin = twin_in(request, wanted) else continue
      var presses = request.cues
      presses[i].at = (twin.due + wanted.x * 1000 / twin.speed).floor_mod(request.parade.lap_ms)
      told = play(request, presses.sorted_by(press => press.at)).advice
      expect told.starts_with("It's missing the {wanted.dye.leaves} {wanted.shape.name}")
      expect told.contains("leaves its opposite color")
    }
  }
}

test "a twin that drifts into the eye during a stare is explained too" {
  told = play(Act.flower.request(), [cue_at(17_729, stare: 400)]).advice
  expect told.contains("leaves its opposite color")
}

fn expect_twin_explained(request: Request, twin: Kite, stare: Stare) {
  (parade, target, parts) = (request.parade, request.target(), request.parts())
  unalike = Likeness { overall: 0, position: 0, color: 0, strength: 0 }
  whole = parade.streak_of(twin, Impression { from: twin.due, stare: 80 })
    else panic("a twin isn't in view when it's due")
  third = develop([whole]).light() / 3
  for slip_ms in -3000..=3000 by 150 {
    caught = parade.streak_of(twin, Impression { from: twin.due + slip_ms, stare }) else continue
    light = develop([caught]).light()
    is_told = advise(
      unalike,
      [caught],
      target,
      parts,
      light_percent: 100,
      needs_equal_stares: false,
    ) == :check_the_key
    if light >= third { expect is_told }
    if light == 0 { expect not is_told }
  }
}

test "wherever a twin is caught, it's explained if a third of it shows, and not if none does" {
  set_time_limit(120s)

  stare: Stare = each(80, 400)
  for act in Act.all {
    request = act.request()
    for tableau in act.plan().tableaus {
      twin = twin_in(request, tableau.kites[0]) else continue
      expect_twin_explained(request, twin, stare)
    }
  }
}

test "mountains that were given a full stare are too strong" {
  outcome = play(Act.mountains.request(), [cue_at(6500), cue_at(15_000)])
  expect outcome.advice.starts_with(too_strong) and not outcome.advice.contains("longer")
}

test "a boat and a moon at half a stare are too faint, and neither is missing" {
  outcome = play(Act.boat.request(), [cue_at(6500, stare: 40), cue_at(14_000, stare: 40)])
  expect stars(outcome.judged.overall) == 1
  expect outcome.advice.starts_with(too_faint)
}

test "parts in the wrong order are blamed on strength, though their light adds up" {
  told = play(Act.cat.request(), [cue_at(5000), cue_at(13_000)]).advice
  expect told.starts_with("On the whole") and told.contains("what you see first fades most")
}

test "the right flowers, a lap apart, are blamed on fading and not on the color key" {
  told = play(Act.flower.request(), [cue_at(6500), cue_at(11_500 + 18_000)]).advice
  expect not told.contains("opposite color") and told.contains("what you see first fades most")
}

test "a right flower that's late is blamed on timing, and a short stare at one on the mix" {
  request = Act.flower.request()
  expect play(request, [cue_at(6500), cue_at(11_700)]).advice == mind_the_time
  expect play(request, [cue_at(6500), cue_at(11_500, stare: 40)]).advice
    .starts_with("The kites are right, but they mix unevenly.")
}

test "a passerby of a clashing color, where a wanted kite should be, is blamed on color" {
  request = Act.boat.request()
  moon = request.parade.kites[0]
  passerby = Kite { ..moon, shape: :sun, dye: :gold, due: 1000 }
  crowded = Request { ..request, parade: Parade { ..request.parade, kites: [moon, passerby] } }
  expect play(crowded, [cue_at(1000)]).advice.contains("leaves its opposite color")
}

test "mountains that were caught on time, and smeared by a long stare, are too strong" {
  told = play(Act.mountains.request(), [cue_at(6500, stare: 400), cue_at(15_000)]).advice
  expect told.starts_with(too_strong)
}

// What a player does about one of the target's glimpses.
type Attempt =
  | caught(slip_ms: Slip, is_half_stare: Bool, is_lap_late: Bool)
  | skipped
  | tapped
  | far_off(is_early: Bool)

fn press_for(attempt: Attempt, cue: Cue, lap_ms: Int) -> Cue? {
  match attempt {
    :caught(slip_ms, is_half_stare, is_lap_late) => Cue {
      at: cue.at + slip_ms + (if is_lap_late { lap_ms } else { 0 }),
      stare: if is_half_stare { min(cue.stare, 80).ceil_div(2) } else { cue.stare },
    }
    :skipped => none
    :tapped => Cue { ..cue, stare: 1 }
    :far_off(is_early) => Cue { ..cue, at: cue.at + (if is_early { -1000 } else { 1000 }) }
  }
}

fn expect_fair_verdict(request: Request, attempts: [Attempt]) {
  var presses = List<Cue>()
  for i, cue in request.cues {
    if press_for(attempts[i], cue, request.parade.lap_ms) is some(press) { presses.push(press) }
  }

  outcome = play(request, presses.sorted_by(press => press.at))
  for i, cue in request.cues {
    for kite in request.parade.kites.filter(it => it.due == cue.at) {
      is_named = outcome.advice.cut('.').0.contains("the {kite.dye.leaves} {kite.shape.name}")
      expect is_named == (attempts[i] is not :caught(_, _, _))
    }
  }

  wanted = request.cues.size
  caught = attempts[..wanted].count(attempt => attempt is :caught(_, _, _))
  if caught < wanted {
    expect outcome.judged.overall < 80 and outcome.judged.overall * wanted <= 100 * caught
  } else {
    kept = outcome.keepsake else panic("a whole picture wasn't kept")
    expect outcome.judged == likeness.judge(develop(kept.streaks), develop(request.target()))
  }
}

test "however parts are caught or lost, just the lost ones are named and cost their share" (
  choice: Choice,
  attempts: [Attempt; 5],
) {
  set_time_limit(120s)

  expect_fair_verdict(choice.request(), attempts)
}

// The names in a verdict's first sentence, as in ["the red boat", "one of the green pines"].
fn names_in(advice: Str) -> List<Text> {
  listed = advice.cut('.').0.strip_prefix("It's missing ") else return []
  listed.replace(" and ", ", ").split_text(", ").list().map(name => Text(name))
}

// Each kite is searched for as a part of its own. No target has more than two of a kind.
fn expect_just_the_lost_named(request: Request, presses: [Cue]) {
  outcome = play(request, presses)
  picture = if outcome.keepsake is some(kept) { kept.streaks } else { List<Streak>() }
  target = request.target()
  var expected = List<Text>()
  for wanted in target {
    kind = "{wanted.dye.leaves} {wanted.shape.name}"
    alike = target.filter(it => it.dye == wanted.dye and it.shape == wanted.shape)
    name = match (alike.count(it => not Part { streaks: [it] }.is_in(picture)), alike.size) {
      (0, _) => continue
      (1, 1) => "the {kind}"
      (1, 2) => "one of the {kind}s"
      (2, 2) => "the {kind}s"
      else => panic("a target has three of a kind")
    }

    if not expected.has(name) { expected.push(name) }
  }

  expect names_in(outcome.advice) == expected

  shortfall = outcome.keepsake?.shortfall
  account: List<Text> = if shortfall is some(it) {
    [it.name_kites(), it.explain_limit()]
  } else {
    []
  }

  expect account == expected_account(request, outcome)
}

test "however early or late any one press is, just the kites that it lost are named" {
  set_time_limit(120s)

  request = Act.all[each(0..Act.all.size)].request()
  for part in 0..request.cues.size {
    for slip_ms in -900..=900 by 50 {
      var presses = copy request.cues
      presses[part].at += slip_ms
      expect_just_the_lost_named(request, presses)
    }
  }
}

type WideSlip = Int where -900 <= it <= 900

test "whatever is pressed, the verdict names every kite that's lacking, in order, and no other" (
  slips_ms: [WideSlip; 5],
  stares: [Stare; 5],
  choice: Choice,
) {
  set_time_limit(120s)

  request = choice.request()
  var presses = copy request.cues
  for i, edit press in presses { press = cue_at(press.at + slips_ms[i], stare: stares[i]) }
  expect_just_the_lost_named(request, presses)
}

const on_cue = Attempt.caught(0, false, false)

// Tries each part in turn in this way, with all the others on cue.
fn try_on_each_part(request: Request, attempt: Attempt) {
  for part in 0..request.cues.size {
    var attempts = List.filled(request.cues.size, on_cue)
    attempts[part] = attempt
    expect_fair_verdict(request, attempts)
  }
}

test "no request can spare any one of its parts" {
  set_time_limit(120s)

  lost = each(Attempt.skipped, Attempt.tapped, Attempt.far_off(true), Attempt.far_off(false))
  for act in Act.all { try_on_each_part(act.request(), lost) }
}

test "no surprise can spare any one of its parts" (seed: Int) {
  set_time_limit(120s)

  try_on_each_part(surprise.request_for(seed), :skipped)
}

test "a part isn't lost by a slip of 0.2 seconds, half a stare and a lap's wait, even together" {
  set_time_limit(120s)

  sloppy = Attempt.caught(each(-200, 200), true, each(false, true))
  for act in Act.all { try_on_each_part(act.request(), sloppy) }
  for seed in 0..3 { try_on_each_part(surprise.request_for(seed), sloppy) }
}

// Plays every cue with the same slip, and with each stare at a percent of the target's.
fn play_scaled(request: Request, slip_ms: Int, percents: [Int]) -> Outcome {
  var presses = request.cues
  for i, edit press in presses {
    press.at += slip_ms
    press.stare = min(press.stare * percents[i] / 100, longest_stare)
  }

  play(request, presses)
}

type Shorter = Int where 25 <= it <= 100
type Longer = Int where 100 <= it <= 500

test "nobody is told to go further the way that they already erred" (
  choice: Choice,
  slip_ms: Slip,
  shorter: [Shorter; 5],
  longer: [Longer; 5],
) {
  set_time_limit(120s)

  request = choice.request()
  expect not play_scaled(request, slip_ms, shorter.map(it => Int(it))).advice.contains("shorter")
  expect not play_scaled(request, slip_ms, longer.map(it => Int(it))).advice.contains("longer")
}

test "a picture at half its target's strength is too faint, and one at twice it is too strong" (
  choice: Choice,
) {
  set_time_limit(120s)

  request = choice.request()
  full = Request { ..request, cues: request.cues.map(cue => cue_at(cue.at)) }
  half = Request { ..request, cues: request.cues.map(cue => cue_at(cue.at, stare: 40)) }
  expect play(full, half.cues).advice.starts_with(too_faint)
  expect play(half, full.cues).advice.starts_with(too_strong)
}

test "a player whose stares were right, but late, isn't told to change them" {
  set_time_limit(120s)

  late_ms = each(50, 100, 150)
  for act in Act.all {
    outcome = play_scaled(act.request(), late_ms, [100; 5])
    expect stars(outcome.judged.overall) == 3 or outcome.advice == mind_the_time
  }
}

type Laps = Int where 0 <= it <= 2

// Each glimpse has its own slip, stare and lap.
fn advice_for(request: Request, slips_ms: [Slip], stares: [Stare], laps: [Laps]) -> Text {
  var presses = request.cues
  for i, edit press in presses {
    press.at += slips_ms[i] + laps[i] * request.parade.lap_ms
    press.stare = stares[i]
  }

  play(request, presses.sorted_by(press => press.at)).advice
}

test "a player who caught just the right kites is never sent to the color key" (
  slips_ms: [Slip; 5],
  stares: [Stare; 5],
  laps: [Laps; 5],
  choice: Choice,
) {
  set_time_limit(120s)

  // The flowers are always tried, since only they have to mix.
  for request in [Act.flower.request(), choice.request()] {
    expect not advice_for(request, slips_ms, stares, laps).contains("opposite color")
  }
}

test "a player who pressed on time is never told to mind their timing" (
  stares: [Stare; 5],
  laps: [Laps; 5],
  choice: Choice,
) {
  set_time_limit(120s)

  expect not advice_for(choice.request(), [0; 5], stares, laps).contains(mind_the_time)
}

fn account_of(outcome: Outcome) -> Text {
  shortfall = outcome.shortfall else return ""
  "{shortfall.name_kites()} {shortfall.explain_limit()}"
}

const one_of_two = "Has 1 of 2 parts, so it scores at most 50%."

test "a sent target's stray moon is in its pixels, but isn't outlined or named" {
  request = sent_in(:boat, [3000, 14_000])
  expect kites_in(request.target()).contains("yellow moon")
  expect kites_in(Round(request).outlined()) == "aqua planet, blue waves, red boat, red butterfly"
  expect play(request, cues_at([3000, 14_000])).judged.overall == 100
  expect play(request, cues_at([3100, 14_100])).judged.overall == 78

  half = play(request, [cue_at(14_000)])
  expect half.judged.overall == 50
  expect account_of(half) == "It's missing the aqua planet and the red butterfly. {one_of_two}"
}

test "a sent glimpse that caught only slivers isn't a part" {
  request = sent_in(:whale, [6500, 13_000, 16_500])
  expect Round(request).doze.glimpses_left == 3
  whole = play(request, cues_at([13_000, 16_500]))
  expect whole.judged.overall == 97 and account_of(whole) == ""

  half = play(request, [cue_at(16_500)])
  expect half.judged.overall == 50
  expect account_of(half) == "It's missing the yellow star and the white bird. {one_of_two}"
}

test "a sent moon at 13% of full strength is missed, and one at 8% isn't" {
  faint = play(sent_in(:boat, [7000, 86_000]), [cue_at(14_000)])
  expect faint.judged.overall == 50 and account_of(faint) == no_moon + one_of_two

  faded = play(sent_in(:boat, [7000, 104_000]), [cue_at(14_000)])
  expect faded.judged.overall == 96 and account_of(faded) == ""
}

test "a twin that's in a sent target isn't taken for one, even if it isn't clear there" {
  twin = whale_twin()
  faded_twin = sent_in(:whale, [twin.due, 16_500 + 6 * 18_000])
  expect not kites_in(Round(faded_twin).outlined()).contains("yellow whale")
  expect not play(faded_twin, [cue_at(twin.due)]).advice.contains("opposite color")
  expect play(sent_in(:whale, [16_500]), [cue_at(twin.due)]).advice.contains("opposite color")
}

test "a friend whose stares were right, but late, is told so when a kite was caught twice" {
  request = sent_in(:boat, [14_000, 32_000])
  for late_ms in 50..=200 by 10 {
    outcome = play_scaled(request, late_ms, [100; 5])
    expect stars(outcome.judged.overall) == 3 or outcome.advice == mind_the_time
  }
}

fn verdict_on(request: Request, presses: [Cue]) -> (Int, Text) {
  outcome = play(request, presses)
  (outcome.judged.overall, outcome.advice)
}

test "stares that would earn three stars on time are blamed on timing" {
  flower = Act.flower.request()
  expect verdict_on(flower, cues_at([6400, 11_500])) == (70, mind_the_time)

  longer = [6400, 6500].map(at => [cue_at(at, stare: 100), cue_at(11_500, stare: 100)])
  expect verdict_on(flower, longer[0]) == (72, mind_the_time)
    and verdict_on(flower, longer[1]).0 == 94

  expect verdict_on(surprise.request_for(95), cues_at([5960, 13_460, 20_960]))
    == (77, mind_the_time)
  expect verdict_on(sent_in(:cottage, [5000, 13_500]), cues_at([5100, 13_600]))
    == (62, mind_the_time)
}

test "stares that wouldn't earn three stars on time are still blamed" {
  (score, advice) =
    verdict_on(Act.boat.request(), [cue_at(6550, stare: 40), cue_at(14_050, stare: 40)])
  expect score == 48 and advice.starts_with(too_faint)

  mountains = verdict_on(Act.mountains.request(), cues_at([6500, 15_000]))
  expect mountains.0 == 63 and mountains.1.starts_with(too_strong)
}

test "timing isn't blamed for what the player lost by waiting a lap, or by winding back" {
  flower = Act.flower.request()
  wound = [600, 900].map(ticks => [cue_at(6400), Cue { at: 11_500, stare: 80, wound_ticks: ticks }])
  expect verdict_on(flower, wound[0]) == (58, mind_the_time)
  expect verdict_on(flower, wound[1]).1.contains("they mix unevenly")
  expect verdict_on(flower, cues_at([6400, 29_500])).1.contains("they mix unevenly")
}

// One of a sender's glimpses, and the wait before it.
type Sending { wait_ticks: u8, wait_seconds: Wait, stare: Stare, wound_ticks: u8 }
type Wait = Int where 0 <= it <= 12
type Sendings = List<Sending> where 1 <= it.size <= 3

// The request itself, or else a link in its parade. That's none if it couldn't be sent.
fn request_in(choice: Choice, sendings: Sendings?) -> Request? {
  lender = choice.request()
  glimpses = sendings else return lender
  var cues = List<Cue>(), shut_at = 0
  for it in glimpses {
    at = shut_at + 1000 * it.wait_seconds + 10 * Int(it.wait_ticks)
    wound_ticks = if cues.is_empty() { none } else { Winding.of(Int(it.wound_ticks)) }
    cues.push(Cue { at, stare: it.stare, wound_ticks })
    shut_at = at + it.stare - 1
  }

  dare.open(Dare { parade: lender.name, title: "Untitled", cues }.code())
}

// `on_time` is a play with each press at its moment, on some lap.
fn expect_stares_spared(request: Request, on_time: [Cue], slips_ms: [Slip]) {
  var presses = List<Cue>()
  for i, cue in on_time { presses.push(Cue { ..cue, at: cue.at + slips_ms[i] }) }

  // A stare that's still going on can make the next press later than it was meant to be.
  round = pressed(Round(request), presses)
  for i, seen in round.doze.impressions {
    if seen.from - on_time[i].at >= 210 { return }
  }

  if stars(play(request, on_time).judged.overall) == 3 {
    expect not round.outcome().advice.lower_ascii().contains("stare")
  }
}

type NearStare = Int where -12 <= it <= 25

test "nobody is told about stares if the same play would earn three stars on time" (
  slips_ms: [Slip; 5],
  longer_by: [NearStare; 5],
  laps: Laps,
  choice: Choice,
  sendings: Sendings?,
) {
  set_time_limit(120s)

  // The flowers are always tried, since they overlap.
  for request in [Act.flower.request(), request_in(choice, sendings) else choice.request()] {
    var on_time = copy request.cues
    for i, edit press in on_time {
      press.at += laps * request.parade.lap_ms
      press.stare = (press.stare + longer_by[i]).clamp(1, longest_stare)
    }

    expect_stares_spared(request, on_time, slips_ms)
  }
}

test "a slip of up to 0.2 seconds is never blamed on right stares, wherever they are in the lap" {
  set_time_limit(120s)

  // Some of these come round to the same kites, follow at once, or are at the lap's very end.
  moments_ms = each([5000, 13_509], [6000, 29_109], [13_500, 13_579], [22_950, 29_009])
  request = sent_in(:cottage, moments_ms)
  for first in [-200, -60, 0, 100, 200] {
    for second in [-200, 0, 60, 200] {
      expect_stares_spared(request, request.cues, [first, second])
    }
  }
}

const mixes_unevenly = "The kites are right, but they mix unevenly. "
const mind_the_fading = ", and remember that what you see first fades most."
const stare_equally = mixes_unevenly + "Stare equally at each" + mind_the_fading

const watch_show_me =
  mixes_unevenly + "Watch Show me for how long to stare and wait" + mind_the_fading

fn flower_stares(first: Stare, second: Stare) -> List<Cue> {
  [cue_at(6500, stare: first), cue_at(11_500, stare: second)]
}

fn sent_from(round: Round) -> Request { dare.send(free_picture_of(round)) }

const friends_hint = "A friend painted this, and dares you to match it. "
  + "Open your eyes as the kites' shadows fill their outlines."

test "a friend isn't told to stare equally at a target that took unequal stares" {
  request = sent_from(pressed(Round.free(Act.flower.request()), flower_stares(30, 80)))
  expect request.hint == friends_hint
  expect verdict_on(request, flower_stares(80, 80)) == (14, watch_show_me)
  expect verdict_on(request, flower_stares(30, 30)) == (25, watch_show_me)
  expect verdict_on(request, flower_stares(30, 80)).0 == 100
}

fn wound_flower(round: Round) -> Round {
  pressed(wound_at(pressed(round, [cue_at(6500)]), 12_500, times: 4), [cue_at(11_500)])
}

test "a friend who stared equally isn't told to, and hears that the sender wound back" {
  request = sent_from(wound_flower(Round.free(Act.flower.request())))
  expect verdict_on(request, flower_stares(80, 80)) == (64, watch_show_me)
  expect request.hint == "{friends_hint} They wound back 12 seconds in all, and Show me shows when."
  expect wound_flower(Round(request)).outcome().judged.overall == 100
}

test "the flower's player is told to stare equally only if they didn't" {
  flower = Act.flower.request()
  expect verdict_on(flower, flower_stares(80, 40)) == (53, stare_equally)
  expect verdict_on(flower, cues_at([6500, 29_500])) == (50, watch_show_me)
}

test "a stare of nine tenths of another counts as equal to it, and a shorter one doesn't" {
  flower = Act.flower.request()
  expect verdict_on(flower, [cue_at(6500, stare: 72), cue_at(29_500)]) == (41, watch_show_me)
  expect verdict_on(flower, [cue_at(6500, stare: 71), cue_at(29_500)]) == (39, stare_equally)
}

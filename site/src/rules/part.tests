import ./doze { Impression, Stare }
import ./likeness { stars }
import ./outcome { Outcome }
import ./picture { develop }
import ./playbill { Act }
import ./request { Cue, Request }
import ./round { Round }
import ./surprise
import ../testing/generated { Choice, Slip }
import ../testing/rounds { cue_at, cues_at, kites_in, play }
import ../testing/samples { sent_in, still_sun }
import ../testing/verdicts { mind_the_time, no_moon }

const sun = Part { streaks: [still_sun] }

test "a part needs a fifth of its strength, which stares add to and fading takes from" {
  expect sun.is_in([Streak { ..still_sun, stare: 16 }])
  expect not sun.is_in([Streak { ..still_sun, stare: 15 }])
  expect sun.is_in([Streak { ..still_sun, stare: 8 }; 2])
  expect not sun.is_in([Streak { ..still_sun, stare: 400, freshness: 199_999 }])
}

test "a part has to come within an eighth of the eye's width, at some time in the stare" {
  side = each(-1.0, 1.0)
  too_far = Streak { ..still_sun, x: still_sun.x + side * 91.0 }
  expect not sun.is_in([too_far])
  expect sun.is_in([Streak { ..too_far, x: too_far.x - side }])
  expect sun.is_in([Streak { ..too_far, drift: -side / 10.0 }])
}

test "a stare counts only while the kite's middle is inside the eye" {
  // At this height, the eye's edge is 315.3 from its middle.
  near_the_edge = Part { streaks: [Streak { ..still_sun, x: 260.0 }] }
  leaving = Streak { ..still_sun, x: 300.0, drift: 1.0 }
  expect near_the_edge.is_in([leaving])
    and not near_the_edge.is_in([Streak { ..leaving, x: 301.0 }])
}

test "a kite that flies far above or below a part's place doesn't count" {
  expect not sun.is_in([Streak { ..still_sun, y: still_sun.y + each(-91.0, 200.0) }])
}

test "a strong catch that's far away doesn't help a faint one that's near" {
  expect not sun.is_in([Streak { ..still_sun, stare: 1 }, Streak { ..still_sun, x: -100.0 }])
}

test "no other kite can stand in for a part's" {
  expect not sun.is_in([Streak { ..still_sun, dye: :red }])
  expect not sun.is_in([Streak { ..still_sun, shape: :moon }])
  expect not sun.is_in([Streak { ..still_sun, size: 50.0 }])
}

test "a part needs all of its kites" {
  pair = Part { streaks: [still_sun, Streak { ..still_sun, shape: :moon }] }
  expect pair.is_in(pair.streaks) and not pair.is_in([still_sun]) and not pair.is_in([])
}

fn light_of(kite: Streak, streaks: [Streak]) -> Int {
  develop(streaks.filter(it => (it.shape, it.dye, it.size) == (kite.shape, kite.dye, kite.size)))
    .light()
}

// The least that can count is a fifth of a kite's strength, on the quarter of it that's in the eye.
fn expect_found_kites_to_show(request: Request, stare: Stare) {
  for i, part in request.parts() {
    for wanted in part.streaks {
      least = light_of(wanted, part.streaks) / 20
      for slip_ms in -900..=900 by 60 {
        picture = request.parade.glimpse(Impression { from: request.cues[i].at + slip_ms, stare })
        if part.is_in(picture) { expect light_of(wanted, picture) >= least }
      }
    }
  }
}

test "however early, late or long a glimpse is, a part that's found has left light for each kite" {
  set_time_limit(120s)

  stare: Stare = each(17, 80, 400)
  for act in Act.all { expect_found_kites_to_show(act.request(), stare) }
  for seed in 0..3 {
    expect_found_kites_to_show(surprise.request_for(seed), stare)
  }
}

test "four parts of five stop short of three stars" {
  outcome = play(Act.lighthouse.request(), cues_at([6000, 12_500, 24_500, 31_000]))
  expect outcome.judged.overall == 79
  expect outcome.advice == "It's missing the white boat. " + mind_the_time
}

test "a part that's a fifth of a second late, or a lap late, isn't missing" {
  late = play(Act.boat.request(), [cue_at(6700), cue_at(14_200)])
  expect late.judged.overall == 70 and not late.advice.contains("missing")
  expect stars(play(Act.boat.request(), [cue_at(6500), cue_at(32_000)]).judged.overall) == 3
}

// What a player does about one of the target's glimpses.
type Attempt =
  | caught(slip_ms: Slip, is_half_stare: Bool, is_lap_late: Bool)
  | skipped
  | tapped
  | far_off(is_early: Bool)

fn press_for(attempt: Attempt, cue: Cue, lap_ms: Int) -> Cue? {
  match attempt {
    :caught(slip_ms, is_half_stare, is_lap_late) => Cue {
      at: cue.at + slip_ms + (if is_lap_late { lap_ms } else { 0 }),
      stare: if is_half_stare { min(cue.stare, 80).ceil_div(2) } else { cue.stare },
    }
    :skipped => none
    :tapped => Cue { ..cue, stare: 1 }
    :far_off(is_early) => Cue { ..cue, at: cue.at + (if is_early { -1000 } else { 1000 }) }
  }
}

fn expect_fair_verdict(request: Request, attempts: [Attempt]) {
  var presses = List<Cue>()
  for i, cue in request.cues {
    if press_for(attempts[i], cue, request.parade.lap_ms) is some(press) { presses.push(press) }
  }

  outcome = play(request, presses.sorted_by(press => press.at))
  for i, cue in request.cues {
    for kite in request.parade.kites.filter(it => it.due == cue.at) {
      is_named = outcome.advice.cut('.').0.contains("the {kite.dye.leaves} {kite.shape.name}")
      expect is_named == (attempts[i] is not :caught(_, _, _))
    }
  }

  wanted = request.cues.size
  caught = attempts[..wanted].count(attempt => attempt is :caught(_, _, _))
  if caught < wanted {
    expect outcome.judged.overall < 80 and outcome.judged.overall * wanted <= 100 * caught
  } else {
    kept = outcome.keepsake else panic("a whole picture wasn't kept")
    expect outcome.judged == likeness.judge(develop(kept.streaks), develop(request.target()))
  }
}

test "however parts are caught or lost, just the lost ones are named and cost their share" (
  choice: Choice,
  attempts: [Attempt; 5],
) {
  set_time_limit(120s)

  expect_fair_verdict(choice.request(), attempts)
}

const on_cue = Attempt.caught(0, false, false)

// Tries each part in turn in this way, with all the others on cue.
fn try_on_each_part(request: Request, attempt: Attempt) {
  for part in 0..request.cues.size {
    var attempts = List.filled(request.cues.size, on_cue)
    attempts[part] = attempt
    expect_fair_verdict(request, attempts)
  }
}

test "no request can spare any one of its parts" {
  set_time_limit(120s)

  lost = each(Attempt.skipped, Attempt.tapped, Attempt.far_off(true), Attempt.far_off(false))
  for act in Act.all { try_on_each_part(act.request(), lost) }
}

test "no surprise can spare any one of its parts" (seed: Int) {
  set_time_limit(120s)

  try_on_each_part(surprise.request_for(seed), :skipped)
}

test "a part isn't lost by a slip of 0.2 seconds, half a stare and a lap's wait, even together" {
  set_time_limit(120s)

  sloppy = Attempt.caught(each(-200, 200), true, each(false, true))
  for act in Act.all { try_on_each_part(act.request(), sloppy) }
  for seed in 0..3 { try_on_each_part(surprise.request_for(seed), sloppy) }
}

test "a clear kite began with a sixteenth of the eye's width to spare on each side" {
  // At this height, the eye's edge is 315.3 from its middle.
  side = each(-1.0, 1.0)
  expect is_clear(Streak { ..still_sun, x: side * 270.0, drift: side / 10.0 })
  expect not is_clear(Streak { ..still_sun, x: side * 271.0, drift: -side })
  expect not is_clear(Streak { ..still_sun, x: 0.0, y: side * 219.0 })
}

test "a clear kite has a tenth of a fresh, full stare, however it came to be weaker" {
  expect is_clear(Streak { ..still_sun, stare: 8 })
    and not is_clear(Streak { ..still_sun, stare: 7 })
  expect is_clear(Streak { ..still_sun, stare: 400, freshness: 100_000 })
  expect not is_clear(Streak { ..still_sun, stare: 400, freshness: 99_999 })
  expect not is_clear(Streak { ..still_sun, x: 270.0, drift: 7.0 })
}

fn account_of(outcome: Outcome) -> Text {
  shortfall = outcome.shortfall else return ""
  "{shortfall.name_kites()} {shortfall.explain_limit()}"
}

const one_of_two = "Has 1 of 2 parts, so it scores at most 50%."

test "a sent target's stray moon is in its pixels, but isn't outlined or named" {
  request = sent_in(:boat, [3000, 14_000])
  expect kites_in(request.target()).contains("yellow moon")
  expect kites_in(Round(request).outlined()) == "aqua planet, blue waves, red boat, red butterfly"
  expect play(request, cues_at([3000, 14_000])).judged.overall == 100
  expect play(request, cues_at([3100, 14_100])).judged.overall == 78

  half = play(request, [cue_at(14_000)])
  expect half.judged.overall == 50
  expect account_of(half) == "It's missing the aqua planet and the red butterfly. {one_of_two}"
}

test "a sent glimpse that caught only slivers isn't a part" {
  request = sent_in(:whale, [6500, 13_000, 16_500])
  expect Round(request).doze.glimpses_left == 3
  whole = play(request, cues_at([13_000, 16_500]))
  expect whole.judged.overall == 97 and account_of(whole) == ""

  half = play(request, [cue_at(16_500)])
  expect half.judged.overall == 50
  expect account_of(half) == "It's missing the yellow star and the white bird. {one_of_two}"
}

test "a sent moon at 13% of full strength is missed, and one at 8% isn't" {
  faint = play(sent_in(:boat, [7000, 86_000]), [cue_at(14_000)])
  expect faint.judged.overall == 50 and account_of(faint) == no_moon + one_of_two

  faded = play(sent_in(:boat, [7000, 104_000]), [cue_at(14_000)])
  expect faded.judged.overall == 96 and account_of(faded) == ""
}

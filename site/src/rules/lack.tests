import ./doze { Stare }
import ./part { Part }
import ./playbill { Act }
import ./request { Cue, Request }
import ../testing/generated { Choice }
import ../testing/rounds { cue_at, cues_at, play }
import ../testing/samples { still_sun }
import ../testing/verdicts { expected_account, mind_the_time, no_moon }

fn sun_at(y: F64) -> Streak { Streak { ..still_sun, y } }

fn names_for(picture: [Streak], target: [Streak]) -> Text {
  Shortfall {
    parts_found: 0,
    parts_wanted: 1,
    limit: 0,
    lacks: find_lacks(picture, target),
  }.name_kites()
}

test "kites of one color and shape are counted together, wherever they come in the target" {
  aqua_sun = Streak { ..still_sun, dye: :red }
  target = [sun_at(-60.0), aqua_sun, sun_at(0.0), sun_at(60.0)]
  expect names_for([], target) == "It's missing the red suns and the aqua sun."
  expect names_for([sun_at(0.0)], target) == "It's missing two of the red suns and the aqua sun."
  expect names_for(target[..3], target) == "It's missing one of the red suns."
  expect find_lacks(target, target) == []
}

test "any shape can come several times in a sent target" {
  (shape, plural): (Shape, Str) = each(
    (:waves, "waves"),
    (:bubbles, "bubbles"),
    (:fish, "fish"),
    (:butterfly, "butterflies"),
    (:boat, "boats"),
  )

  target = List.filled_by(5, i => Streak { ..sun_at(F64(i)), shape })
  expect names_for([], target) == "It's missing the red {plural}."
  expect names_for(target[..1], target) == "It's missing four of the red {plural}."
}

test "a boat with no moon is half a picture" {
  outcome = play(Act.boat.request(), [cue_at(14_000)])
  expect outcome.judged.overall == 50
  expect outcome.advice == no_moon + mind_the_time
}

test "a moon that can't be made out is missing" {
  outcome = play(Act.boat.request(), [cue_at(6500, stare: 1), cue_at(14_000)])
  expect outcome.judged.overall == 50
  expect outcome.advice.starts_with(no_moon + "A glimpse was too faint to make out. Try a longer")
}

test "a star that never came inside the eye is missing, though it was near its place" {
  presses = cues_at([6000, 12_020, 18_500, 24_500, 31_000])
  outcome = play(Act.lighthouse.request(), presses)
  expect outcome.judged.overall == 79
  expect outcome.advice == "It's missing the aqua star. " + mind_the_time
}

test "a late boat that's near enough isn't named with the waves that aren't" {
  outcome = play(Act.boat.request(), [cue_at(6500), cue_at(14_750)])
  expect outcome.judged.overall == 50
  expect outcome.advice == "It's missing the blue waves. " + mind_the_time
}

test "one lost pine is told from two" {
  one = play(Act.cottage.request(), cues_at([6650, 13_500, 21_000]))
  expect one.judged.overall == 49
  expect one.advice == "It's missing one of the green pines. " + mind_the_time

  both = play(Act.cottage.request(), [cue_at(13_500), cue_at(21_000)])
  expect both.judged.overall == 66
  expect both.advice == "It's missing the green pines. " + mind_the_time
}

test "the reef's stems aren't named with its lost bubbles" {
  outcome = play(Act.reef.request(), cues_at([6550, 12_000, 18_000, 24_000]))
  expect outcome.judged.overall == 75
  expect outcome.advice == "It's missing the aqua bubbles. " + mind_the_time
}

test "several missing parts are listed in the target's order" {
  expect play(Act.cottage.request(), []).advice
    == "It's missing the green pines, the yellow sun and the red house. " + mind_the_time
}

test "a part that was left to fade away is missing" {
  faded = play(Act.boat.request(), [cue_at(6500), cue_at(14_000 + 4 * 18_000)])
  expect faded.judged.overall == 50 and faded.advice.starts_with(no_moon)
}

// The names in a verdict's first sentence, as in ["the red boat", "one of the green pines"].
fn names_in(advice: Str) -> List<Text> {
  listed = advice.cut('.').0.strip_prefix("It's missing ") else return []
  listed.replace(" and ", ", ").split_text(", ").list().map(name => Text(name))
}

// Each kite is searched for as a part of its own. No target has more than two of a kind.
fn expect_just_the_lost_named(request: Request, presses: [Cue]) {
  outcome = play(request, presses)
  picture = if outcome.keepsake is some(kept) { kept.streaks } else { List<Streak>() }
  target = request.target()
  var expected = List<Text>()
  for wanted in target {
    kind = "{wanted.dye.leaves} {wanted.shape.name}"
    alike = target.filter(it => it.dye == wanted.dye and it.shape == wanted.shape)
    name = match (alike.count(it => not Part { streaks: [it] }.is_in(picture)), alike.size) {
      (0, _) => continue
      (1, 1) => "the {kind}"
      (1, 2) => "one of the {kind}s"
      (2, 2) => "the {kind}s"
      else => panic("a target has three of a kind")
    }

    if not expected.has(name) { expected.push(name) }
  }

  expect names_in(outcome.advice) == expected

  shortfall = outcome.keepsake?.shortfall
  account: List<Text> = if shortfall is some(it) {
    [it.name_kites(), it.explain_limit()]
  } else {
    []
  }

  expect account == expected_account(request, outcome)
}

test "however early or late any one press is, just the kites that it lost are named" {
  set_time_limit(120s)

  request = Act.all[each(0..Act.all.size)].request()
  for part in 0..request.cues.size {
    for slip_ms in -900..=900 by 50 {
      var presses = copy request.cues
      presses[part].at += slip_ms
      expect_just_the_lost_named(request, presses)
    }
  }
}

type WideSlip = Int where -900 <= it <= 900

test "whatever is pressed, the verdict names every kite that's lacking, in order, and no other" (
  slips_ms: [WideSlip; 5],
  stares: [Stare; 5],
  choice: Choice,
) {
  set_time_limit(120s)

  request = choice.request()
  var presses = copy request.cues
  for i, edit press in presses { press = cue_at(press.at + slips_ms[i], stare: stares[i]) }
  expect_just_the_lost_named(request, presses)
}

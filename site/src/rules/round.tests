import ./likeness { stars }
import ./outcome { outcome_of }
import ./picture { develop }
import ./playbill { Act }
import ./request { Cue }
import ../testing/rounds { cues_at, doze_until, kites_in, pressed, wound_at }

test "a free picture is finished by its fifth glimpse, whatever its parade's request took" {
  request = Act.all[each(0..Act.all.size)].request()
  four = pressed(Round(request, kind: :free), cues_at([1000, 2000, 3000, 4000]))
  expect four.doze.phase == :shut and pressed(four, cues_at([5000])).doze.phase == :awake
}

test "pressing on cue paints the very streaks of the target" (act: Act) {
  expect paint_on_cue(act.request()) == act.request().target()
}

test "a demonstration paints the very streaks of the target, however unevenly frames come" (
  act: Act,
  frames_ms: [u8; 3],
) {
  var round = Round(act.request(), kind: :demonstration)
  while round.doze.phase != :awake {
    for ms in frames_ms { round.advance(F64(ms) + 0.7) }
  }

  expect round.afterimage() == round.target
}

test "the parade keeps the same time at any frame rate, and waits out a long gap" {
  var fast = Round(Act.boat.request()), slow = Round(Act.boat.request())
  for _ in 0..160 { fast.advance(6.25) }
  for _ in 0..8 { slow.advance(125.0) }
  expect fast.doze.clock == 1000 and slow.doze.clock == 1000
  slow.advance(60_000.0)
  expect slow.doze.clock == 1250
}

test "a frame that comes out of order neither turns the parade back nor holds it up" {
  var round = Round(Act.boat.request())
  for elapsed_ms in [100.0, -500.0, 0.0, 100.0] { round.advance(elapsed_ms) }
  expect round.doze.clock == 200
}

test "only what opened the eyes can shut them" {
  var round = Round(Act.cottage.request())
  round.press(:pointer(1))
  round.press(:key(" "))
  round.release(:key(" "))
  round.release(:pointer(2))
  expect (round.doze.phase, round.doze.glimpses_left) == (:open, 2)
  round.release(:pointer(1))
  expect (round.doze.phase, round.doze.glimpses_left) == (:shut, 2)
}

test "a round that a click opened ignores a pointer for half a second, but never a key" {
  (clock, holder, opens) = each(
    (0, Holder.pointer(1), false),
    (500, Holder.pointer(1), false),
    (510, Holder.pointer(1), true),
    (0, Holder.key(" "), true),
  )

  var round = Round(Act.boat.request(), is_from_click: true)
  doze_until(edit round, clock)
  round.press(holder)

  // A press that was ignored stays so, however long it's held.
  doze_until(edit round, clock + (if opens { 79 } else { 1000 }))
  round.release(holder)
  expect round.doze.glimpses_left == if opens { 1 } else { 2 }
}

test "after the lids fall, it takes a new press to open them" {
  var round = Round(Act.cottage.request())
  for _ in 0..50 {
    round.press(:key(" "))
    round.advance(100.0)
  }

  expect (round.doze.phase, round.doze.glimpses_left) == (:shut, 2)
  round.release(:key(" "))
  round.press(:key(" "))
  expect (round.doze.phase, round.doze.glimpses_left) == (:open, 1)
}

fn score_after(round: Round, moments_ms: [Int]) -> Int {
  outcome_of(pressed(round, cues_at(moments_ms))).judged.overall
}

fn after_first_stare(act: Act) -> Round { pressed(Round(act.request()), cues_at([6500])) }

test "a kite that slipped by is caught by winding back, at no cost" {
  round = wound_at(Round(Act.boat.request()), 8000)
  expect (round.doze.clock, round.doze.glimpses_left) == (5000, 2)
  expect score_after(round, [6500, 14_000]) == 100
}

test "winding back leaves the flower as bright, and costs it far less than a lap does" {
  var round = after_first_stare(:flower)
  doze_until(edit round, 12_500)
  before = round.afterimage()
  round.wind_back()
  expect round.afterimage() == before and round.doze.glimpses_left == 1
  expect score_after(round, [11_500]) == 89 and stars(89) == 3
  expect score_after(after_first_stare(:flower), [29_500]) == 50
}

test "winding back stops where the latest glimpse ended" {
  round = wound_at(after_first_stare(:boat), 8000)
  expect (round.doze.clock, round.doze.glimpses_left) == (6579, 1)
  expect wound_at(round, 0) == round
  expect kites_in(round.afterimage()) == "yellow moon, yellow star"
  expect score_after(round, [14_000]) == 99
}

test "winding back ten times costs only the fading" {
  expect score_after(wound_at(after_first_stare(:boat), 15_000, times: 10), [14_000]) == 94
}

test "a target that took winding back is painted by the player's controls, and by a demonstration" {
  seen =
    pressed(wound_at(after_first_stare(:boat), each(7000, 15_000), times: 3), cues_at([14_000]))
  cues = seen.doze.impressions.map(it => Cue.from_impression(it))
  request = Request { ..seen.request, cues }
  expect request.target() == seen.afterimage() and paint_on_cue(request) == seen.afterimage()

  var shown = Round(request, kind: :demonstration)
  while shown.doze.phase != :awake { shown.advance(16.7) }
  expect shown.afterimage() == seen.afterimage()
}

test "winding back does nothing to a stare, a demonstration or a finished picture" {
  var round = Round(Act.boat.request(), kind: each(RoundKind.attempt, RoundKind.demonstration))
  doze_until(edit round, 5000)
  round.press(:key(" "))
  round.advance(200.0)
  expect wound_at(round, 0) == round

  round.release(:key(" "))
  round.advance(200.0)
  round.wake()
  expect wound_at(round, 0) == round
}

type Step = press(Bool) | release(Bool) | look_away | wind_back | wait(u8)

fn holder_for(is_key: Bool) -> Holder {
  if is_key { :key(" ") } else { :pointer(1) }
}

test "whatever a player does, each opening costs one glimpse, and no pixel brightens in the dark" (
  steps: [Step; 8],
) {
  set_time_limit(120s)

  var round = Round(Act.lighthouse.request()), openings = 0
  for step in steps {
    was_open = round.doze.phase == :open
    before = develop(round.afterimage())
    match step {
      :press(is_key) => round.press(holder_for(is_key))
      :release(is_key) => round.release(holder_for(is_key))
      :look_away => round.release_all()
      :wind_back => round.wind_back()
      :wait(frames) => {
        for _ in 0..frames { round.advance(25.0) }
      }
    }

    if was_open { continue }
    if round.doze.phase == :open {
      openings += 1
    } else {
      for i, now in develop(round.afterimage()).pixels {
        then = before.pixels[i]
        expect now.red <= then.red and now.green <= then.green and now.blue <= then.blue
      }
    }
  }

  expect round.doze.glimpses_left == 5 - openings
}

// Plays a round by its rules alone, with no page, and reads what came of it.
import ../rules/album { Keepsake }
import ../rules/doze { Stare, tick_ms }
import ../rules/outcome { Outcome, free_picture, outcome_of }
import ../rules/parade { Streak }
import ../rules/playbill { Act }
import ../rules/request { Cue, Request }
import ../rules/round { Round }

pub fn cue_at(at: Int, stare: Stare = 80) -> Cue { Cue { at, stare } }

// A full stare at each of these times.
pub fn cues_at(moments_ms: [Int]) -> List<Cue> { moments_ms.map(at => cue_at(at)) }

// Plays by the player's controls, without the prompter that made the target, and then finishes.
pub fn play(request: Request, presses: [Cue]) -> Outcome {
  var round = pressed(Round(request), presses)
  round.wake()
  outcome_of(round)
}

// The round as the last of these glimpses leaves it.
pub fn pressed(take round: Round, presses: [Cue]) -> Round {
  for press in presses {
    wind_back_by(edit round, press.winding())
    doze_until(edit round, press.at)
    round.press(:key(" "))
    for _ in 1..press.stare { round.advance(F64(tick_ms)) }
    round.release(:key(" "))
  }

  round
}

pub fn doze_until(edit round: Round, clock: Int) {
  while round.doze.clock < clock { round.advance(F64(tick_ms)) }
}

// For use as a wait begins. The odd ticks go first, which isn't the prompter's way.
fn wind_back_by(edit round: Round, ticks: Int) {
  if ticks == 0 { return }
  doze_until(edit round, round.doze.clock + ticks % 300 * tick_ms)
  round.wind_back()
  doze_until(edit round, round.doze.clock + ticks / 300 * 3000)
  for _ in 0..ticks / 300 { round.wind_back() }
}

// Winds back each time that the clock reaches `at`.
pub fn wound_at(take round: Round, at: Int, times: Int = 1) -> Round {
  for _ in 0..times {
    doze_until(edit round, at)
    round.wind_back()
  }

  round
}

pub fn paint_freely(act: Act, moments_ms: [Int], then_wait_ms: Int = 0) -> Keepsake {
  var round = pressed(Round(act.request(), kind: :free), cues_at(moments_ms))
  for _ in 0..then_wait_ms / tick_ms { round.advance(F64(tick_ms)) }
  round.wake()
  nonblank_picture(round)
}

pub fn nonblank_picture(round: Round) -> Keepsake {
  free_picture(round) else panic("the picture is blank")
}

pub fn kites_in(streaks: [Streak]) -> Text {
  streaks.map(it => "{it.dye.leaves} {it.shape.name}").sorted().join(", ")
}

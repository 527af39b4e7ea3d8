import ./likeness { stars }
import ./parade { Streak, stage_half_width }
import ./request { Cue }
import ./round { play }
import ./sight

fn score(request: Request, presses: [Cue]) -> likeness.Percent {
  play(request, presses).judged.overall
}

fn is_wholly_in_view(streak: Streak) -> Bool {
  scale = streak.size / 100.0
  streak.shape.stencil().outlines.all(outline => outline.all(point => {
    (streak.y + point.y * scale).abs() < sight.reach_at(streak.x + point.x * scale)
  }))
}

pub fn expect_fair(request: Request, plan: Plan) {
  expect score(request, request.cues) == 100

  // The target has just the kites that were planned, and none of them is cut off.
  planned = plan.tableaus.flat_map(tableau => tableau.kites.map(it => (it.shape, it.dye)))
  expect request.target().map(streak => (streak.shape, streak.dye)) == planned
  expect request.target().filter(streak => not is_wholly_in_view(streak)) == []

  // No two kites look alike, so one catch can never count for two parts.
  looks = request.parade.kites.map(it => (it.shape, it.dye, it.size))
  expect Set.of(looks).size == looks.size

  // No kite is on the stage as it jumps back to the start.
  parade = request.parade
  for it in parade.kites {
    for clock in [it.due + parade.lap_ms / 2 - 1, it.due + parade.lap_ms / 2] {
      expect parade.x_of(it, clock).abs() > F64(stage_half_width + it.size / 2)
    }
  }
}

test "every target can be painted exactly from its own parade" {
  for act in Act.all { expect_fair(act.request(), act.plan()) }
}

test "every color that a wish names is in its target" {
  for act in Act.all {
    colors = act.request().target().map(streak => Text(streak.dye.leaves))
    for color in ["red", "yellow", "green", "blue", "violet", "aqua", "white"] {
      is_mixed = act == :flower and color == "yellow"
      if act.plan().wish.lower_ascii().contains(color) { expect colors.has(color) != is_mixed }
    }
  }
}

fn score_when_late(request: Request, late_ms: Int) -> likeness.Percent {
  score(request, request.cues.map(cue => Cue { ..cue, at: cue.at + late_ms }))
}

test "a human slip still earns three stars, and a whole second earns none" {
  for act in Act.all {
    expect stars(score_when_late(act.request(), 20)) == 3
    expect stars(score_when_late(act.request(), 1000)) == 0
  }
}

test "a twentieth of a second late earns three stars, or two among the quick fish" {
  for act in Act.all {
    expect stars(score_when_late(act.request(), 50)) == if act == :reef { 2 } else { 3 }
  }
}

test "order matters: the cat before the moon is a worse likeness" {
  expect score(Act.cat.request(), [Cue { at: 5000, stare: 80 }, Cue { at: 13_000, stare: 80 }]) < 80
}

test "a stare's length matters: mountains at full strength are a worse likeness" {
  request = Act.mountains.request()
  expect score(request, request.cues.map(cue => Cue { ..cue, stare: 80 })) < 80
}

import ./likeness { stars }
import ./request { Cue }
import ../testing/parades { expect_fair }
import ../testing/rounds { play }

fn score(request: Request, presses: [Cue]) -> likeness.Percent {
  play(request, presses).judged.overall
}

test "every target can be painted exactly from its own parade" {
  for act in Act.all { expect_fair(act.request(), act.plan()) }
}

test "every color that a wish names is in its target" {
  for act in Act.all {
    colors = act.request().target().map(streak => Text(streak.dye.leaves))
    for color in ["red", "yellow", "green", "blue", "violet", "aqua", "white"] {
      is_mixed = act == :flower and color == "yellow"
      if act.plan().wish.lower_ascii().contains(color) { expect colors.has(color) != is_mixed }
    }
  }
}

fn score_when_late(request: Request, late_ms: Int) -> likeness.Percent {
  score(request, request.cues.map(cue => Cue { ..cue, at: cue.at + late_ms }))
}

test "a human slip still earns three stars, and a whole second earns none" {
  for act in Act.all {
    expect stars(score_when_late(act.request(), 20)) == 3
    expect stars(score_when_late(act.request(), 1000)) == 0
  }
}

test "a twentieth of a second late earns three stars, or two among the quick fish" {
  for act in Act.all {
    expect stars(score_when_late(act.request(), 50)) == if act == :reef { 2 } else { 3 }
  }
}

test "order matters: the cat before the moon is a worse likeness" {
  expect score(Act.cat.request(), [Cue { at: 5000, stare: 80 }, Cue { at: 13_000, stare: 80 }]) < 80
}

test "a stare's length matters: mountains at full strength are a worse likeness" {
  request = Act.mountains.request()
  expect score(request, request.cues.map(cue => Cue { ..cue, stare: 80 })) < 80
}

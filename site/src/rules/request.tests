import ./playbill { Act }

fn rehearse(cues: [(Int, Stare)]) -> List<(Int, Stare)> {
  request = Request { ..Act.boat.request(), cues: cues.map(((at, stare)) => Cue { at, stare }) }
  request.rehearsal().map(impression => (impression.from, impression.stare))
}

test "a cue gets just the stare that it asks for, from a tap to the longest" {
  stare: Stare = each(1, 2, 80, 400)
  expect rehearse([(6500, stare)]) == [(6500, stare)]
}

test "a cue that has already passed is taken as soon as the eyes can open" {
  expect rehearse([(-50, 80), (1000, 80), (1000, 80), (20, 80)])
    == [(0, 80), (1009, 80), (1088, 80), (1167, 80)]
}

test "a cue can begin just as the one before ends, as a player's glimpse can" {
  cues: List<(Int, Stare)> = [(3000, 80), (3079, 1), (3079, 1), (3079, 400), (3478, 80)]
  expect rehearse(cues) == cues
}

test "a cue that winds back is met as if it didn't, but what came before has faded for longer" {
  (ticks, at): (Winding, Int) = (each(1, 299, 300, 301, 1000), each(6579, 7009, 14_009))
  first = Cue { at: 6500, stare: 80 }
  wound = Request { ..Act.boat.request(), cues: [first, Cue { at, stare: 80, wound_ticks: ticks }] }
  waited = Request { ..wound, cues: [first, Cue { at: at + 10 * ticks, stare: 80 }] }
  expect wound.rehearsal()
    == [waited.rehearsal()[0], Impression { from: at, stare: 80, wound_ticks: ticks }]
}

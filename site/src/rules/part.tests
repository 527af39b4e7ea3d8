import ./doze { Impression, Stare }
import ./picture { develop }
import ./playbill { Act }
import ./request { Request }
import ./surprise
import ../testing/samples { still_sun }

const sun = Part { streaks: [still_sun] }

test "a part needs a fifth of its strength, which stares add to and fading takes from" {
  expect sun.is_in([Streak { ..still_sun, stare: 16 }])
  expect not sun.is_in([Streak { ..still_sun, stare: 15 }])
  expect sun.is_in([Streak { ..still_sun, stare: 8 }; 2])
  expect not sun.is_in([Streak { ..still_sun, stare: 400, freshness: 199_999 }])
}

test "a part has to come within an eighth of the eye's width, at some time in the stare" {
  side = each(-1.0, 1.0)
  too_far = Streak { ..still_sun, x: still_sun.x + side * 91.0 }
  expect not sun.is_in([too_far])
  expect sun.is_in([Streak { ..too_far, x: too_far.x - side }])
  expect sun.is_in([Streak { ..too_far, drift: -side / 10.0 }])
}

test "a stare counts only while the kite's middle is inside the eye" {
  // At this height, the eye's edge is 315.3 from its middle.
  near_the_edge = Part { streaks: [Streak { ..still_sun, x: 260.0 }] }
  leaving = Streak { ..still_sun, x: 300.0, drift: 1.0 }
  expect near_the_edge.is_in([leaving])
    and not near_the_edge.is_in([Streak { ..leaving, x: 301.0 }])
}

test "a kite that flies far above or below a part's place doesn't count" {
  expect not sun.is_in([Streak { ..still_sun, y: still_sun.y + each(-91.0, 200.0) }])
}

test "a strong catch that's far away doesn't help a faint one that's near" {
  expect not sun.is_in([Streak { ..still_sun, stare: 1 }, Streak { ..still_sun, x: -100.0 }])
}

test "no other kite can stand in for a part's" {
  expect not sun.is_in([Streak { ..still_sun, dye: :red }])
  expect not sun.is_in([Streak { ..still_sun, shape: :moon }])
  expect not sun.is_in([Streak { ..still_sun, size: 50.0 }])
}

test "a part needs all of its kites" {
  pair = Part { streaks: [still_sun, Streak { ..still_sun, shape: :moon }] }
  expect pair.is_in(pair.streaks) and not pair.is_in([still_sun]) and not pair.is_in([])
}

fn light_of(kite: Streak, streaks: [Streak]) -> Int {
  develop(streaks.filter(it => (it.shape, it.dye, it.size) == (kite.shape, kite.dye, kite.size)))
    .light()
}

// The least that can count is a fifth of a kite's strength, on the quarter of it that's in the eye.
fn expect_found_kites_to_show(request: Request, stare: Stare) {
  for i, part in request.parts() {
    for wanted in part.streaks {
      least = light_of(wanted, part.streaks) / 20
      for slip_ms in -900..=900 by 60 {
        picture = request.parade.glimpse(Impression { from: request.cues[i].at + slip_ms, stare })
        if part.is_in(picture) { expect light_of(wanted, picture) >= least }
      }
    }
  }
}

test "however early, late or long a glimpse is, a part that's found has left light for each kite" {
  set_time_limit(120s)

  stare: Stare = each(17, 80, 400)
  for act in Act.all { expect_found_kites_to_show(act.request(), stare) }
  for seed in 0..3 {
    expect_found_kites_to_show(surprise.request_for(seed), stare)
  }
}

test "a clear kite began with a sixteenth of the eye's width to spare on each side" {
  // At this height, the eye's edge is 315.3 from its middle.
  side = each(-1.0, 1.0)
  expect is_clear(Streak { ..still_sun, x: side * 270.0, drift: side / 10.0 })
  expect not is_clear(Streak { ..still_sun, x: side * 271.0, drift: -side })
  expect not is_clear(Streak { ..still_sun, x: 0.0, y: side * 219.0 })
}

test "a clear kite has a tenth of a fresh, full stare, however it came to be weaker" {
  expect is_clear(Streak { ..still_sun, stare: 8 })
    and not is_clear(Streak { ..still_sun, stare: 7 })
  expect is_clear(Streak { ..still_sun, stare: 400, freshness: 100_000 })
  expect not is_clear(Streak { ..still_sun, stare: 400, freshness: 99_999 })
  expect not is_clear(Streak { ..still_sun, x: 270.0, drift: 7.0 })
}

import ./picture { still_sun }

const sun = Part { streaks: [still_sun] }

test "a part needs a fifth of its strength, which stares add to and fading takes from" {
  expect sun.is_in([Streak { ..still_sun, stare: 16 }])
  expect not sun.is_in([Streak { ..still_sun, stare: 15 }])
  expect sun.is_in([Streak { ..still_sun, stare: 8 }; 2])
  expect not sun.is_in([Streak { ..still_sun, stare: 400, freshness: 199_999 }])
}

test "a part has to come within an eighth of the eye's width, at some time in the stare" {
  side = each(-1.0, 1.0)
  too_far = Streak { ..still_sun, x: still_sun.x + side * 91.0 }
  expect not sun.is_in([too_far])
  expect sun.is_in([Streak { ..too_far, x: too_far.x - side }])
  expect sun.is_in([Streak { ..too_far, drift: -side / 10.0 }])
}

test "a kite that flies far above or below a part's place doesn't count" {
  expect not sun.is_in([Streak { ..still_sun, y: still_sun.y + each(-91.0, 200.0) }])
}

test "a strong catch that's far away doesn't help a faint one that's near" {
  expect not sun.is_in([Streak { ..still_sun, stare: 1 }, Streak { ..still_sun, x: -100.0 }])
}

test "no other kite can stand in for a part's" {
  expect not sun.is_in([Streak { ..still_sun, dye: :red }])
  expect not sun.is_in([Streak { ..still_sun, shape: :moon }])
  expect not sun.is_in([Streak { ..still_sun, size: 50.0 }])
}

test "a part needs all of its kites" {
  pair = Part { streaks: [still_sun, Streak { ..still_sun, shape: :moon }] }
  expect pair.is_in(pair.streaks) and not pair.is_in([still_sun]) and not pair.is_in([])
}

import ../testing/parades { expect_fair }

test "every surprise can be painted exactly, and its wish says what's in it" (seed: Int) {
  set_time_limit(120s)

  made_up = request_for(seed)
  expect_fair(made_up, plan_for(seed))
  for streak in made_up.target() {
    expect made_up.wish.contains(" {streak.dye.leaves} {streak.shape.name}")
  }
}

expect describe(kite(:red, :moon, 1, (0, 0), 1), "A") == "An aqua moon"
expect describe(kite(:teal, :boat, 1, (0, 0), 1), "a") == "a red boat"

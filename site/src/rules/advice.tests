import ./doze { Stare }
import ./playbill { Act }
import ./request { Cue }
import ./round { play }

fn stare_at(at: Int, ticks: Stare = 80) -> Cue { Cue { at, stare: ticks } }

const no_moon = "It's missing the yellow moon and the yellow star. "

test "a boat with no moon is half a picture" {
  outcome = play(Act.boat.request(), [stare_at(14_000)])
  expect outcome.judged.overall == 50
  expect outcome.advice.starts_with(no_moon)
}

test "a moon that can't be made out is missing" {
  outcome = play(Act.boat.request(), [stare_at(6500, ticks: 1), stare_at(14_000)])
  expect outcome.judged.overall == 50
  expect outcome.advice.starts_with(no_moon)
}

test "four parts of five stop short of three stars" {
  outcome = play(Act.lighthouse.request(), [6000, 12_500, 24_500, 31_000].map(at => stare_at(at)))
  expect outcome.judged.overall == 79
  expect outcome.advice.starts_with("It's missing the white boat. ")
}

test "a part that's a fifth of a second late, or a lap late, isn't missing" {
  late = play(Act.boat.request(), [stare_at(6700), stare_at(14_200)])
  expect late.judged.overall == 70 and not late.advice.contains("missing")
  expect stars(play(Act.boat.request(), [stare_at(6500), stare_at(32_000)]).judged.overall) == 3
}

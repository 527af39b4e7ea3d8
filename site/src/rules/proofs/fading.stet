// The same glimpses, with the same waits between them, always fade to the same strengths.
part of doze

proof fn fade_together(ticks: Int, freshness: Int) {
  claim faded_for(ticks, freshness * 3999 / 4000) == faded_for(ticks, freshness) * 3999 / 4000
  decreases ticks

  if ticks > 0 { fade_together(ticks - 1, freshness) }
}

proof fn all_fade_together(impressions: [Impression]) {
  claim every i in 1..impressions.size { fade_in_step(impressions[i - 1], impressions[i]) }

  prove every i in 1..impressions.size { fade_in_step(impressions[i - 1], impressions[i]) } by {
    fade_together(ticks_between(impressions[i - 1], impressions[i]), impressions[i].freshness)
  }
}

spec fn fade_in_step(earlier: Impression, later: Impression) -> Bool {
  ticks = ticks_between(earlier, later)
  faded_for(ticks, later.freshness * 3999 / 4000) == faded_for(ticks, later.freshness) * 3999 / 4000
}

// The same stares, each `by_ms` sooner.
pub spec fn are_sooner(sooner: [Impression], later: [Impression], by_ms: Int) -> Bool {
  sooner.size == later.size and every i in 0..later.size {
    sooner[i].from == later[i].from - by_ms and sooner[i].stare == later[i].stare
  }
}

// Each wait was wound back as far, or else both were for so long that nothing was left.
pub spec fn are_wound_alike(some_way: [Impression], other_way: [Impression]) -> Bool {
  some_way.size == other_way.size and every i in 1..some_way.size {
    min(some_way[i].wound_ticks, ticks_to_vanish) == min(other_way[i].wound_ticks, ticks_to_vanish)
  }
}

pub proof fn fade_alike(sooner: [Impression], later: [Impression], by_ms: Int, first: Int) {
  require are_as_left(sooner) and are_as_left(later) and are_sooner(sooner, later, by_ms)
  require are_wound_alike(sooner, later) and 0 <= first <= later.size
  claim every i in first..later.size { sooner[i].freshness == later[i].freshness }
  decreases later.size - first

  if first < later.size { fade_alike(sooner, later, by_ms, first + 1) }
  if first + 1 < later.size and later[first + 1].wound_ticks >= ticks_to_vanish {
    vanishes(ticks_between(sooner[first], sooner[first + 1]), sooner[first + 1].freshness)

    // The two waits may differ, but nothing is left after either.
    vanishes(ticks_between(later[first], later[first + 1]), later[first + 1].freshness)
  }
}

proof fn vanishes(ticks: Int, freshness: Freshness) {
  require ticks >= ticks_to_vanish
  claim faded_for(ticks, freshness) == 0

  vanishes_from(250, ticks, freshness)
}

// A level is 4000 of freshness. About a third of the levels go in each 2000 ticks, and the last
// goes in 4000.
spec fn ticks_to_lose(levels: Int) -> Int {
  claim result >= 4000
  decreases levels

  if levels <= 1 { 4000 } else { 2000 + ticks_to_lose((2 * levels + 1) / 3) }
}

proof fn vanishes_from(levels: Int, ticks: Int, freshness: Int) {
  require 0 <= freshness <= 4000 * levels and ticks >= ticks_to_lose(levels)
  claim faded_for(ticks, freshness) == 0
  decreases levels

  if levels <= 1 {
    fades_steadily(0, ticks, freshness)
  } else {
    left = (2 * levels + 1) / 3
    fades_steadily(left, 2000, freshness)
    vanishes_from(left, ticks - 2000, faded_for(2000, freshness))
    fades_in_turn(2000, ticks - 2000, freshness)
  }
}

// Above any level, each tick takes more than that level's number.
proof fn fades_steadily(level: Int, ticks: Int, freshness: Int) {
  require level >= 0 and ticks >= 0 and freshness >= 0
  claim 0 <= faded_for(ticks, freshness) <= max(4000 * level, freshness - ticks * (level + 1))
  decreases ticks

  if ticks > 0 { fades_steadily(level, ticks - 1, freshness) }
}

proof fn fades_in_turn(first: Int, then: Int, freshness: Int) {
  require first >= 0 and then >= 0
  claim faded_for(first + then, freshness) == faded_for(then, faded_for(first, freshness))
  decreases then

  if then > 0 { fades_in_turn(first, then - 1, freshness) }
}

// The same glimpses, with the same waits between them, always fade to the same strengths.
part of doze

proof fn fade_together(ticks: Int, freshness: Int) {
  claim faded_for(ticks, freshness * 3999 / 4000) == faded_for(ticks, freshness) * 3999 / 4000
  decreases ticks

  if ticks > 0 { fade_together(ticks - 1, freshness) }
}

proof fn all_fade_together(impressions: [Impression]) {
  claim every i in 1..impressions.size { fade_in_step(impressions[i - 1], impressions[i]) }

  prove every i in 1..impressions.size { fade_in_step(impressions[i - 1], impressions[i]) } by {
    fade_together(ticks_between(impressions[i - 1], impressions[i]), impressions[i].freshness)
  }
}

spec fn fade_in_step(earlier: Impression, later: Impression) -> Bool {
  ticks = ticks_between(earlier, later)
  faded_for(ticks, later.freshness * 3999 / 4000) == faded_for(ticks, later.freshness) * 3999 / 4000
}

// The same stares, each `by_ms` sooner.
pub spec fn are_sooner(sooner: [Impression], later: [Impression], by_ms: Int) -> Bool {
  sooner.size == later.size and every i in 0..later.size {
    sooner[i].from == later[i].from - by_ms and sooner[i].stare == later[i].stare
  }
}

pub proof fn fade_alike(sooner: [Impression], later: [Impression], by_ms: Int, first: Int) {
  require are_as_left(sooner) and are_as_left(later) and are_sooner(sooner, later, by_ms)
  require 0 <= first <= later.size
  claim every i in first..later.size { sooner[i].freshness == later[i].freshness }
  decreases later.size - first

  if first < later.size { fade_alike(sooner, later, by_ms, first + 1) }
}

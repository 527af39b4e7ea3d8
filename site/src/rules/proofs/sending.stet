// What a sender saw is what their friend is asked for, and the friend can paint it.
part of link

// `seen` is what the sender's last glimpse left, however the picture faded after that. The other
// conditions are what `free_picture` and `send` claim of their results.
pub proof fn the_target_is_what_the_sender_saw(
  seen: [Impression],
  picture: Keepsake,
  sent: Request,
) {
  require are_as_left(seen)
  require picture.cues == seen.map(it => Cue.from_impression(it))
  require picture.cues is some(kept) and are_laps_sooner(sent.cues, kept, sent.parade.lap_ms)
  require are_pressable(sent.cues) and sent.target() returns _ and sent.rehearsal() returns _
  claim identical(sent.target(), seen.flat_map(it => sent.parade.trails(it)))

  acted = sent.rehearsal()
  laps = seen[0].from / sent.parade.lap_ms

  // A cue is met within a tick, and these fall on whole ticks, so they're met exactly.
  cues_are_met_exactly(acted, sent.cues, acted.size)
  doze.fade_alike(acted, seen, laps * sent.parade.lap_ms, 0)
  laps_look_alike(sent.parade, acted, seen, laps)
}

proof fn cues_are_met_exactly(acted: [Impression], cues: [Cue], count: Int) {
  require 0 <= count <= acted.size and acted.size == cues.size
  require are_as_left(acted) and are_pressable(cues)
  require every i in 0..acted.size {
    opens_on_cue(acted, cues, i) and acted[i].stare == cues[i].stare
  }

  claim every i in 0..count { acted[i].from == cues[i].at }

  if count > 0 { cues_are_met_exactly(acted, cues, count - 1) }
}

proof fn laps_look_alike(parade: Parade, sooner: [Impression], later: [Impression], laps: Int) {
  require are_sooner(sooner, later, laps * parade.lap_ms)
  require every i in 0..later.size { sooner[i].freshness == later[i].freshness }
  claim identical(sooner.flat_map(it => parade.trails(it)), later.flat_map(it => parade.trails(it)))

  prove every i in 0..later.size {
    identical(parade.trails(sooner[i]), parade.trails(later[i]))
  } by {
    a_lap_looks_alike(parade, sooner[i], later[i], laps)
  }
}

proof fn a_lap_looks_alike(parade: Parade, sooner: Impression, later: Impression, laps: Int) {
  require sooner.from == later.from - laps * parade.lap_ms
  require sooner.stare == later.stare and sooner.freshness == later.freshness
  claim identical(parade.trails(sooner), parade.trails(later))

  prove every kite in parade.kites {
    identical(parade.place_of(kite, sooner.from), parade.place_of(kite, later.from))
  } by {
    whole_laps_change_nothing(later.from - kite.due + parade.lap_ms / 2, laps, parade.lap_ms)
  }

  proof filter_same(
    parade.kites,
    kite => parade.is_seen(kite, sooner),
    kite => parade.is_seen(kite, later),
  )

  seen = parade.kites.filter(kite => parade.is_seen(kite, later))
  proof map_same(seen, kite => parade.trail(kite, sooner), kite => parade.trail(kite, later))
}

proof fn whole_laps_change_nothing(time: Int, laps: Int, lap_ms: Int) {
  require lap_ms > 0
  claim (time - laps * lap_ms).floor_mod(lap_ms) == time.floor_mod(lap_ms)
}

// `paint_on_cue` uses nothing but the player's own controls.
pub proof fn any_link_can_be_matched(code: Str, round: Round) {
  require identical(open(code), some(round.request))
  require round.kind != :free and identical(round.target, round.request.target())
  require identical(round.afterimage(), paint_on_cue(round.request))
  claim if outcome_of(round) returns outcome { outcome.judged.overall == 100 }
}

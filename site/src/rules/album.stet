// The pictures that a player has kept, and their best likeness for each request.
import json { Json }
import ./likeness { Likeness, Percent, stars }
import ./parade { Streak }
import ./playbill { Act }

// A keepsake has its own streaks, so it looks the same even if its parade is later changed.
pub data Keepsake { request: Text, wish: Text, judged: Likeness, streaks: List<Streak> }

pub Keepsake is Json

pub type Album {
  // Pictures are numbered from 1 as they're painted, and a number is never used again.
  pub readonly keepsakes: Map<Int, Keepsake> = Map(),
  last_number: Int = 0,
  best: Map<Text, Percent> = Map(),
}
  claim every number, _ in @keepsakes { number <= @last_number }

pub Album is Json

pub fn Album.new() -> Album { Album {} }

pub fn Album.best_for(self, request: Str) -> Percent? { @best.get(request) }

pub fn Album.keep(edit self, keepsake: Keepsake) {
  // A new picture never replaces an old one, and a bad try never lowers a best.
  claim @keepsakes.get(@last_number) is some(kept) and identical(kept, keepsake)
  claim every number, _ in old @keepsakes {
    identical(@keepsakes.get(number), old @keepsakes.get(number))
  }

  claim every request, best in old @best { @best.get(request) is some(now) and now >= best }

  @last_number += 1
  @keepsakes[@last_number] = keepsake
  @best[keepsake.request] = max(keepsake.judged.overall, @best_for(keepsake.request) else 0)
}

// The stars that the picture earned stay.
pub fn Album.take_down(edit self, number: Int) { _ = @keepsakes.swap_remove(number) }

pub fn Album.put_back(edit self, number: Int, keepsake: Keepsake) {
  if number <= @last_number and not @keepsakes.has(number) { @keepsakes[number] = keepsake }
}

pub fn Album.newest_first(self) -> List<Int> { @keepsakes.keys().sorted().reversed() }

fn Album.stars_for(self, act: Act) -> Int { stars(@best_for(act.name) else 0) }

pub fn Album.star_count(self) -> Int { Act.all.sum(act => @stars_for(act)) }

// The first of the requests that have the fewest stars.
pub fn Album.suggested_act(self) -> Act {
  Act.all.min_by(act => (@stars_for(act), Int(act))) else panic("there are no acts")
}

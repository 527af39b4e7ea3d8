// The pictures that a player has kept, and their best likeness for each request.
import json { Json }
import ./lack { Shortfall }
import ./likeness { Likeness, Percent, stars }
import ./parade { Streak }
import ./playbill { Act }
import ./request { Cue }
import ./title { Title, untitled }

// A keepsake has its own streaks, so it looks the same even if its parade is later changed.
pub data Keepsake {
  request: Text,
  wish: Text,
  judged: Likeness,
  streaks: List<Streak>,
  // This is none if it has every part, or was saved before these were kept.
  shortfall: Shortfall? = none,
  // Only a free picture has these. Its `request` just names its parade, and its `wish` is its
  // title.
  cues: List<Cue>? = none,
}

// Galleries were saved with this name, so it has to stay.
pub Keepsake is Json { cues as "glimpses" }

// A free picture has no figures. But a tab that still runs an older page would take the whole album
// for damaged if these were left out, and save over it.
const unjudged = Likeness { overall: 0, position: 0, color: 0, strength: 0 }

pub fn Keepsake.free(parade_name: Str, streaks: List<Streak>, cues: List<Cue>) -> Keepsake {
  Keepsake { request: parade_name, wish: untitled, judged: unjudged, streaks, cues }
}

pub fn Keepsake.is_free(self) -> Bool { @cues is not none }

// Whether these are one free picture, whatever it's called.
pub fn Keepsake.is_same_free_picture(self, other: Keepsake) -> Bool {
  @is_free() and self == Keepsake { ..other, wish: @wish }
}

pub type Album {
  // Pictures are numbered from 1 as they're painted, and a number is never used again.
  pub readonly keepsakes: Map<Int, Keepsake> = Map(),
  last_number: Int = 0,
  best: Map<Text, Percent> = Map(),
}
  claim every number, _ in @keepsakes { number <= @last_number }
  // Nothing that's done to an album loses a player's stars, or frees a number for another picture.
  claim every method {
    every request, best in old @best { @best.get(request) is some(now) and now >= best }
  }
  claim every method { @last_number >= old @last_number }
  // The only ways to lose or change a picture are to take it down, and to retitle it.
  claim every method except [take_down, retitle] {
    every number, _ in old @keepsakes {
      identical(@keepsakes.get(number), old @keepsakes.get(number))
    }
  }

pub Album is Json

pub fn Album.new() -> Album { Album {} }

pub fn Album.best_for(self, request: Str) -> Percent? { @best.get(request) }

// Returns the picture's number.
pub fn Album.keep(edit self, keepsake: Keepsake) -> ignorable Int {
  // The picture hangs under a new number, so it replaces no other.
  claim result == @last_number
  claim @last_number == old @last_number + 1 and differ_only_at(@last_number, old self, self)
  claim @keepsakes.get(@last_number) is some(kept) and identical(kept, keepsake)

  // A first or a better score becomes its request's best, and no other best changes.
  claim if keepsake.is_free() {
    identical(@best, old @best)
  } else if (old self).best_for(keepsake.request) is some(best)
      and best >= keepsake.judged.overall {
    @best_for(keepsake.request) == best
  } else {
    @best_for(keepsake.request) == keepsake.judged.overall
  }

  claim every other: Text {
    other == keepsake.request or @best_for(other) == (old self).best_for(other)
  }

  @last_number += 1
  @keepsakes[@last_number] = keepsake
  if not keepsake.is_free() {
    @best[keepsake.request] = max(keepsake.judged.overall, @best_for(keepsake.request) else 0)
  }

  @last_number
}

// A number isn't enough to go by, since another tab may have started a new gallery meanwhile.
pub fn Album.retitle(edit self, number: Int, picture: Keepsake, title: Title) {
  claim if old @keepsakes.get(number) is some(hung) and hung.is_same_free_picture(picture) {
    identical(@keepsakes.get(number), some(Keepsake { ..hung, wish: title }))
  } else {
    identical(self, old self)
  }

  claim differ_only_at(number, old self, self)
  claim identical(@best, old @best) and @last_number == old @last_number

  // Whatever is asked, no picture is lost or looks different, and a judged one keeps its wish too.
  claim every any_number, before in old @keepsakes {
    @keepsakes.get(any_number) is some(after)
      and identical(after, Keepsake { ..before, wish: after.wish })
      and (before.cues is not none or after.wish == before.wish)
  }

  if edit @keepsakes.get(number) is some(hung) and hung.is_same_free_picture(picture) {
    hung.wish = title
  }
}

// The stars that the picture earned stay.
pub fn Album.take_down(edit self, number: Int) {
  claim not @keepsakes.has(number) and differ_only_at(number, old self, self)
  claim identical(@best, old @best) and @last_number == old @last_number

  _ = @keepsakes.swap_remove(number)
}

pub fn Album.put_back(edit self, number: Int, keepsake: Keepsake) {
  claim if number <= old @last_number and not old @keepsakes.has(number) {
    identical(@keepsakes.get(number), some(keepsake)) and differ_only_at(number, old self, self)
  } else {
    identical(self, old self)
  }

  claim identical(@best, old @best) and @last_number == old @last_number

  if number <= @last_number and not @keepsakes.has(number) { @keepsakes[number] = keepsake }
}

spec fn differ_only_at(number: Int, before: Album, after: Album) -> Bool {
  every other: Int {
    other == number or identical(after.keepsakes.get(other), before.keepsakes.get(other))
  }
}

pub fn Album.newest_first(self) -> List<Int> {
  claim is_permutation(result, @keepsakes.keys())
  claim every i in 1..result.size { result[i - 1] >= result[i] }

  @keepsakes.keys().sorted().reversed()
}

fn Album.stars_for(self, act: Act) -> Int { stars(@best_for(act.name) else 0) }

pub fn Album.star_count(self) -> Int { Act.all.sum(act => @stars_for(act)) }

// The first of the requests that have the fewest stars.
pub fn Album.suggested_act(self) -> Act {
  claim every act: Act { @stars_for(act) >= @stars_for(result) }
  claim every act: Act {
    Int(act) >= Int(result) or @stars_for(act) > @stars_for(result)
  }

  Act.all.min_by(act => (@stars_for(act), Int(act))) else panic("there are no acts")
}

// One nap at the carnival: when the eyes open and shut, what that costs, and what it leaves behind.
// Time passes in ticks, so the same presses give the same picture at any frame rate.

part proofs/fading

pub const tick_ms = 10

// A stare slows the parade to a tenth of its pace, or everything would smear beyond recognition.
pub const staring_tick_ms = 1

// After this many ticks an impression is as strong as it gets, and only smears further.
pub const full_stare = 80

// After this many ticks the lids fall shut by themselves.
pub const longest_stare = 400

// Winding back takes the parade back by this many ticks, if nothing stops it sooner.
pub const longest_wind = 300

pub const fully_fresh = 1_000_000

// After this many ticks, which is five minutes, nothing is left of any impression.
pub const ticks_to_vanish = 30_000

pub type Stare = Int where 1 <= it <= longest_stare
pub type Freshness = Int where 0 <= it <= fully_fresh
pub type Ticks = Int where it >= 0

// What one opening of the eyes leaves. `from` is the parade's clock as they opened.
pub data Impression {
  from: Int,
  stare: Stare = 1,
  freshness: Freshness = fully_fresh,
  // How far the parade was wound back in the wait before it. Older impressions faded for that long
  // too, though the clock doesn't show it.
  wound_ticks: Ticks = 0,
}

// An impression loses half of its strength in about 28 seconds.
fn Impression.faded(self) -> Impression {
  Impression { ..self, freshness: @freshness * 3999 / 4000 }
}

spec fn has_only_faded(earlier: Impression, later: Impression) -> Bool {
  later.from == earlier.from
    and later.stare == earlier.stare
    and later.wound_ticks == earlier.wound_ticks
    and (later.freshness < earlier.freshness or later.freshness == 0)
}

pub spec fn have_all_faded(earlier: [Impression], later: [Impression]) -> Bool {
  later.size == earlier.size and every i in 0..earlier.size { has_only_faded(earlier[i], later[i]) }
}

// These are the same impressions, and none is longer or fresher than it was.
pub spec fn adds_nothing(earlier: [Impression], later: [Impression]) -> Bool {
  later.size == earlier.size and every i in 0..earlier.size {
    later[i].from == earlier[i].from
      and later[i].stare == earlier[i].stare
      and later[i].freshness <= earlier[i].freshness
  }
}

// The last time on the parade's clock that an impression shows.
pub spec fn end_of(impression: Impression) -> Int {
  impression.from + (impression.stare - 1) * staring_tick_ms
}

// When the eyes shut after the first `count` impressions.
pub spec fn last_shut(impressions: [Impression], count: Int) -> Int {
  require 0 <= count <= impressions.size

  if count == 0 { 0 } else { end_of(impressions[count - 1]) }
}

// How far the clock is past the end of the latest glimpse, or past the start if there's been none.
pub spec fn ticks_since(impressions: [Impression], clock: Int) -> Int {
  (clock - last_shut(impressions, impressions.size)) / tick_ms
}

spec fn faded_for(ticks: Int, freshness: Int) -> Int {
  decreases ticks

  if ticks <= 0 { freshness } else { faded_for(ticks - 1, freshness) * 3999 / 4000 }
}

// The newest has faded for the `ticks` since it ended, and any other for as much longer as it ended
// before the next.
pub spec fn has_faded_on_time(impressions: [Impression], ticks: Int, i: Int) -> Bool {
  require 0 <= i < impressions.size

  impressions[i].freshness
    == if i + 1 == impressions.size {
      faded_for(ticks, fully_fresh)
    } else {
      faded_for(ticks_between(impressions[i], impressions[i + 1]), impressions[i + 1].freshness)
    }
}

spec fn ticks_between(earlier: Impression, later: Impression) -> Int {
  (later.from - end_of(earlier)) / tick_ms + later.wound_ticks + later.stare - 1
}

// These are a doze's impressions just as its last glimpse left them.
pub spec fn are_as_left(impressions: [Impression]) -> Bool {
  impressions.size > 0 and every i in 0..impressions.size {
    wait_ms = impressions[i].from - last_shut(impressions, i)
    wait_ms >= 0 and wait_ms % tick_ms == 0 and has_faded_on_time(impressions, 0, i)
  }
}

// Once the dozer is awake, the picture is finished and nothing changes it.
pub type Phase = shut | open | awake

pub type Doze {
  pub readonly allowance: Int,
  pub readonly glimpses_left: Int,
  pub readonly phase: Phase = :shut,
  // How far the parade has come, in milliseconds.
  pub readonly clock: Int = 0,
  // How far it has been wound back since the latest glimpse.
  pub readonly wound_ticks: Ticks = 0,
  pub readonly impressions: List<Impression> = [],
}
  // Each glimpse is either unspent, or has left exactly one impression.
  claim @glimpses_left >= 0 and @glimpses_left + @impressions.size == @allowance
  // Nobody is left asleep with nothing to do.
  claim if @phase == :shut { @glimpses_left > 0 }
  claim if @phase == :open { @impressions.size > 0 }
  // An older impression is never fresher than a newer one.
  claim every i in 1..@impressions.size {
    @impressions[i - 1].freshness <= @impressions[i].freshness
  }
  // Impressions show moments that have really passed, one after another, and open eyes see the
  // present one.
  claim @clock >= 0
  claim every it in @impressions { 0 <= it.from and end_of(it) <= @clock }
  claim every i in 1..@impressions.size { end_of(@impressions[i - 1]) <= @impressions[i].from }
  claim if @phase == :open { end_of(@impressions[@impressions.size - 1]) == @clock }
  claim if @phase == :open { @wound_ticks == 0 }
  // Shut eyes wait whole ticks, and how far an impression has faded depends only on the time that
  // has passed since, whether or not it was then wound back.
  claim (@clock - last_shut(@impressions, @impressions.size)) % tick_ms == 0
  claim every i in 0..@impressions.size {
    (@impressions[i].from - last_shut(@impressions, i)) % tick_ms == 0
  }
  claim every i in 0..@impressions.size {
    has_faded_on_time(@impressions, ticks_since(@impressions, @clock) + @wound_ticks, i)
  }
  // Whatever is done to a doze, just an opening spends a glimpse, and shut eyes gain nothing.
  claim every method { spends_one_for_each_opening(old self, self) }
  claim every method { adds_nothing_in_the_dark(old self, self) }

pub spec fn spends_one_for_each_opening(before: Doze, after: Doze) -> Bool {
  has_opened = before.phase != :open and after.phase == :open
  after.allowance == before.allowance
    and after.glimpses_left == before.glimpses_left - (if has_opened { 1 } else { 0 })
}

pub spec fn adds_nothing_in_the_dark(before: Doze, after: Doze) -> Bool {
  before.phase == :open
    or after.phase == :open
    or adds_nothing(before.impressions, after.impressions)
}

pub fn Doze.new(glimpses: Int) -> Doze {
  require glimpses > 0
  claim result.glimpses_left == glimpses and result.phase == :shut
  claim result.clock == 0 and result.wound_ticks == 0 and result.impressions.is_empty()

  Doze { allowance: glimpses, glimpses_left: glimpses }
}

pub fn Doze.open_eyes(edit self) {
  claim if old @phase == :shut {
    @phase == :open
      and @glimpses_left == old @glimpses_left - 1
      and @impressions
        == old @impressions + [Impression { from: @clock, wound_ticks: old @wound_ticks }]
  } else {
    identical(self, old self)
  }

  if @phase != :shut { return }
  @phase = :open
  @glimpses_left -= 1
  @impressions.push(Impression { from: @clock, wound_ticks: @wound_ticks })
  @wound_ticks = 0
}

// Shutting the eyes on the last glimpse finishes the picture.
pub fn Doze.shut_eyes(edit self) {
  claim identical(self, Doze { ..old self, phase: @phase })
  claim @phase != :open
  claim (@phase == :awake) == (old @phase == :awake or @glimpses_left == 0)
  claim if old @phase == :open { are_as_left(@impressions) }

  if @phase == :open {
    @phase = if @glimpses_left == 0 { :awake } else { :shut }
  }
}

// Finishes the picture as it is, with any glimpses that are left unspent.
pub fn Doze.wake(edit self) {
  claim identical(self, Doze { ..old self, phase: :awake })
  claim if old @phase == :open { are_as_left(@impressions) }

  @phase = :awake
}

pub fn Doze.wind_back(edit self) {
  claim if old @phase == :shut { has_wound_back(old self, self) } else { identical(self, old self) }

  if @phase != :shut { return }
  ticks = @ticks_to_wind()
  @clock -= ticks * tick_ms
  @wound_ticks += ticks
}

// How far winding back would go now.
pub fn Doze.ticks_to_wind(self) -> Int {
  shut_at = if @impressions.last() is some(it) {
    it.from + (it.stare - 1) * staring_tick_ms
  } else {
    0
  }

  min((@clock - shut_at) / tick_ms, longest_wind)
}

// README.md's rule, with its own numbers. Nothing else changes, but for the count of what was
// wound.
pub spec fn has_wound_back(before: Doze, after: Doze) -> Bool {
  after.clock == max(before.clock - 3000, last_shut(before.impressions, before.impressions.size))
    and (after.wound_ticks - before.wound_ticks) * tick_ms == before.clock - after.clock
    and after.impressions == before.impressions
    and (after.phase, after.glimpses_left) == (before.phase, before.glimpses_left)
}

pub fn Doze.tick(edit self) {
  spec before = old @impressions

  // Time alone never spends a glimpse, nor opens the eyes.
  claim @glimpses_left == old @glimpses_left and @impressions.size == before.size
  claim if old @phase != :open { @phase == old @phase }

  // Nothing is added while the eyes are shut.
  claim if old @phase == :shut {
    every i in 0..before.size { has_only_faded(before[i], @impressions[i]) }
  }

  claim if old @phase == :awake { identical(self, old self) }

  // The parade goes by, and is slowed by a stare.
  claim @wound_ticks == old @wound_ticks
  claim if old @phase == :shut { @clock == old @clock + tick_ms }
  claim if old @phase == :open {
    @clock == old @clock + (if @phase == :open { staring_tick_ms } else { 0 })
  }

  // While they stay open, the newest stare grows and the older impressions fade.
  claim if @phase == :open {
    @impressions[before.size - 1].stare == before[before.size - 1].stare + 1
      and @impressions[before.size - 1].from == before[before.size - 1].from
      and @impressions[before.size - 1].wound_ticks == before[before.size - 1].wound_ticks
      and @impressions[before.size - 1].freshness == fully_fresh
      and every i in 0..before.size - 1 { has_only_faded(before[i], @impressions[i]) }
  }

  // The lids fall only at the longest stare, and that leaves the impressions as they were.
  claim if old @phase == :open and @phase != :open {
    @impressions == before and before[before.size - 1].stare == longest_stare
  }

  proof all_fade_together(@impressions)
  match @phase {
    :shut => {
      @clock += tick_ms
      @impressions = @impressions.map(impression => impression.faded())
    }
    :open => @keep_staring()
    :awake => return
  }
}

fn Doze.keep_staring(edit self) {
  require @phase == :open

  last = @impressions.size - 1
  newest = @impressions[last]
  if newest.stare == longest_stare {
    @shut_eyes()
    return
  }

  proof all_fade_together(@impressions)
  spec before = @impressions
  @clock += staring_tick_ms
  @impressions = @impressions.map(impression => impression.faded())
  @impressions[last] = Impression { ..newest, stare: newest.stare + 1 }
  prove has_faded_on_time(before, 0, last) and newest.freshness == fully_fresh
  prove has_faded_on_time(@impressions, 0, last)
  prove last == 0 or has_faded_on_time(before, 0, last - 1)
  prove last == 0 or has_faded_on_time(@impressions, 0, last - 1)
  prove every i in 0..last - 1 {
    has_faded_on_time(before, 0, i) and fade_in_step(before[i], before[i + 1])
  }

  prove every i in 0..last - 1 { has_faded_on_time(@impressions, 0, i) }
}

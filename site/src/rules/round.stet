// One try at a request, or at a free picture in its parade. It turns presses and frames, which can
// come in any order, into a doze.
import ./doze {
  Doze, Impression, adds_nothing, adds_nothing_in_the_dark, full_stare, has_wound_back,
  have_all_faded, longest_stare, spends_one_for_each_opening, tick_ms,
}
import ./parade { Streak }
import ./part { Part }
import ./request { Request }

part proofs/on_cue

pub const free_glimpses = 5

// A hidden or busy tab gets no frames, and the parade shouldn't leap ahead when it comes back.
const longest_frame_ms = 250.0

// The longest that the two halves of a double click or tap are apart.
const double_click_ms = 500

// What's holding the button down.
pub type Holder = key(Text) | pointer(Int)

pub type RoundKind =
  // The player tries to paint the request's target.
  | attempt
  // The request's cues work the eyes, and the player can't.
  | demonstration
  // The player only borrows the request's parade, and has no target.
  | free

pub type Round {
  pub readonly request: Request,
  pub readonly target: List<Streak>,
  pub readonly parts: List<Part>,
  pub readonly doze: Doze,
  pub readonly kind: RoundKind,
  // A click or a tap may have opened this round, so it may turn out to be a double one.
  is_from_click: Bool = false,
  holder: Holder? = none,
  // Time that has passed, but doesn't yet make a whole tick.
  spare_ms: F64 = 0.0,
}
  claim identical(@parts.flat_map(part => part.streaks), @request.wanted_from(@target))
  claim @doze.allowance == if @kind == :free { free_glimpses } else { @request.cues.size }
  // A player's eyes are open only while something holds them, so letting go always shuts them.
  claim if @kind == :demonstration {
    @holder is none
  } else {
    @doze.phase != :open or @holder is not none
  }
  claim 0.0 <= @spare_ms < F64(tick_ms)
  // The page can only change a round by these methods, so nothing that it does breaks these rules.
  claim every method {
    @kind == :demonstration or spends_one_for_each_opening(old @doze, @doze)
  }
  claim every method {
    @kind == :demonstration or adds_nothing_in_the_dark(old @doze, @doze)
  }
  claim every method except [wind_back] {
    @kind == :demonstration
      or (@doze.clock >= old @doze.clock and @doze.wound_ticks <= old @doze.wound_ticks)
  }
  claim every method { old @doze.phase != :awake or identical(@doze, old @doze) }
  claim every method {
    identical((@request, @target, @parts), old (@request, @target, @parts))
      and (@kind, @is_from_click) == old (@kind, @is_from_click)
  }

pub fn Round.new(
  request: Request,
  kind: RoundKind = :attempt,
  is_from_click: Bool = false,
) -> Round {
  claim identical(result.request, request)
  claim result.kind == kind and result.is_from_click == is_from_click
  claim result.doze.phase == :shut and result.doze.impressions.is_empty() and result.holder is none
  claim result.doze.clock == 0 and result.doze.wound_ticks == 0
  claim if kind == :free {
    result.target.is_empty() and result.doze.glimpses_left == 5
  } else {
    identical(result.target, request.target()) and identical(result.parts, request.parts())
  }

  if kind == :free {
    return Round { request, target: [], parts: [], doze: Doze(free_glimpses), kind, is_from_click }
  }

  (target, parts) = (request.target(), request.parts())
  Round { request, target, parts, doze: request.new_doze(), kind, is_from_click }
}

pub fn Round.press(edit self, holder: Holder) {
  // A second finger or a repeating key never costs a glimpse.
  claim if old @holder is not none or @kind == :demonstration { identical(self, old self) }

  // Nor does a pointer in the first half second after a click, unless play has begun some other
  // way.
  spec is_too_soon = holder is :pointer(_)
    and old @is_from_click
    and old @doze.clock <= 500
    and old @doze.wound_ticks == 0
    and old @doze.glimpses_left == old @doze.allowance
  claim if is_too_soon { identical(self, old self) }

  // Any other press opens shut eyes, on that very moment of the parade.
  claim if old @holder is none
      and @kind != :demonstration
      and not is_too_soon
      and old @doze.phase == :shut {
    @doze.phase == :open
      and @holder == holder
      and @doze.impressions
        == old @doze.impressions
          + [Impression { from: old @doze.clock, wound_ticks: old @doze.wound_ticks }]
  }

  if @holder is not none or @kind == :demonstration or @is_second_click(holder) { return }
  @holder = holder
  @doze.open_eyes()
}

fn Round.is_second_click(self, holder: Holder) -> Bool {
  has_begun = @doze.wound_ticks > 0 or not @doze.impressions.is_empty()
  holder is :pointer(_) and @is_from_click and @doze.clock <= double_click_ms and not has_begun
}

pub fn Round.release(edit self, holder: Holder) {
  claim if old @holder == holder { has_let_go(old self, self) } else { identical(self, old self) }

  if @holder == holder { @release_all() }
}

pub fn Round.release_all(edit self) {
  claim if @kind == :demonstration { identical(self, old self) } else { has_let_go(old self, self) }

  if @holder.take() is not none { @doze.shut_eyes() }
}

// The eyes are shut and ready for another press, and the picture is finished if no glimpse is left.
spec fn has_let_go(before: Round, after: Round) -> Bool {
  is_finished = before.doze.phase == :awake or before.doze.glimpses_left == 0
  after.holder is none
    and after.doze.phase == (if is_finished { :awake } else { :shut })
    and after.doze.impressions == before.doze.impressions
    and after.doze.clock == before.doze.clock
}

pub fn Round.wake(edit self) {
  claim @doze.phase == :awake and @doze.impressions == old @doze.impressions

  @doze.wake()
}

pub fn Round.wind_back(edit self) {
  claim if old @doze.phase == :shut and @kind != :demonstration {
    has_wound_back(old @doze, @doze)
  } else {
    identical(self, old self)
  }

  // It never spends a glimpse or gives one back, never works the eyes, and never touches the
  // picture.
  claim @doze.glimpses_left == old @doze.glimpses_left
  claim @doze.phase == old @doze.phase and @holder == old @holder
  claim @doze.impressions == old @doze.impressions

  if @kind != :demonstration { @doze.wind_back() }
}

pub fn Round.advance(edit self, elapsed_ms: F64) {
  require not elapsed_ms.is_nan()

  // However long a player waits, it costs no glimpse.
  claim @kind == :demonstration or @doze.glimpses_left == old @doze.glimpses_left

  // A demonstration can blink within one frame, but it too gains nothing without a glimpse.
  claim if old @doze.phase != :open and @doze.glimpses_left == old @doze.glimpses_left {
    adds_nothing(old @doze.impressions, @doze.impressions)
  }

  // Behind shut eyes the parade goes on, and every impression fades.
  claim if @kind != :demonstration and old @doze.phase == :shut and elapsed_ms >= F64(tick_ms) {
    has_dozed(old @doze, @doze)
  }

  // Held eyes stay open, and the stare grows, until it's as long as a stare can be.
  claim if @kind != :demonstration and old @doze.phase == :open and elapsed_ms >= F64(tick_ms) {
    has_stared(old @doze, @doze)
  }

  // A frame that lasts one tick is one tick of the doze.
  claim if @kind != :demonstration and old @spare_ms == 0.0 and elapsed_ms == F64(tick_ms) {
    @spare_ms == 0.0 and identical(@doze, ticked(old @doze))
  }

  @spare_ms += elapsed_ms.clamp(0.0, longest_frame_ms)
  spec var has_ticked = false
  while @spare_ms >= F64(tick_ms) {
    invariant has_ticked or identical(@doze, old @doze)
    invariant has_ticked or elapsed_ms < F64(tick_ms) or @spare_ms >= F64(tick_ms)
    invariant if has_ticked and @kind != :demonstration {
      match old @doze.phase {
        :shut => has_dozed(old @doze, @doze)
        :open => has_stared(old @doze, @doze)
        :awake => true
      }
    }

    invariant if @kind != :demonstration and old @spare_ms == 0.0 and elapsed_ms == F64(tick_ms) {
      if has_ticked {
        @spare_ms == 0.0 and identical(@doze, ticked(old @doze))
      } else {
        @spare_ms == F64(tick_ms)
      }
    }

    invariant if old @doze.phase != :open and @doze.glimpses_left == old @doze.glimpses_left {
      @doze.phase != :open and adds_nothing(old @doze.impressions, @doze.impressions)
    }

    // These, and those of the inner loop, are only here to make the proof quicker.
    invariant @doze.allowance == old @doze.allowance
      and @doze.glimpses_left <= old @doze.glimpses_left
    invariant old @doze.phase != :awake or identical(@doze, old @doze)
    invariant @kind == :demonstration or @doze.glimpses_left == old @doze.glimpses_left
    invariant @kind == :demonstration
      or (@doze.clock >= old @doze.clock and @doze.wound_ticks == old @doze.wound_ticks)

    spec has_ticked = true
    @spare_ms -= F64(tick_ms)
    if @kind == :demonstration {
      while @request.prompt(edit @doze) {
        invariant @doze.allowance == old @doze.allowance
          and @doze.glimpses_left <= old @doze.glimpses_left
        invariant old @doze.phase != :awake or identical(@doze, old @doze)
        invariant if old @doze.phase != :open and @doze.glimpses_left == old @doze.glimpses_left {
          @doze.phase != :open and adds_nothing(old @doze.impressions, @doze.impressions)
        }
      }
    }

    @doze.tick()
  }
}

fn ticked(take doze: Doze) -> Doze {
  doze.tick()
  doze
}

spec fn has_dozed(before: Doze, after: Doze) -> Bool {
  after.phase == :shut
    and after.clock > before.clock
    and have_all_faded(before.impressions, after.impressions)
}

spec fn has_stared(before: Doze, after: Doze) -> Bool {
  earlier = before.impressions.last() else return false
  later = after.impressions.last() else return false
  later.from == earlier.from
    and (if after.phase == :open {
      later.stare > earlier.stare
    } else {
      later.stare == longest_stare
    })
}

// The parade's clock with its part of a tick, so that kites glide evenly from frame to frame.
pub fn Round.smooth_clock(self) -> Int {
  @doze.clock + (if @doze.phase == :shut { @spare_ms.to_int_clamped(0, tick_ms) } else { 0 })
}

// The kites to outline on the eyelid. With no target, that's whatever is passing behind it.
pub fn Round.outlined(self) -> List<Streak> {
  if @kind == :free {
    return @request.parade.glimpse(Impression { from: @smooth_clock() })
  }

  @wanted()
}

// The kites that a picture has to have. That's all of the target's, or a sent one's clear kites.
pub fn Round.wanted(self) -> List<Streak> {
  claim identical(result, @request.wanted_from(@target))

  @parts.flat_map(part => part.streaks)
}

pub fn Round.afterimage(self) -> List<Streak> {
  claim every streak in result {
    any impression in @doze.impressions {
      any kite in @request.parade.kites {
        identical(streak, @request.parade.trail(kite, impression))
      }
    }
  }

  @request.parade.streaks(@doze.impressions)
}

// How near the latest stare came to full strength.
pub fn Round.stare_percent(self) -> Int {
  newest = @doze.impressions.last() else return 0
  min(newest.stare, full_stare) * 100 / full_stare
}

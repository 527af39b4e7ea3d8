// One try at a request, or at a free picture in its parade. It turns presses and frames, which can
// come in any order, into a doze.
import ./advice { Evidence, advise }
import ./album { Keepsake }
import ./doze {
  Doze, Impression, adds_nothing, adds_nothing_in_the_dark, full_stare, has_wound_back,
  have_all_faded, longest_stare, spends_one_for_each_opening, tick_ms,
}
import ./lack { Shortfall, are_the_lacks, find_lacks }
import ./likeness { Likeness, stars }
import ./parade { Streak }
import ./part { Part, can_be_made_out, shows_if_wanted }
import ./picture { develop }
import ./request { Cue, Request }

pub const free_glimpses = 5

// A hidden or busy tab gets no frames, and the parade shouldn't leap ahead when it comes back.
const longest_frame_ms = 250.0

// The longest that the two halves of a double click or tap are apart.
const double_click_ms = 500

// What's holding the button down.
pub type Holder = key(Text) | pointer(Int)

pub type RoundKind =
  // The player tries to paint the request's target.
  | attempt
  // The request's cues work the eyes, and the player can't.
  | demonstration
  // The player only borrows the request's parade, and has no target.
  | free

pub type Round {
  pub readonly request: Request,
  pub readonly target: List<Streak>,
  pub readonly doze: Doze,
  pub readonly kind: RoundKind,
  // A click or a tap may have opened this round, so it may turn out to be a double one.
  is_from_click: Bool = false,
  parts: List<Part>,
  holder: Holder? = none,
  // Time that has passed, but doesn't yet make a whole tick.
  spare_ms: F64 = 0.0,
}
  claim identical(@parts.flat_map(part => part.streaks), @request.wanted_from(@target))
  claim @doze.allowance == if @kind == :free { free_glimpses } else { @request.cues.size }
  // A player's eyes are open only while something holds them, so letting go always shuts them.
  claim if @kind == :demonstration {
    @holder is none
  } else {
    @doze.phase != :open or @holder is not none
  }
  claim 0.0 <= @spare_ms < F64(tick_ms)
  // The page can only change a round by these methods, so nothing that it does breaks these rules.
  claim every method {
    @kind == :demonstration or spends_one_for_each_opening(old @doze, @doze)
  }
  claim every method {
    @kind == :demonstration or adds_nothing_in_the_dark(old @doze, @doze)
  }
  claim every method except [wind_back] {
    @kind == :demonstration
      or (@doze.clock >= old @doze.clock and @doze.wound_ticks <= old @doze.wound_ticks)
  }
  claim every method { old @doze.phase != :awake or identical(@doze, old @doze) }
  claim every method {
    identical((@request, @target, @parts), old (@request, @target, @parts))
      and (@kind, @is_from_click) == old (@kind, @is_from_click)
  }

pub fn Round.new(
  request: Request,
  kind: RoundKind = :attempt,
  is_from_click: Bool = false,
) -> Round {
  claim identical(result.request, request)
  claim result.kind == kind and result.is_from_click == is_from_click
  claim result.doze.phase == :shut and result.doze.impressions.is_empty() and result.holder is none
  claim result.doze.clock == 0 and result.doze.wound_ticks == 0
  claim if kind == :free {
    result.target.is_empty() and result.doze.glimpses_left == 5
  } else {
    identical(result.target, request.target()) and identical(result.parts, request.parts())
  }

  if kind == :free {
    return Round { request, target: [], parts: [], doze: Doze(free_glimpses), kind, is_from_click }
  }

  (target, parts) = (request.target(), request.parts())
  Round { request, target, parts, doze: request.new_doze(), kind, is_from_click }
}

pub fn Round.press(edit self, holder: Holder) {
  // A second finger or a repeating key never costs a glimpse.
  claim if old @holder is not none or @kind == :demonstration { identical(self, old self) }

  // Nor does a pointer in the first half second after a click, unless play has begun some other
  // way.
  spec is_too_soon = holder is :pointer(_)
    and old @is_from_click
    and old @doze.clock <= 500
    and old @doze.wound_ticks == 0
    and old @doze.glimpses_left == old @doze.allowance
  claim if is_too_soon { identical(self, old self) }

  // Any other press opens shut eyes, on that very moment of the parade.
  claim if old @holder is none
      and @kind != :demonstration
      and not is_too_soon
      and old @doze.phase == :shut {
    @doze.phase == :open
      and @holder == holder
      and @doze.impressions
        == old @doze.impressions
          + [Impression { from: old @doze.clock, wound_ticks: old @doze.wound_ticks }]
  }

  if @holder is not none or @kind == :demonstration or @is_second_click(holder) { return }
  @holder = holder
  @doze.open_eyes()
}

fn Round.is_second_click(self, holder: Holder) -> Bool {
  has_begun = @doze.wound_ticks > 0 or not @doze.impressions.is_empty()
  holder is :pointer(_) and @is_from_click and @doze.clock <= double_click_ms and not has_begun
}

pub fn Round.release(edit self, holder: Holder) {
  claim if old @holder == holder { has_let_go(old self, self) } else { identical(self, old self) }

  if @holder == holder { @release_all() }
}

pub fn Round.release_all(edit self) {
  claim if @kind == :demonstration { identical(self, old self) } else { has_let_go(old self, self) }

  if @holder.take() is not none { @doze.shut_eyes() }
}

// The eyes are shut and ready for another press, and the picture is finished if no glimpse is left.
spec fn has_let_go(before: Round, after: Round) -> Bool {
  is_finished = before.doze.phase == :awake or before.doze.glimpses_left == 0
  after.holder is none
    and after.doze.phase == (if is_finished { :awake } else { :shut })
    and after.doze.impressions == before.doze.impressions
    and after.doze.clock == before.doze.clock
}

pub fn Round.wake(edit self) {
  claim @doze.phase == :awake and @doze.impressions == old @doze.impressions

  @doze.wake()
}

pub fn Round.wind_back(edit self) {
  claim if old @doze.phase == :shut and @kind != :demonstration {
    has_wound_back(old @doze, @doze)
  } else {
    identical(self, old self)
  }

  // It never spends a glimpse or gives one back, never works the eyes, and never touches the
  // picture.
  claim @doze.glimpses_left == old @doze.glimpses_left
  claim @doze.phase == old @doze.phase and @holder == old @holder
  claim @doze.impressions == old @doze.impressions

  if @kind != :demonstration { @doze.wind_back() }
}

pub fn Round.advance(edit self, elapsed_ms: F64) {
  require not elapsed_ms.is_nan()

  // However long a player waits, it costs no glimpse.
  claim @kind == :demonstration or @doze.glimpses_left == old @doze.glimpses_left

  // A demonstration can blink within one frame, but it too gains nothing without a glimpse.
  claim if old @doze.phase != :open and @doze.glimpses_left == old @doze.glimpses_left {
    adds_nothing(old @doze.impressions, @doze.impressions)
  }

  // Behind shut eyes the parade goes on, and every impression fades.
  claim if @kind != :demonstration and old @doze.phase == :shut and elapsed_ms >= F64(tick_ms) {
    has_dozed(old @doze, @doze)
  }

  // Held eyes stay open, and the stare grows, until it's as long as a stare can be.
  claim if @kind != :demonstration and old @doze.phase == :open and elapsed_ms >= F64(tick_ms) {
    has_stared(old @doze, @doze)
  }

  // A frame that lasts one tick is one tick of the doze.
  claim if @kind != :demonstration and old @spare_ms == 0.0 and elapsed_ms == F64(tick_ms) {
    @spare_ms == 0.0 and identical(@doze, ticked(old @doze))
  }

  @spare_ms += elapsed_ms.clamp(0.0, longest_frame_ms)
  spec var has_ticked = false
  while @spare_ms >= F64(tick_ms) {
    invariant has_ticked or identical(@doze, old @doze)
    invariant has_ticked or elapsed_ms < F64(tick_ms) or @spare_ms >= F64(tick_ms)
    invariant if has_ticked and @kind != :demonstration {
      match old @doze.phase {
        :shut => has_dozed(old @doze, @doze)
        :open => has_stared(old @doze, @doze)
        :awake => true
      }
    }

    invariant if @kind != :demonstration and old @spare_ms == 0.0 and elapsed_ms == F64(tick_ms) {
      if has_ticked {
        @spare_ms == 0.0 and identical(@doze, ticked(old @doze))
      } else {
        @spare_ms == F64(tick_ms)
      }
    }

    invariant if old @doze.phase != :open and @doze.glimpses_left == old @doze.glimpses_left {
      @doze.phase != :open and adds_nothing(old @doze.impressions, @doze.impressions)
    }

    // These, and those of the inner loop, are only here to make the proof quicker.
    invariant @doze.allowance == old @doze.allowance
      and @doze.glimpses_left <= old @doze.glimpses_left
    invariant old @doze.phase != :awake or identical(@doze, old @doze)
    invariant @kind == :demonstration or @doze.glimpses_left == old @doze.glimpses_left
    invariant @kind == :demonstration
      or (@doze.clock >= old @doze.clock and @doze.wound_ticks == old @doze.wound_ticks)

    spec has_ticked = true
    @spare_ms -= F64(tick_ms)
    if @kind == :demonstration {
      while @request.prompt(edit @doze) {
        invariant @doze.allowance == old @doze.allowance
          and @doze.glimpses_left <= old @doze.glimpses_left
        invariant old @doze.phase != :awake or identical(@doze, old @doze)
        invariant if old @doze.phase != :open and @doze.glimpses_left == old @doze.glimpses_left {
          @doze.phase != :open and adds_nothing(old @doze.impressions, @doze.impressions)
        }
      }
    }

    @doze.tick()
  }
}

fn ticked(take doze: Doze) -> Doze {
  doze.tick()
  doze
}

spec fn has_dozed(before: Doze, after: Doze) -> Bool {
  after.phase == :shut
    and after.clock > before.clock
    and have_all_faded(before.impressions, after.impressions)
}

spec fn has_stared(before: Doze, after: Doze) -> Bool {
  earlier = before.impressions.last() else return false
  later = after.impressions.last() else return false
  later.from == earlier.from
    and (if after.phase == :open {
      later.stare > earlier.stare
    } else {
      later.stare == longest_stare
    })
}

// The parade's clock with its part of a tick, so that kites glide evenly from frame to frame.
pub fn Round.smooth_clock(self) -> Int {
  @doze.clock + (if @doze.phase == :shut { @spare_ms.to_int_clamped(0, tick_ms) } else { 0 })
}

// The kites to outline on the eyelid. With no target, that's whatever is passing behind it.
pub fn Round.outlined(self) -> List<Streak> {
  if @kind == :free {
    return @request.parade.glimpse(Impression { from: @smooth_clock() })
  }

  @wanted()
}

// The kites that a picture has to have. That's all of the target's, or a sent one's clear kites.
pub fn Round.wanted(self) -> List<Streak> {
  claim identical(result, @request.wanted_from(@target))

  @parts.flat_map(part => part.streaks)
}

pub fn Round.afterimage(self) -> List<Streak> {
  claim every streak in result {
    any impression in @doze.impressions {
      any kite in @request.parade.kites {
        identical(streak, @request.parade.trail(kite, impression))
      }
    }
  }

  @request.parade.streaks(@doze.impressions)
}

// How near the latest stare came to full strength.
pub fn Round.stare_percent(self) -> Int {
  newest = @doze.impressions.last() else return 0
  min(newest.stare, full_stare) * 100 / full_stare
}

// What a free round leaves for the gallery.
pub fn Round.free_picture(self) -> Keepsake? {
  require @kind == :free

  claim (result is none) == develop(@afterimage()).is_blank()
  claim if result is some(kept) {
    identical(kept.streaks, @request.parade.streaks(@doze.impressions))
      and kept.glimpses == @doze.impressions.map(it => Cue.from_impression(it))
      and kept.request == @request.name
      and kept.wish == "Untitled"
  }

  streaks = @afterimage()
  if develop(streaks).is_blank() { return none }
  glimpses = @doze.impressions.map(it => Cue.from_impression(it))
  Keepsake.free(@request.name, streaks, glimpses)
}

// A blank picture or a demonstration makes no keepsake.
pub data Outcome { judged: Likeness, shortfall: Shortfall?, advice: Text, keepsake: Keepsake? }

pub fn Round.outcome(self) -> Outcome {
  require @kind != :free

  spec found = @parts.count(part => part.is_in(@afterimage()))
  spec by_pixels = likeness.judge(develop(@afterimage()), develop(@target))

  // A missing part costs at least its share, and the third star. A whole picture loses nothing.
  claim if found < @parts.size {
    result.judged.overall * @parts.size <= 100 * found and stars(result.judged.overall) < 3
  } else {
    result.judged == by_pixels
  }

  claim if identical(@afterimage(), @target)
      and @afterimage() == @target
      and not develop(@target).is_blank() {
    result.judged.overall == 100
  }

  claim result.judged.overall <= by_pixels.overall
  claim result.judged.overall <= min(result.judged.position, result.judged.color)

  // Nor does a missing part cost any more than that.
  claim result.judged == Likeness { ..by_pixels, overall: result.judged.overall }
  claim result.judged.overall >= min(by_pixels.overall, 79)
    or (result.judged.overall + 1) * @parts.size > 100 * found

  // A picture has a shortfall just when it lacks a kite, and nothing else lowers its score.
  claim (result.shortfall is none)
    == every wanted in @wanted() { can_be_made_out(wanted, @afterimage()) }

  claim if result.shortfall is some(shortfall) {
    are_the_lacks(shortfall.lacks, @afterimage(), @wanted())
      and shortfall.parts_found == found
      and shortfall.parts_wanted == @parts.size
      and shortfall.limit == min(100 * found / @parts.size, 79)
      and result.judged.overall == min(by_pixels.overall, shortfall.limit)
  } else {
    result.judged == by_pixels
  }

  // Each of a player's pictures is kept unless it's blank, just as they saw it and as it was
  // judged.
  claim (result.keepsake is none) == (@kind == :demonstration or develop(@afterimage()).is_blank())
  claim if result.keepsake is some(kept) {
    identical(kept.streaks, @request.parade.streaks(@doze.impressions))
      and kept.judged == result.judged
      and kept.shortfall == result.shortfall
      and kept.request == @request.name
      and kept.wish == @request.wish
      and not kept.is_free()
  }

  // No picture earns three stars without every kite that's wanted.
  claim if stars(result.judged.overall) == 3 {
    every wanted in @wanted() {
      any caught in @afterimage() { caught.shape == wanted.shape and caught.dye == wanted.dye }
    }
  }

  claim if stars(result.judged.overall) == 3 {
    every wanted in @wanted() { can_be_made_out(wanted, @afterimage()) }
  }

  // Nor with one that stayed outside the eye, or has faded right away.
  claim if stars(result.judged.overall) == 3 {
    every wanted in @wanted() { shows_if_wanted(wanted, @afterimage()) }
  }

  streaks = @afterimage()
  kites = @parts.flat_map(part => part.streaks)
  painted = develop(streaks)
  asked_for = develop(@target)
  parts_found = @parts.count(part => part.is_in(streaks))

  // The parts hold just the kites that are wanted, so to find them all is to find every kite.
  prove every part in @parts {
    every wanted in part.streaks {
      any it in kites { identical(it, wanted) }
    }
  }

  prove every wanted in kites {
    any part in @parts {
      any it in part.streaks { identical(it, wanted) }
    }
  }

  prove every wanted in kites {
    any it in @target { identical(it, wanted) }
  }

  prove (parts_found == @parts.size) == every part in @parts { part.is_in(streaks) }
  shortfall: Shortfall? = if parts_found == @parts.size {
    none
  } else {
    limit = likeness.limit_for(parts_found, @parts.size)
    Shortfall { parts_found, parts_wanted: @parts.size, limit, lacks: find_lacks(streaks, kites) }
  }

  judged = likeness.judge(painted, asked_for).capped(shortfall?.limit else 100)
  tip = advise(Evidence {
    request: @request,
    parts: @parts,
    target: @target,
    target_pixels: asked_for,
    seen: @doze.impressions,
    picture: streaks,
    pixels: painted,
    judged,
  }).words

  advice = if shortfall is some(it) { "{it.name_kites()} {tip}" } else { tip }
  if @kind == :demonstration or painted.is_blank() {
    return Outcome { judged, shortfall, advice, keepsake: none }
  }

  keepsake = Keepsake { request: @request.name, wish: @request.wish, judged, streaks, shortfall }
  Outcome { judged, shortfall, advice, keepsake }
}

// The page never calls this. It's here to prove that any target can be painted exactly, with
// nothing but the player's own controls.
pub fn paint_on_cue(request: Request) -> List<Streak> {
  claim identical(result, request.target())

  var round = Round(request)
  spec var steps = 0
  while round.doze.phase != :awake {
    invariant identical(round.doze, Request.rehearsal.given(request).after(steps).doze)
    invariant identical(round.request, request)
      and round.kind == :attempt
      and not round.is_from_click
      and round.spare_ms == 0.0
    invariant if round.doze.phase == :open {
      round.holder == :pointer(0)
    } else {
      round.holder is none
    }

    if request.is_time_to_open(round.doze) {
      round.press(:pointer(0))
    } else if request.is_time_to_shut(round.doze) {
      round.release(:pointer(0))
    } else if request.is_time_to_wind(round.doze) {
      round.wind_back()
    } else {
      round.advance(F64(tick_ms))
    }

    spec steps += 1
  }

  prove identical(round.doze.impressions, request.rehearsal())
  round.afterimage()
}

// The one piece of advice that a verdict gives.
import ./doze { Stare, full_stare }
import ./likeness { Likeness, stars }
import ./parade { Streak }
import ./part { Part }
import ./picture { develop }

const uneven = "The kites are right, but they mix unevenly. "
const mind_the_order = "remember that what you see first fades most"

pub table Tip       | words: Str {
  just_right        | "That's just what was asked for."
  check_the_key     | "Each kite leaves its opposite color, so check the key before you look."
  mind_the_outlines | "Open your eyes just as the shadows fill their outlines."
  faint_glimpse     | "A glimpse was too faint to make out. Try a longer stare"
  stare_equally     | uneven + "Stare equally at each"
  watch_show_me     | uneven + "Watch Show me for how long to stare and wait"
  too_faint         | "On the whole it's too faint. Try a longer stare"
  too_strong        | "On the whole it's too strong. Try a shorter stare"
}

pub fn Tip.is_about_stares(self) -> Bool {
  not (self is :just_right | :check_the_key | :mind_the_outlines)
}

pub fn Tip.in_full(self) -> Text {
  if @is_about_stares() { "{@words}, and {mind_the_order}." } else { @words }
}

// `light_percent` is all the light in the picture, as a percent of the target's.
pub fn advise(
  judged: Likeness,
  picture: [Streak],
  target: [Streak],
  parts: [Part],
  light_percent: Int,
  needs_equal_stares: Bool,
) -> Tip {
  if stars(judged.overall) == 3 { return :just_right }
  if picture.any(streak => is_twin(streak, target, parts)) { return :check_the_key }

  missing = parts.filter(part => not part.is_in(picture))
  if missing.any(part => part.is_placed_in(picture)) { return :faint_glimpse }

  // Even the right kites can mix to the wrong color.
  is_off_color = judged.color < min(judged.position, 80)
  if is_off_color and picture.any(streak => is_stray(streak, target)) { return :check_the_key }
  if not missing.is_empty() { return :mind_the_outlines }

  // A kite that's out of place also spoils the color and the strength along its edges, so timing is
  // blamed first. But a long stare's smear is out of place too, however well it was timed.
  is_as_strong = parts.all(part => part.is_as_strong_in(picture, target))
  is_only_blurred = is_as_strong and (is_off_color or 95 <= light_percent <= 105)
  is_on_time = parts.all(part => part.is_on_time_in(picture))
  if not is_on_time and (judged.position < 85 or is_only_blurred) {
    :mind_the_outlines
  } else if is_off_color and not is_as_strong {
    if needs_equal_stares { :stare_equally } else { :watch_show_me }
  } else if light_percent < 100 {
    :too_faint
  } else {
    :too_strong
  }
}

pub fn are_equal(stares: [Stare]) -> Bool {
  claim result == are_equal_by_the_rule(stares)

  shortest = stares.min() else return true
  longest = stares.max() else return true
  10 * min(shortest, full_stare) >= 9 * min(longest, full_stare)
}

expect are_equal([72, 400]) and not are_equal([71, 80]) and are_equal([30, 27])

// README.md's rule, with its own numbers: no stare is under nine tenths of another.
pub spec fn are_equal_by_the_rule(stares: [Stare]) -> Bool {
  every one in stares {
    every other in stares { 10 * min(one, 80) >= 9 * min(other, 80) }
  }
}

fn is_twin(streak: Streak, target: [Streak], parts: [Part]) -> Bool {
  parts.any(part => part.streaks.any(wanted => wanted.shape == streak.shape))
    and is_stray(streak, target)
}

// A kite that shows in the picture, and that the target doesn't have.
fn is_stray(streak: Streak, target: [Streak]) -> Bool {
  not target.any(it => it.shape == streak.shape and it.dye == streak.dye) and is_noticeable(streak)
}

// More than a fifth of the kite got into the picture, and not just a tip at the edge of the eye.
fn is_noticeable(streak: Streak) -> Bool {
  whole = Streak { ..streak, x: 0.0, y: 0.0, stare: min(streak.stare, full_stare) }
  5 * develop([streak]).light() > develop([whole]).light()
}

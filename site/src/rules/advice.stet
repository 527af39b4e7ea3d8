// What the verdict tells the player.
import ./doze { full_stare }
import ./likeness { Likeness, stars }
import ./parade { Streak }
import ./part { Part }
import ./picture { develop }

const check_the_key = "Each kite leaves its opposite color, so check the key before you look."
const mind_the_outlines = "Open your eyes just as the shadows fill their outlines."
const mind_the_order = "remember that what you see first fades most"

// `light_percent` is all the light in the picture, as a percent of the target's.
pub fn advise(judged: Likeness, picture: [Streak], parts: [Part], light_percent: Int) -> Text {
  missing = parts.filter(part => not part.is_in(picture))
  tip = tip_for(judged, picture, parts, missing, light_percent)
  if missing.is_empty() { tip } else { "It's missing {name_kites(missing)}. {tip}" }
}

// A kite that's out of place also blurs the strength along its edges, so timing is blamed first.
fn tip_for(
  judged: Likeness,
  picture: [Streak],
  parts: [Part],
  missing: [Part],
  light_percent: Int,
) -> Text {
  if stars(judged.overall) == 3 { return "That's just what was asked for." }
  if picture.any(streak => is_twin(streak, parts)) { return check_the_key }
  if missing.any(part => part.is_placed_in(picture)) {
    return "A glimpse was too faint to make out. Try a longer stare, and {mind_the_order}."
  }

  if judged.color < min(judged.position, 80) { return check_the_key }
  if judged.position < 85 or not missing.is_empty() { return mind_the_outlines }

  // If the stares were right, that blur is all that's wrong with the strength.
  if 95 <= light_percent <= 105 and parts.all(part => part.is_as_strong_in(picture)) {
    mind_the_outlines
  } else if light_percent < 100 {
    "On the whole it's too faint. Try a longer stare, and {mind_the_order}."
  } else {
    "On the whole it's too strong. Try a shorter stare, and {mind_the_order}."
  }
}

fn is_twin(streak: Streak, parts: [Part]) -> Bool {
  alike = parts.flat_map(part => part.streaks.filter(wanted => wanted.shape == streak.shape))
  not alike.is_empty() and alike.all(wanted => wanted.dye != streak.dye) and is_noticeable(streak)
}

// More than a fifth of the kite got into the picture, and not just a tip at the edge of the eye.
fn is_noticeable(streak: Streak) -> Bool {
  whole = Streak { ..streak, x: 0.0, y: 0.0, stare: min(streak.stare, full_stare) }
  5 * develop([streak]).light() > develop([whole]).light()
}

// As in "the green pines, the yellow sun and the red house".
fn name_kites(parts: [Part]) -> Text {
  var counts = Map<Text, Int>()
  for streak in parts.flat_map(part => part.streaks) {
    counts.get_or_insert("the {streak.dye.leaves} {streak.shape.name}", 0) += 1
  }

  var names = counts.map((name, count) => "{name}{if count > 1 { "s" } else { "" }}")
  last = names.pop() else panic("a missing part has no kites")
  if names.is_empty() { last } else { "{names.join(", ")} and {last}" }
}

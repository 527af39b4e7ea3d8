// What the verdict tells the player.
import ./likeness { Likeness, stars }

// A kite that's out of place also blurs the strength along its edges, so timing is blamed first.
pub fn advise(judged: Likeness) -> Str {
  if stars(judged.overall) == 3 { return "That's just what was asked for." }
  if judged.color < min(judged.position, 80) {
    return "Each kite leaves its opposite color, so check the key before you look."
  }

  if judged.position < 85 {
    return "Open your eyes just as the shadows fill their outlines."
  }

  "A longer stare is stronger, and what you see first fades most."
}

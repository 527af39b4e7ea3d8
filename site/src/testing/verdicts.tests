// What a verdict should say.
import ../rules/outcome { Outcome }
import ../rules/request { Request }

pub const no_moon = "It's missing the yellow moon and the yellow star. "
pub const mind_the_time = "Open your eyes just as the shadows fill their outlines."

// What the gallery should say of a kept picture: its verdict's first sentence, and then its limit.
pub fn expected_account(request: Request, outcome: Outcome) -> List<Text> {
  kept = outcome.keepsake else return []
  (found, wanted) = (request.parts().count(part => part.is_in(kept.streaks)), request.cues.size)
  cap = "Has {found} of {wanted} parts, so it scores at most {min(100 * found / wanted, 79)}%."
  if found == wanted { [] } else { ["{outcome.advice.cut('.').0}.", cap] }
}

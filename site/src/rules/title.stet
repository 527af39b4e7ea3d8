// What a free picture may be called.
import unicode

pub const untitled = "Untitled"
pub const most_characters = 60

// One letter can carry any number of accents, and a link with enough of them would freeze the page.
// The longest emoji takes 35 bytes, so no real title comes near this.
const most_bytes = 64 * most_characters

// A character is what a reader would count as one, such as a flag or an accented letter.
pub type Title = Text
  where 0 < it.size <= most_bytes and unicode.grapheme_count(it) <= most_characters

// Gives none if it's too long.
pub fn title_from(typed: Str) -> Title? {
  trimmed = unicode.trim(typed)
  Title.of(if trimmed.is_empty() { untitled } else { trimmed })
}

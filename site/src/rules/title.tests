test "a title is trimmed, and is otherwise just as it was typed" {
  expect title_from("  Night  sail\u{a0}") == "Night  sail"
  expect title_from(`<b>Zoë's</b> 50% / sea? #1 & 🌙`) == `<b>Zoë's</b> 50% / sea? #1 & 🌙`
}

expect title_from(each("", "   ", "\t\u{3000}")) == "Untitled"

test "a title can have 60 characters of any kind, and the spaces around them don't count" {
  character = each("w", "ë", "e\u{308}", "🌙", "🇳🇴", "👩🏽‍❤️‍💋‍👨🏿")
  expect title_from(" {character.repeat(60)} ") == character.repeat(60)
  expect title_from(character.repeat(61)) is none
}

expect title_from("e{"\u{308}".repeat(2000)}") is none

test "a title that was accepted is accepted again, unchanged" (typed: Text) {
  if title_from(typed) is some(title) { expect title_from(title) == title }
}

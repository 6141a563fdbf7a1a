// Makes every kind of space count as a plain one.
import unicode

// The last three have no width.
pub fn is_any_space(character: Char) -> Bool {
  character.is_space() or character is '\u{200b}' | '\u{2060}' | '\u{feff}'
}

// Leaves one plain space between words, and none around them.
pub fn tidy(text: Str) -> Text {
  unicode.split_where(text, is_any_space).filter(it => not it.is_empty()).join(" ")
}

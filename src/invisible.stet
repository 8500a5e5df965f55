// Characters that draw nothing. They're saved as they were typed, since emoji and some scripts need
// them, but they don't count as words. The saved types can't rule them out, as older games have
// them.
import unicode

const blank_braille_cell = '\u{2800}'

// Whitespace stays, since it parts words.
pub fn strip(text: Str) -> Text {
  var kept = ""
  for c in text.chars {
    if c.is_space() or not draws_nothing(c) { kept.push_char(c) }
  }

  kept
}

pub fn looks_blank(text: Str) -> Bool { strip(text).is_blank() }

fn draws_nothing(c: Char) -> Bool {
  unicode.is_default_ignorable(c)
    or unicode.category(c) is :control | :format
    or c == blank_braille_cell
}

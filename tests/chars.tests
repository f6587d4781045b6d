// Classes of characters, for the tests that try each one.

import unicode

// Each character of a class, which is named as in a regular expression.
pub fn all_in(class: Str) -> List<Char> {
  var found = List<Char>()
  for ends in (unicode.property_ranges(class) else panic("no such class")).chunks(2) {
    for code in ends[0]..=ends[1] {
      if Char.of(u32(code)) is some(c) { found.push(c) }
    }
  }

  if found.is_empty() { panic("an empty class") }
  found
}

// Unicode's own list leaves out the modifier, commercial and heavy minus signs.
pub const dashes: List<Char> = all_in("Dash") + "˗⁒➖".char_list()

// The usual one, the full-width one, the Arabic one and the Arabic thousands separator.
pub const commas: List<Char> = ",，\u{60c}\u{66c}".char_list()

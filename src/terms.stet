// Terms, and the one spelling under which each is kept.

import unicode

// A heading, followed by a subheading for each level of subentry, as in ["bread", "rye"].
pub type Term = List<Text> where it.size >= 1

pub type TermError = no_heading | blank_heading(List<Text>) | control_character(List<Text>)

TermError is Shown {
  fn text(self) -> Text {
    match self {
      :no_heading => "a term needs at least one heading"
      :blank_heading(headings) => "the term {headings} has a blank heading"
      :control_character(headings) => "the term {headings} has a control character"
    }
  }
}

// Whether there's a heading, and each one shows something and has no control character once it's
// tidied.
pub spec fn is_valid(headings: [Str]) -> Bool {
  headings.size > 0 and every heading in headings { is_readable(tidy(heading)) }
}

spec fn is_readable(heading: Str) -> Bool {
  (any c in heading.chars { c != ' ' and not unicode.is_default_ignorable(c) })
    and every c in heading.chars { unicode.category(c) != :control }
}

pub fn normalize(headings: [Str]) -> Term fails TermError {
  claim succeeds == is_valid(headings)
  claim if succeeds {
    result.size == headings.size
      and every level, heading in headings { result[level] == tidy(heading) }
  }

  if headings.is_empty() { fail :no_heading }

  term = headings.map(heading => tidy(heading))
  if term.any(heading => is_blank(heading)) { fail :blank_heading(term) }

  // These print as nothing, or give orders to a terminal.
  if term.any(heading => heading.chars.any(c => unicode.category(c) == :control)) {
    fail :control_character(term)
  }

  term
}

// Headings that print alike have to be one entry, so this drops hints about line breaks, trims
// each, makes each run of whitespace one space, and composes accents. That also keeps a heading
// from adding a line to a text index.
fn tidy(heading: Str) -> Text {
  // ASCII has no hints and no accents.
  if heading.is_ascii() { return unicode.words(heading).join(" ") }

  unhinted = unicode.split_where(heading, c => is_break_hint(c)).join("")
  unicode.nfc(unicode.words(unhinted).join(" "))
}

// A soft hyphen, a zero-width space, a word joiner or a byte order mark. Other invisible characters
// can change how their neighbors are drawn, so they stay.
fn is_break_hint(c: Char) -> Bool { c is '\u{ad}' | '\u{200b}' | '\u{2060}' | '\u{feff}' }

fn is_blank(heading: Str) -> Bool {
  heading.chars.all(c => c == ' ' or unicode.is_default_ignorable(c))
}

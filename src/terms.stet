// Terms, and the one spelling under which each is kept.

import unicode

// A heading, followed by a subheading for each level of subentry, as in ["bread", "rye"].
pub type Term = List<Text> where it.size >= 1

pub type TermError = no_heading | blank_heading(List<Text>) | control_character(List<Text>)

TermError is Shown {
  fn text(self) -> Text {
    match self {
      :no_heading => "a term needs at least one heading"
      :blank_heading(headings) => "the term {headings} has a blank heading"
      :control_character(headings) => "the term {headings} has a control character"
    }
  }
}

// Headings that print alike have to be one entry, so this trims each, makes each run of whitespace
// one space, and composes accents. That also keeps a heading from adding a line to a text index.
pub fn normalize(headings: [Str]) -> Term fails TermError {
  if headings.is_empty() { fail :no_heading }

  term = headings.map(heading => unicode.nfc(unicode.words(heading).join(" ")))
  if term.any(heading => is_blank(heading)) { fail :blank_heading(term) }

  // These print as nothing, or give orders to a terminal.
  if term.any(heading => heading.chars.any(c => unicode.category(c) == :control)) {
    fail :control_character(term)
  }

  term
}

fn is_blank(heading: Str) -> Bool {
  heading.chars.all(c => c == ' ' or unicode.is_default_ignorable(c))
}

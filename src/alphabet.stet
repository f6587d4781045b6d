// The keys and letter headings of the two built-in sort orders.

import text_search
import unicode
import ./ordering { SortKey }

// What comes between two words in a key. They're in sorting order, and before any digit or letter.
table Gap   | separator: Str {
  qualifier | "\t"  // a comma or a parenthesis, as in "New, Arthur"
  space     | " "
  nothing   | ""
}

// What comes before a sign in a key, to put it after the gaps and before any digit or letter.
const sign_prefix = "!"

// What comes before a number in a key. A raised or lowered one is a sign, and no other sign has a
// digit after its prefix, so these two come first.
table Digits  | prefix: Str {
  superscript | "{sign_prefix}0"
  subscript   | "{sign_prefix}1"
  ordinary    | ""
}

pub fn word_by_word(heading: Str) -> SortKey { alphabetize(heading, between_words: :space) }

pub fn letter_by_letter(heading: Str) -> SortKey { alphabetize(heading, between_words: :nothing) }

fn alphabetize(heading: Str, between_words: Gap) -> SortKey {
  var key = "", gap = Gap.nothing
  for run in without_thousands_commas(plain_chars(heading)).chunks_by(c => kind_of_digit(c)) {
    if kind_of_digit(run[0]) is some(kind) {
      close_gap(edit key, edit gap)
      key.add(kind.prefix)
      for c in number_key(run) { key.push_char(c) }
      continue
    }

    for c in run {
      if c is ',' | '(' {
        gap = :qualifier
      } else if divides_words(c) {
        if gap != :qualifier { gap = between_words }
      } else if not unicode.is_punctuation_or_symbol(c) {
        close_gap(edit key, edit gap)
        if is_sign(c, is_first: key.is_empty()) { key.add(sign_prefix) }
        key.push_char(c)
      }
    }
  }

  SortKey { letter: letter_heading(key), key }
}

// Adds the pending gap to the key, now that something follows it. So a key has none at either end.
fn close_gap(edit key: Text, edit gap: Gap) {
  if gap != :nothing and not key.is_empty() { key.add(gap.separator) }
  gap = :nothing
}

// Returns a heading in one case, with ASCII digits and unstyled letters, and with no accents or
// invisible characters, which would split a number. On its own, text_search.fold only knows the
// commoner characters.
fn plain_chars(heading: Str) -> List<Char> {
  text_search.fold(unicode.fold_simple(heading)).chars
    .map(c => unstyled(c))
    .filter(c => not unicode.is_default_ignorable(c) and not is_accent(c))
    .map(c => if unicode.digit_value(c) is some(value) { Char("0123456789"[value]) } else { c })
}

// Returns a to z for a letter such as "ℝ" or "ª", and any other character as it is.
fn unstyled(c: Char) -> Char {
  if c < '\u{80}' or unicode.script(c) is not (:latin | :common) { return c }
  plain = compatibility_form(c).lower_ascii()
  if unicode.is_letter(c) and plain is 'a'..='z' { plain } else { c }
}

// An accent that goes on a letter of any script, or one that stands beside it, as in "Qurʾan".
fn is_accent(c: Char) -> Bool {
  unicode.script(c) == :inherited or c is '\u{2b9}'..='\u{2ff}'
}

table kind_of_digit(c: Char) -> Digits? {
  '0'..='9'                             => :ordinary
  '⁰' or '¹' or '²' or '³' or '⁴'..='⁹' => :superscript
  '₀'..='₉'                             => :subscript
  else                                  => none
}

// Whether it's no part of a word, like "½" or a font's own glyph.
fn is_sign(c: Char, is_first: Bool) -> Bool {
  if unicode.category(c) is :nonspacing_mark | :spacing_mark { return is_first }
  not unicode.is_letter(c)
}

fn divides_words(c: Char) -> Bool {
  c.is_space() or c == '/' or unicode.category(c) == :dash_punctuation
}

fn without_thousands_commas(chars: [Char]) -> List<Char> {
  var kept = List<Char>()
  for at, c in chars {
    if not is_thousands_comma(chars, at) { kept.push(c) }
  }

  kept
}

// Whether it's a comma with a digit just before it, and exactly three of that kind just after it.
fn is_thousands_comma(chars: [Char], at: Size) -> Bool {
  chars.get(at) == ','
    and digit_at(chars, at - 1) is some(kind)
    and [1, 2, 3].all(step => digit_at(chars, at + step) == kind)
    and digit_at(chars, at + 4) != kind
}

fn digit_at(chars: [Char], at: Int) -> Digits? { kind_of_digit(try chars.get(at)) }

// Puts a 1 for each digit and then a 0 in front of a number, so that a shorter one sorts first.
fn number_key(run: [Char]) -> List<Char> {
  digits = run.map(c => if c.is_digit() { c } else { compatibility_form(c) })
  significant = digits[(digits.find_where(c => c != '0') else digits.size)..]
  List.filled(significant.size, Char('1')) + ['0'] + significant
}

// Returns the plain character that Unicode says this is a styled form of, as "2" is for "²", or
// else the character itself.
fn compatibility_form(c: Char) -> Char {
  if unicode.nfkc("{c}").char_list() is [plain] { plain } else { c }
}

fn letter_heading(key: Str) -> Text {
  match key.chars.first() {
    some(first) if unicode.is_letter(first) => "{unicode.upper_char(first)}"
    some(first) if first.is_digit() => "0–9"
    else => "Symbols"
  }
}

// Sort orders, and sorting terms by one.

part proofs/ordering

import text_search
import unicode
import ./terms { Term }

// Where a heading goes. Keys are compared by their code points, and `letter` is the letter heading
// that it's listed under, if it's a main heading.
pub data SortKey { letter: Text, key: Text }

pub data FiledTerm { letter: Text, term: Term }

// What an order says of each heading.
pub type Keys = Map<Text, SortKey>

pub spec fn has_keys(keys: Keys, term: [Text]) -> Bool {
  every heading in term { keys.has(heading) }
}

pub spec fn letter_of(term: Term, keys: Keys) -> [u8] {
  if term.size > 0 and keys.get(term[0]) is some(found) { found.letter } else { [] }
}

// Whether one heading has a lower key than another, or the same key and a lower spelling.
pub spec fn is_lower(a: Text, b: Text, keys: Keys) -> Bool {
  keys.get(a) is some(first)
    and keys.get(b) is some(second)
    and (first.key < second.key or (first.key == second.key and a < b))
}

// Whether b is a subentry of a, or else a has the lower heading where they first differ.
pub spec fn precedes(a: [Text], b: [Text], keys: Keys) -> Bool {
  any level in 0..b.size {
    level <= a.size
      and a[..level] == b[..level]
      and (level == a.size or is_lower(a[level], b[level], keys))
  }
}

// Whether each letter's terms are together and in order, and the letters go by their first terms.
pub spec fn is_in_order(terms: [Term], keys: Keys) -> Bool {
  every j in 0..terms.size {
    every i in 0..j {
      if letter_of(terms[i], keys) == letter_of(terms[j], keys) {
        precedes(terms[i], terms[j], keys) and not starts_letter(terms, j, keys)
      } else {
        precedes(terms[i], terms[j], keys) or not starts_letter(terms, i, keys)
      }
    }
  }
}

spec fn starts_letter(terms: [Term], at: Int, keys: Keys) -> Bool {
  not (0 < at < terms.size and letter_of(terms[at - 1], keys) == letter_of(terms[at], keys))
}

// Whether no term is there twice, and each is directly followed by all of its subentries.
pub spec fn is_grouped(terms: [Term]) -> Bool {
  every i in 0..terms.size {
    every j in 0..terms.size {
      if i != j and terms[i].is_prefix_of(terms[j]) {
        i < j and terms[i].is_prefix_of(terms[j - 1])
      }
    }
  }
}

pub spec fn is_distinct(terms: [Term]) -> Bool { terms.all_distinct(term => term) }

pub spec fn terms_of(filed: [FiledTerm]) -> [Term] { filed.map(each => each.term) }

// Asks the order about each heading just once.
pub fn keys_of(terms: [Term], order: fn(Str) -> SortKey) -> Keys {
  claim every term in terms { has_keys(result, term) }
  claim every heading, key in result { key == order(heading) }

  var keys = Keys()
  for done, term in terms {
    invariant every earlier in terms[..done] { has_keys(keys, earlier) }

    for level, heading in term {
      invariant has_keys(keys, term[..level])

      _ = keys.get_or_insert_by(heading, () => order(heading))
    }
  }

  keys
}

// Sorts terms level by level, so that each is followed by its subentries. Headings whose keys tie
// go by their spelling, so the order in which they were recorded never matters.
pub fn sort(terms: [Term], keys: Keys) -> List<FiledTerm> {
  proved require every term in terms { has_keys(keys, term) }

  claim is_permutation(terms_of(result), terms)
  claim every filed in result { filed.letter == letter_of(filed.term, keys) }
  claim if is_distinct(terms) {
    is_in_order(terms_of(result), keys) and is_grouped(terms_of(result))
  }

  var filings = terms.map(term => file(term, keys))
  prove filed_terms(filings) == terms
  sort_by_levels(edit filings)
  prove if is_distinct(terms) { is_ascending(filed_terms(filings), keys) } by {
    permutation_distinct(filed_terms(filings), terms, term => term)
    sorted_levels_ascend(filings, keys)
  }

  var filed =
    filings.map(filing => FiledTerm { letter: keys[filing.term[0]].letter, term: filing.term })
  prove terms_of(filed) == filed_terms(filings)
  prove is_permutation(terms_of(filed), terms)
  spec scattered = filed

  // An order may scatter a letter's keys. They're gathered where its first one falls, since a
  // reader would miss those under a second heading.
  firsts = first_positions(filed)
  filed.sort_by(each => firsts[each.letter])
  proof permutation_map(filed, scattered, each => each.term)
  proof permutation_transitive(terms_of(filed), terms_of(scattered), terms)
  prove if is_distinct(terms) {
    is_in_order(terms_of(filed), keys) and is_grouped(terms_of(filed))
  } by {
    gathered_is_in_order(filed, scattered, firsts, keys)
    ordered_is_grouped(terms_of(filed), keys)
  }

  filed
}

// A term while it's being sorted. Each level has a heading's key, and then its spelling.
type Filing { term: read Term, levels: List<(Str, Str)> }

fn file(term: Term, keys: Keys) -> Filing {
  proved require has_keys(keys, term)

  claim result.term == term and has_its_levels(result, keys)

  Filing { term, levels: term.map(heading => (keys[heading].key[..], heading[..])) }
}

fn sort_by_levels(edit filings: List<Filing>) {
  claim is_permutation(filings, old filings)
  claim is_permutation(filed_terms(filings), filed_terms(old filings))
  claim has_sorted_levels(filings)

  proof levels_are_ordered(filings)
  filings.sort_with((a, b) => a.levels < b.levels)
}

// Says where each letter first appears.
fn first_positions(filed: [FiledTerm]) -> Map<Text, Int> {
  claim are_firsts(result, filed, filed.size)

  var firsts = Map<Text, Int>()
  for at, each in filed {
    invariant every _, first in firsts { first < at }

    _ = firsts.get_or_insert(each.letter, at)
  }

  firsts
}

// What comes between two words in a key. They're in sorting order, and before any digit or letter.
table Gap   | mark: Str {
  qualifier | "\t"  // a comma or a parenthesis, as in "New, Arthur"
  space     | " "
  nothing   | ""
}

// What comes before a sign in a key, to put it after the gaps and before any digit or letter.
const sign_mark = "!"

// What comes before a number in a key. A raised or lowered one is a sign, and no other sign has a
// digit after its mark, so these two come first.
table Digits  | mark: Str {
  superscript | "!0"
  subscript   | "!1"
  ordinary    | ""
}

pub fn word_by_word(heading: Str) -> SortKey { alphabetize(heading, between_words: :space) }

pub fn letter_by_letter(heading: Str) -> SortKey { alphabetize(heading, between_words: :nothing) }

fn alphabetize(heading: Str, between_words: Gap) -> SortKey {
  var key = "", gap = Gap.nothing
  for run in without_thousands_commas(plain_chars(heading)).chunks_by(c => kind_of_digit(c)) {
    if kind_of_digit(run[0]) is some(kind) {
      if not key.is_empty() { key.add(gap.mark) }
      key.add(kind.mark)
      for c in number_key(run) { key.push_char(c) }
      gap = :nothing
      continue
    }

    for c in run {
      if c is ',' | '(' {
        gap = :qualifier
      } else if divides_words(c) {
        if gap != :qualifier { gap = between_words }
      } else if not unicode.is_punctuation_or_symbol(c) {
        if not key.is_empty() { key.add(gap.mark) }
        if is_sign(c, is_first: key.is_empty()) { key.add(sign_mark) }
        key.push_char(c)
        gap = :nothing
      }
    }
  }

  SortKey { letter: letter_heading(key), key }
}

// Returns a heading in one case, with ASCII digits and unstyled letters, and with no accents or
// invisible characters, which would split a number. On its own, text_search.fold only knows the
// commoner characters.
fn plain_chars(heading: Str) -> List<Char> {
  text_search.fold(unicode.fold_simple(heading)).chars
    .map(c => unstyled(c))
    .filter(c => not unicode.is_default_ignorable(c) and not is_accent(c))
    .map(c => if unicode.digit_value(c) is some(value) { Char("0123456789"[value]) } else { c })
}

// Returns a to z for a letter such as "ℝ" or "ª", and any other character as it is.
fn unstyled(c: Char) -> Char {
  if c < '\u{80}' or unicode.script(c) is not (:latin | :common) { return c }
  plain = compatibility_form(c).lower_ascii()
  if unicode.is_letter(c) and plain is 'a'..='z' { plain } else { c }
}

// A mark that goes on a letter of any script, or one that stands beside it, as in "Qurʾan".
fn is_accent(c: Char) -> Bool {
  unicode.script(c) == :inherited or c is '\u{2b9}'..='\u{2ff}'
}

table kind_of_digit(c: Char) -> Digits? {
  '0'..='9'                             => :ordinary
  '⁰' or '¹' or '²' or '³' or '⁴'..='⁹' => :superscript
  '₀'..='₉'                             => :subscript
  else                                  => none
}

// Whether it's no part of a word, like "½" or a font's own glyph.
fn is_sign(c: Char, is_first: Bool) -> Bool {
  if unicode.category(c) is :nonspacing_mark | :spacing_mark { return is_first }
  not unicode.is_letter(c)
}

fn divides_words(c: Char) -> Bool {
  c.is_space() or c == '/' or unicode.category(c) == :dash_punctuation
}

fn without_thousands_commas(chars: [Char]) -> List<Char> {
  var kept = List<Char>()
  for at, c in chars {
    if not is_thousands_comma(chars, at) { kept.push(c) }
  }

  kept
}

// Whether it's a comma with a digit just before it, and exactly three of that kind just after it.
fn is_thousands_comma(chars: [Char], at: Size) -> Bool {
  chars.get(at) == ','
    and digit_at(chars, at - 1) is some(kind)
    and [1, 2, 3].all(step => digit_at(chars, at + step) == kind)
    and digit_at(chars, at + 4) != kind
}

fn digit_at(chars: [Char], at: Int) -> Digits? { kind_of_digit(try chars.get(at)) }

// Puts a 1 for each digit and then a 0 in front of a number, so that a shorter one sorts first.
fn number_key(run: [Char]) -> List<Char> {
  digits = run.map(c => if c.is_digit() { c } else { compatibility_form(c) })
  significant = digits[(digits.find_where(c => c != '0') else digits.size)..]
  List.filled(significant.size, Char('1')) + ['0'] + significant
}

// Returns the plain character that Unicode says this is a styled form of, as "2" is for "²", or
// else the character itself.
fn compatibility_form(c: Char) -> Char {
  if unicode.nfkc("{c}").char_list() is [plain] { plain } else { c }
}

fn letter_heading(key: Str) -> Text {
  match key.chars.first() {
    some(first) if unicode.is_letter(first) => "{unicode.upper_char(first)}"
    some(first) if first.is_digit() => "0–9"
    else => "Symbols"
  }
}

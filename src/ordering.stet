// Sort orders, and sorting terms by one.

import text_search
import unicode
import ./terms { Term }

// Where a heading goes. Keys are compared by their code points, and `letter` is the letter heading
// that it's listed under, if it's a main heading.
pub data SortKey { letter: Text, key: Text }

pub data FiledTerm { letter: Text, term: Term }

// Sorts terms level by level, so that each is followed by its subentries. Headings whose keys tie
// go by their spelling, so the order in which they were recorded never matters.
pub fn sort(terms: [Term], order: fn(Str) -> SortKey) -> List<FiledTerm> {
  claim every term in terms {
    any filed in result { filed.term == term }
  }

  sort_by_keys(terms, keys_of(terms, order))
}

fn sort_by_keys(terms: [Term], keys: Map<Text, SortKey>) -> List<FiledTerm> {
  proved require every term in terms { has_keys(keys, term) }

  claim every term in terms {
    any filed in result { filed.term == term }
  }

  var filings = terms.map(term => file(term, keys))
  filings.sort_by(filing => filing.levels[..])

  // An order may scatter a letter's keys. They're gathered where its first one falls, since a
  // reader would miss those under a second heading.
  var letter_ranks = Map<Text, Int>()
  for filing in filings {
    _ = letter_ranks.get_or_insert(filing.letter, letter_ranks.size)
  }

  filings.sort_by(filing => letter_ranks[filing.letter])
  filings.map(filing => FiledTerm { letter: filing.letter, term: filing.term })
}

// A term while it's being sorted. Each level has a heading's key, and then its spelling.
type Filing { term: read Term, letter: Str, levels: List<(Str, Str)> }

fn file(term: Term, keys: Map<Text, SortKey>) -> Filing {
  proved require has_keys(keys, term)

  levels = term.map(heading => (keys[heading].key[..], heading[..]))
  Filing { term, letter: keys[term[0]].letter, levels }
}

// Asks the order about each heading just once.
fn keys_of(terms: [Term], order: fn(Str) -> SortKey) -> Map<Text, SortKey> {
  claim every term in terms { has_keys(result, term) }

  var keys = Map<Text, SortKey>()
  for done, term in terms {
    invariant every earlier in terms[..done] { has_keys(keys, earlier) }

    for level, heading in term {
      invariant every earlier in terms[..done] { has_keys(keys, earlier) }
      invariant has_keys(keys, term[..level])

      _ = keys.get_or_insert_by(heading, () => order(heading))
    }
  }

  keys
}

spec fn has_keys(keys: Map<Text, SortKey>, term: [Text]) -> Bool {
  every heading in term { keys.has(heading) }
}

// What comes between two words in a key. They're in sorting order, and before any digit or letter.
table Gap   | mark: Str {
  qualifier | "\t"  // a comma or a parenthesis, as in "New, Arthur"
  space     | " "
  nothing   | ""
}

pub fn word_by_word(heading: Str) -> SortKey { alphabetize(heading, between_words: :space) }

pub fn letter_by_letter(heading: Str) -> SortKey { alphabetize(heading, between_words: :nothing) }

fn alphabetize(heading: Str, between_words: Gap) -> SortKey {
  // Invisible characters go first, or one would split the number that it's in.
  chars = text_search.fold(heading).chars.filter(c => not unicode.is_default_ignorable(c))
  var key = "", gap = Gap.nothing
  for run in chars.chunks_by(c => c.is_digit()) {
    for c in if run[0].is_digit() { number_key(run) } else { copy run } {
      if c is ',' | '(' {
        gap = :qualifier
      } else if divides_words(c) {
        if gap != :qualifier { gap = between_words }
      } else if not unicode.is_punctuation_or_symbol(c) {
        if not key.is_empty() { key.add(gap.mark) }
        key.push_char(c)
        gap = :nothing
      }
    }
  }

  // Unicode doesn't class "½" or a font's own glyph as a symbol, but a reader would.
  if not key.chars.any(c => unicode.is_letter(c) or unicode.is_digit(c)) { key.clear() }
  SortKey { letter: letter_heading(key), key }
}

fn divides_words(c: Char) -> Bool {
  c.is_space() or c == '/' or unicode.category(c) == :dash_punctuation
}

// Puts a 1 for each digit and then a 0 in front of a number, so that a shorter one sorts first.
fn number_key(digits: [Char]) -> List<Char> {
  significant = digits[(digits.find_where(c => c != '0') else digits.size)..]
  List.filled(significant.size, Char('1')) + ['0'] + significant
}

fn letter_heading(key: Str) -> Text {
  first = key.chars.first() else return "Symbols"
  if first.is_digit() { "0–9" } else { "{unicode.upper_char(first)}" }
}

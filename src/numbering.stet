// How a range's page numbers are written.

import unicode
import ./marks { Marks, has_no_digit, usual_marks }
import ./ranges { Kind, Range, last_front_page }

// A convention for how much of a range's second number is written.
pub type Shortening =
  | full        // 42–45, 101–108, 112–115, 321–328
  | chicago     // 42–45, 101–8, 112–15, 321–28
  | two_digits  // 42–45, 101–08, 112–15, 321–28
  | oxford      // 42–5, 101–8, 112–15, 321–8
  | minimal     // 42–5, 101–8, 112–5, 321–8

// Returns the range's pages as they're printed, without any mark. Roman numerals are never
// shortened, since their ends can't be read alone.
pub fn label(range: Range, shortening: Shortening) -> Text {
  claim if range.part == :body { reads_as(result, decimal(range.first), decimal(range.last)) }

  if range.part == :front {
    first = roman(range.first)
    return if range.first == range.last { first } else { "{first}–{roman(range.last)}" }
  }

  first = "{range.first}"
  if range.first == range.last { return first }
  proof digits_only_grow(range.first, range.last)
  "{first}–{shorten(first, "{range.last}", fewest_digits(range, shortening))}"
}

// Returns what follows the pages, to say where on them the term is.
pub fn mark(kind: Kind, marks: Marks) -> Text {
  match kind {
    :text => ""
    :figure => marks.figures
    :table => marks.tables
    :unnumbered_note => "n"
    :notes(first, last) => if first == last { "n{first}" } else { "nn{first}–{last}" }
  }
}

// Whatever the marks, a figure or a table never prints like any other kind.
pub proof fn marks_tell_kinds_apart(kind: Kind, other: Kind, marks: Marks) {
  require kind is :figure | :table, other != kind

  claim mark(kind, marks) != mark(other, marks)

  chosen = if kind == :figure { marks.figures } else { marks.tables }
  if chosen.size > 1 { has_no_digit(chosen, 1) }
  if chosen.size > 2 { has_no_digit(chosen, 2) }
}

// Returns what goes before a mark, so that it isn't read as part of a Roman numeral.
pub fn gap(range: Range) -> Str {
  if range.part == :front { " " } else { "" }
}

// Whether a reader takes the printed text for the pages that have these digits.
pub spec fn reads_as(printed: [u8], first: [u8], last: [u8]) -> Bool {
  if first == last { return printed == first }
  start = first + "–"
  printed.size > start.size
    and printed[..start.size] == start
    and read_back(first, printed[start.size..]) == last
}

// Returns how many digits of the last page are written even if they're the same as the first
// page's, or none if all of them are.
fn fewest_digits(range: Range, shortening: Shortening) -> Size? {
  match shortening {
    :full => none
    :chicago if range.first < 100 or range.first % 100 == 0 => none
    :chicago => if range.first % 100 < 10 { 1 } else { 2 }
    :two_digits => 2

    // "Fifteen" is one word, so its digits stay together.
    :oxford => if 10 <= range.last % 100 <= 19 { 2 } else { 1 }
    :minimal => 1
  }
}

// What a reader makes of a range's second number: any digits that it lacks are the first's.
spec fn read_back(first: [u8], written: [u8]) -> [u8] {
  first[..max(first.size - written.size, 0)] + written
}

// Leaves out the digits at the start of `last` that `first` has too.
fn shorten(first: Str, last: Str, fewest: Size?) -> Text {
  proved require last.is_ascii()

  claim if first.size <= last.size { read_back(first, result) == last }
  claim if first != last and last.size > 0 { result.size > 0 }

  kept = fewest else return last
  if first.size != last.size { return last }

  var shared = 0
  while shared < last.size - kept and first[shared] == last[shared] { shared += 1 }
  last[shared..]
}

const roman_symbols: List<(Int, Text)> = [
  (1000, "m"),
  (900, "cm"),
  (500, "d"),
  (400, "cd"),
  (100, "c"),
  (90, "xc"),
  (50, "l"),
  (40, "xl"),
  (10, "x"),
  (9, "ix"),
  (5, "v"),
  (4, "iv"),
  (1, "i"),
]

fn roman(page: Int) -> Text {
  var numeral = "", rest = page
  for (value, symbol) in roman_symbols {
    numeral.add(symbol.repeat(rest / value))
    rest %= value
  }

  numeral
}

const roman_numerals: Set<Text> = Set.of(List.filled_by(last_front_page, at => roman(at + 1)))

// Whether a reader who met the text in a list of pages would take the start of it for more pages,
// with or without marks. A reader knows f and t even in an index that has others.
pub fn looks_like_pages(text: Str, marks: Marks = usual_marks) -> Bool {
  visible = unicode.split_where(text, c => unicode.is_default_ignorable(c)).join("")
  (start, rest) = visible.trim_start().cut_text(", ")

  // An invisible character may have kept a space at the end from being trimmed.
  item = (if rest is none { start.trim_end() } else { start }).trim_chars("*")

  // Joined notes have a dash of their own, so "45nn3–5" comes in two pieces.
  var needs_last_note = false
  for piece in split_at_dashes(item) {
    if marks != usual_marks and not needs_last_note and is_marked_page(piece, marks) { continue }
    if not (if needs_last_note { is_number(piece) } else { looks_like_page(piece) }) {
      return false
    }

    needs_last_note = piece.contains("nn")
  }

  not needs_last_note
}

// Any spaces around a dash go with it.
fn split_at_dashes(item: Str) -> List<Str> {
  var pieces = unicode.split_where(item, c => is_range_dash(c))
  for at in 1..pieces.size {
    pieces[at - 1] = pieces[at - 1].trim_end()
    pieces[at] = pieces[at].trim_start()
  }

  pieces
}

// Unicode's category of dashes and hyphens leaves out the swung dash and the minus signs.
fn is_range_dash(c: Char) -> Bool {
  unicode.category(c) == :dash_punctuation or c is '⁓' | '−' | '⁻' | '₋' | '˗' | '⁒' | '➖'
}

const mark_letters = ascii_set("ftn")

// Whether it's a number or a Roman numeral, which may be followed by a mark up to its dash.
fn looks_like_page(piece: Str) -> Bool {
  at = piece.find_in(mark_letters) else return is_number(piece) or roman_numerals.has(piece)
  is_page_before_mark(piece[..at]) and looks_like_mark(piece[at..])
}

// Whether it's a page with one of these marks, however the accents of either are composed.
fn is_marked_page(piece: Str, marks: Marks) -> Bool {
  composed = unicode.nfc(piece)
  [marks.figures, marks.tables].any(mark => {
    composed.strip_suffix(unicode.nfc(mark)) is some(page) and is_page_before_mark(page)
  })
}

fn is_page_before_mark(page: Str) -> Bool {
  is_number(page) or (page.ends_with(" ") and roman_numerals.has(page.trim_end()))
}

fn looks_like_mark(text: Str) -> Bool {
  if text is "f" | "t" | "n" { return true }
  (text.strip_prefix("nn") else text.strip_prefix("n")) is some(note) and is_number(note)
}

// Whether it's digits of any script, with any commas between them.
fn is_number(word: Str) -> Bool {
  not word.is_empty()
    and word.chars.all(c => unicode.is_digit(c) or is_comma(c))
    and unicode.trim_where(word, c => is_comma(c)).size == word.size
}

// Full-width and Arabic digits come with commas of their own.
fn is_comma(c: Char) -> Bool { c is ',' | '，' | '\u{60c}' | '\u{66c}' }

proof fn digits_only_grow(small: Int, large: Int) {
  require 0 <= small <= large

  claim 1 <= decimal(small).size <= decimal(large).size

  if small >= 10 { digits_only_grow(small / 10, large / 10) }
}

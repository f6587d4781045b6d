// How a range's page numbers are written.

import ./marks { Marks, has_no_digit }
import ./ranges { Kind, Range }

// A convention for how much of a range's second number is written.
pub type Shortening =
  | full        // 42–45, 101–108, 112–115, 321–328
  | chicago     // 42–45, 101–8, 112–15, 321–28
  | two_digits  // 42–45, 101–08, 112–15, 321–28
  | oxford      // 42–5, 101–8, 112–15, 321–8
  | minimal     // 42–5, 101–8, 112–5, 321–8

// Returns the range's pages as they're printed, without any mark. Roman numerals are never
// shortened, since their ends can't be read alone.
pub fn label(range: Range, shortening: Shortening) -> Text {
  claim if range.part == :body { reads_as(result, decimal(range.first), decimal(range.last)) }

  if range.part == :front {
    first = roman(range.first)
    return if range.first == range.last { first } else { "{first}–{roman(range.last)}" }
  }

  first = "{range.first}"
  if range.first == range.last { return first }
  proof digits_only_grow(range.first, range.last)
  "{first}–{shorten(first, "{range.last}", fewest_digits(range, shortening))}"
}

// Returns what follows the pages, to say where on them the term is.
pub fn mark(kind: Kind, marks: Marks) -> Text {
  match kind {
    :text => ""
    :figure => marks.figures
    :table => marks.tables
    :unnumbered_note => "n"
    :notes(first, last) => if first == last { "n{first}" } else { "nn{first}–{last}" }
  }
}

// Whatever the marks, a figure or a table never prints like any other kind.
pub proof fn marks_tell_kinds_apart(kind: Kind, other: Kind, marks: Marks) {
  require kind is :figure | :table, other != kind

  claim mark(kind, marks) != mark(other, marks)

  chosen = if kind == :figure { marks.figures } else { marks.tables }
  if chosen.size > 1 { has_no_digit(chosen, 1) }
  if chosen.size > 2 { has_no_digit(chosen, 2) }
}

// Returns what goes before a mark, so that it isn't read as part of a Roman numeral.
pub fn gap(range: Range) -> Str {
  if range.part == :front { " " } else { "" }
}

// Whether a reader takes the printed text for the pages that have these digits.
pub spec fn reads_as(printed: [u8], first: [u8], last: [u8]) -> Bool {
  if first == last { return printed == first }
  start = first + "–"
  printed.size > start.size
    and printed[..start.size] == start
    and read_back(first, printed[start.size..]) == last
}

// Returns how many digits of the last page are written even if they're the same as the first
// page's, or none if all of them are.
fn fewest_digits(range: Range, shortening: Shortening) -> Size? {
  match shortening {
    :full => none
    :chicago if range.first < 100 or range.first % 100 == 0 => none
    :chicago => if range.first % 100 < 10 { 1 } else { 2 }
    :two_digits => 2

    // "Fifteen" is one word, so its digits stay together.
    :oxford => if 10 <= range.last % 100 <= 19 { 2 } else { 1 }
    :minimal => 1
  }
}

// What a reader makes of a range's second number: any digits that it lacks are the first's.
spec fn read_back(first: [u8], written: [u8]) -> [u8] {
  first[..max(first.size - written.size, 0)] + written
}

// Leaves out the digits at the start of `last` that `first` has too.
fn shorten(first: Str, last: Str, fewest: Size?) -> Text {
  proved require last.is_ascii()

  claim if first.size <= last.size { read_back(first, result) == last }
  claim if first != last and last.size > 0 { result.size > 0 }

  kept = fewest else return last
  if first.size != last.size { return last }

  var shared = 0
  while shared < last.size - kept and first[shared] == last[shared] { shared += 1 }
  last[shared..]
}

const roman_symbols: List<(Int, Text)> = [
  (1000, "m"),
  (900, "cm"),
  (500, "d"),
  (400, "cd"),
  (100, "c"),
  (90, "xc"),
  (50, "l"),
  (40, "xl"),
  (10, "x"),
  (9, "ix"),
  (5, "v"),
  (4, "iv"),
  (1, "i"),
]

pub fn roman(page: Int) -> Text {
  var numeral = "", rest = page
  for (value, symbol) in roman_symbols {
    numeral.add(symbol.repeat(rest / value))
    rest %= value
  }

  numeral
}

proof fn digits_only_grow(small: Int, large: Int) {
  require 0 <= small <= large

  claim 1 <= decimal(small).size <= decimal(large).size

  if small >= 10 { digits_only_grow(small / 10, large / 10) }
}

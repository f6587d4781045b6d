// Tells whether a folded subheading could be misread as pages.

import unicode
import ./marks { Marks, usual_marks }
import ./numbering { roman }
import ./ranges { last_front_page }

// Whether a reader who met the text in a list of pages would take the start of it for more pages,
// with or without marks. A reader knows f and t even in an index that has others.
pub fn looks_like_pages(text: Str, marks: Marks = usual_marks) -> Bool {
  visible = unicode.split_where(text, c => unicode.is_default_ignorable(c)).join("")
  (start, rest) = visible.trim_start().cut_text(", ")

  // An invisible character may have kept a space at the end from being trimmed.
  item = (if rest is none { start.trim_end() } else { start }).trim_chars("*")

  // Joined notes have a dash of their own, so "45nn3–5" comes in two pieces.
  var needs_last_note = false
  for piece in split_at_dashes(item) {
    if needs_last_note {
      if not is_number(piece) { return false }
      needs_last_note = false
    } else {
      mark = after_page(piece) else return false
      needs_last_note = starts_joined_notes(mark)
      if not (needs_last_note or is_whole_mark(mark, marks)) { return false }
    }
  }

  not needs_last_note
}

// Any spaces around a dash go with it.
fn split_at_dashes(item: Str) -> List<Str> {
  var pieces = unicode.split_where(item, c => is_range_dash(c))
  for at in 1..pieces.size {
    pieces[at - 1] = pieces[at - 1].trim_end()
    pieces[at] = pieces[at].trim_start()
  }

  pieces
}

// Unicode's category of dashes and hyphens leaves out the swung dash and the minus signs.
fn is_range_dash(c: Char) -> Bool {
  unicode.category(c) == :dash_punctuation or c is '⁓' | '−' | '⁻' | '₋' | '˗' | '⁒' | '➖'
}

const roman_numerals: Set<Text> = Set.of(List.filled_by(last_front_page, at => roman(at + 1)))

// Returns what stands where a mark would, which is "" after a bare page, or none if the piece
// doesn't start with a page. A mark comes straight after a number, or after a numeral and a space.
fn after_page(piece: Str) -> Str? {
  if after_number(piece) is some(mark) { return mark }

  (numeral, after_space) = piece.cut(' ')
  if not roman_numerals.has(numeral) { return none }
  mark = after_space else return ""
  if mark.is_blank() { none } else { mark.trim_start() }
}

// Whether it's the "nn3" of "45nn3–5".
fn starts_joined_notes(mark: Str) -> Bool {
  mark.strip_prefix("nn") is some(first) and is_number(first)
}

// Whether it's the whole mark of some kind of page. A page of text has an empty one.
fn is_whole_mark(mark: Str, marks: Marks) -> Bool {
  mark is "" | "f" | "t" | "n"
    or (mark.strip_prefix("n") is some(note) and is_number(note))
    or is_chosen_mark(mark, marks)
}

// Whether a style chose it in place of f or t, however the accents of either are composed.
fn is_chosen_mark(mark: Str, marks: Marks) -> Bool {
  // Every index is built with the usual marks, so they're spared the time that composing takes.
  if marks == usual_marks { return false }

  composed = unicode.nfc(mark)
  composed == unicode.nfc(marks.figures) or composed == unicode.nfc(marks.tables)
}

fn is_number(text: Str) -> Bool { after_number(text) is some("") }

// Returns what follows the number that the text starts with, or none if it doesn't start with one.
// A number is digits of any script, with any commas between them.
fn after_number(text: Str) -> Str? {
  (number, rest) = unicode.split_prefix_where(text, c => unicode.is_digit(c) or is_comma(c))
  if number.is_empty() { return none }
  if unicode.trim_where(number, c => is_comma(c)).size == number.size { rest } else { none }
}

// Full-width and Arabic digits come with commas of their own.
fn is_comma(c: Char) -> Bool { c is ',' | '，' | '\u{60c}' | '\u{66c}' }

// Tells whether a folded subheading could be misread as pages.

import unicode
import ./marks { Marks, usual_marks }
import ./numbering { roman }
import ./ranges { last_front_page }

const roman_numerals: Set<Text> = Set.of(List.filled_by(last_front_page, at => roman(at + 1)))

// Whether a reader who met the text in a list of pages would take the start of it for more pages,
// with or without marks. A reader knows f and t even in an index that has others.
pub fn looks_like_pages(text: Str, marks: Marks = usual_marks) -> Bool {
  visible = unicode.split_where(text, c => unicode.is_default_ignorable(c)).join("")
  (start, rest) = visible.trim_start().cut_text(", ")

  // An invisible character may have kept a space at the end from being trimmed.
  item = (if rest is none { start.trim_end() } else { start }).trim_chars("*")

  // Joined notes have a dash of their own, so "45nn3–5" comes in two pieces.
  var needs_last_note = false
  for piece in split_at_dashes(item) {
    if marks != usual_marks and not needs_last_note and is_marked_page(piece, marks) { continue }
    if not (if needs_last_note { is_number(piece) } else { looks_like_page(piece) }) {
      return false
    }

    needs_last_note = piece.contains("nn")
  }

  not needs_last_note
}

// Any spaces around a dash go with it.
fn split_at_dashes(item: Str) -> List<Str> {
  var pieces = unicode.split_where(item, c => is_range_dash(c))
  for at in 1..pieces.size {
    pieces[at - 1] = pieces[at - 1].trim_end()
    pieces[at] = pieces[at].trim_start()
  }

  pieces
}

// Unicode's category of dashes and hyphens leaves out the swung dash and the minus signs.
fn is_range_dash(c: Char) -> Bool {
  unicode.category(c) == :dash_punctuation or c is '⁓' | '−' | '⁻' | '₋' | '˗' | '⁒' | '➖'
}

const mark_letters = ascii_set("ftn")

// Whether it's a number or a Roman numeral, which may be followed by a mark up to its dash.
fn looks_like_page(piece: Str) -> Bool {
  at = piece.find_in(mark_letters) else return is_number(piece) or roman_numerals.has(piece)
  is_page_before_mark(piece[..at]) and looks_like_mark(piece[at..])
}

// Whether it's a page with one of these marks, however the accents of either are composed.
fn is_marked_page(piece: Str, marks: Marks) -> Bool {
  composed = unicode.nfc(piece)
  [marks.figures, marks.tables].any(mark => {
    composed.strip_suffix(unicode.nfc(mark)) is some(page) and is_page_before_mark(page)
  })
}

fn is_page_before_mark(page: Str) -> Bool {
  is_number(page) or (page.ends_with(" ") and roman_numerals.has(page.trim_end()))
}

fn looks_like_mark(text: Str) -> Bool {
  if text is "f" | "t" | "n" { return true }
  (text.strip_prefix("nn") else text.strip_prefix("n")) is some(note) and is_number(note)
}

// Whether it's digits of any script, with any commas between them.
fn is_number(word: Str) -> Bool {
  not word.is_empty()
    and word.chars.all(c => unicode.is_digit(c) or is_comma(c))
    and unicode.trim_where(word, c => is_comma(c)).size == word.size
}

// Full-width and Arabic digits come with commas of their own.
fn is_comma(c: Char) -> Bool { c is ',' | '，' | '\u{60c}' | '\u{66c}' }

// The letters that follow a page to say that a term is in a figure or a table.

import unicode

pub type MarkError = not_letters(Text) | used_for_notes(Text) | used_for_both(Text)

MarkError is Shown {
  fn text(self) -> LogLine {
    match self {
      :not_letters(mark) => "the mark {mark} must be one or more letters"
      :used_for_notes(mark) => "the mark {mark} is kept for notes"
      :used_for_both(mark) => "the mark {mark} can't be for both figures and tables"
    }
  }
}

pub type Marks { pub readonly figures: Text, pub readonly tables: Text }
  claim are_valid(@figures, @tables)

Marks is Equal

// Lets a caller keep a style in a file, as JSON for instance. The marks are checked as they're
// read.
pub Marks is StandIn {
  fn stand_in(self) -> Chosen { Chosen { figures: @figures, tables: @tables } }

  rejection = "must be two different marks, each made of letters, and neither of them n"

  fn from_stand_in(take chosen: Chosen) -> Marks? {
    Marks(chosen.figures, chosen.tables) catch _ { return none }
  }
}

pub data Chosen { figures: Text = "f", tables: Text = "t" }

pub const usual_marks = Marks { figures: "f", tables: "t" }

spec fn are_valid(figures: Str, tables: Str) -> Bool {
  is_valid(figures) and is_valid(tables) and unicode.nfc(figures) != unicode.nfc(tables)
}

pub spec fn is_valid(mark: Str) -> Bool {
  mark != "" and mark != "n" and every at, c in mark.char_list() {
    is_accent = unicode.category(c) is :nonspacing_mark | :spacing_mark
    (unicode.is_letter(c) or (at > 0 and is_accent)) and not unicode.is_default_ignorable(c)
  }
}

// Chooses either mark or both, as in `Marks(figures: "fig", tables: "tab")`. They're checked as a
// pair, so that a style can't fail when it's printed.
pub fn Marks.new(figures: Str = "f", tables: Str = "t") -> Marks fails MarkError {
  claim succeeds == are_valid(figures, tables)
  claim if succeeds { result.figures == figures and result.tables == tables }

  check_mark(figures)
  check_mark(tables)

  // A reader couldn't tell a figure from a table.
  if unicode.nfc(figures) == unicode.nfc(tables) { fail :used_for_both(figures) }
  Marks { figures, tables }
}

// So a mark is never a numbered note's, such as "n3".
pub proof fn has_no_digit(mark: Str, at: Int) {
  require is_valid(mark), 0 <= at < mark.size

  claim not mark[at].is_digit()

  if mark[at].is_digit() {
    utf8_chars_cut(mark, at)
    position = utf8_chars(mark[..at]).size
    prove mark.char_list()[position] is '0'..='9'
  }
}

fn check_mark(mark: Str) fails MarkError {
  if not is_letters(mark) { fail :not_letters(mark) }

  // "12n" is a note. A note never prints as "12nn", so that's free.
  if mark == "n" { fail :used_for_notes(mark) }
}

fn is_letters(mark: Str) -> Bool {
  chars = mark.char_list()
  chars.first() is some(first) and unicode.is_letter(first) and chars.all(c => is_visible_part(c))
}

// A letter, an accent or a vowel sign. Unicode counts a few invisible characters among those, but
// they'd let a figure print like a page of text or like a table.
fn is_visible_part(c: Char) -> Bool {
  (unicode.is_letter(c) or unicode.category(c) is :nonspacing_mark | :spacing_mark)
    and not unicode.is_default_ignorable(c)
}

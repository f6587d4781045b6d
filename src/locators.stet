// Pages and notes as a caller gives them.

import ./ranges { Kind, Part, Range, Spot, last_front_page }

// A span includes both its ends. One that runs from the front matter into the main pages has to be
// given as two, since only the caller knows where the front matter ends.
pub type Locator = page(Int) | span(Int, Int) | front_page(Int) | front_span(Int, Int)

// A note is on one page, so it can't be given a span.
pub type Page = page(Int) | front_page(Int)

pub type PageError = below_one(Int) | backwards(Int, Int) | no_roman_numeral(Int)

PageError is Shown {
  fn text(self) -> Text {
    match self {
      :below_one(page) => "there's no page {page}, since pages start at 1"
      :backwards(first, last) => "the span from {first} to {last} runs backwards"
      :no_roman_numeral(page) => "front matter ends by page {last_front_page}, so it has no {page}"
    }
  }
}

pub type NoteError = number_below_one(Int)

NoteError is Shown {
  fn text(self) -> Text {
    match self {
      :number_below_one(number) => "there's no note {number}, since notes start at 1"
    }
  }
}

pub spec fn Locator.has(self, part: Part, page: Int) -> Bool {
  match self {
    :page(only) => part == :body and page == only
    :span(first, last) => part == :body and first <= page <= last
    :front_page(only) => part == :front and page == only
    :front_span(first, last) => part == :front and first <= page <= last
  }
}

pub spec fn Locator.is_valid(self) -> Bool {
  match self {
    :page(only) => 1 <= only
    :span(first, last) => 1 <= first <= last
    :front_page(only) => 1 <= only <= 3999
    :front_span(first, last) => 1 <= first <= last <= 3999
  }
}

pub fn to_range(locator: Locator, kind: Kind, is_main: Bool) -> Range fails PageError {
  proved require kind is :text | :figure | :table

  claim succeeds == locator.is_valid()
  claim if succeeds { result.is_main == is_main }
  claim if succeeds {
    every spot: Spot {
      ranges.covers(result, spot) == (spot.kind == kind and locator.has(spot.part, spot.page))
    }
  }

  (part, first, last) = match locator {
    :page(page) => (Part.body, page, page)
    :span(from, to) => (Part.body, from, to)
    :front_page(page) => (Part.front, page, page)
    :front_span(from, to) => (Part.front, from, to)
  }

  if first < 1 { fail :below_one(first) }
  if last < first { fail :backwards(first, last) }
  if part == :front and last > last_front_page { fail :no_roman_numeral(last) }
  Range { part, first, last, is_main, kind }
}

pub spec fn is_valid_note(page: Page, number: Int?) -> Bool {
  (if number is some(given) { 1 <= given }) and match page {
    :page(only) => 1 <= only
    :front_page(only) => 1 <= only <= 3999
  }
}

// Whether a spot is the note that has this page and this number, or no number.
pub spec fn is_note(spot: Spot, page: Page, number: Int?) -> Bool {
  (match page {
    :page(only) => spot.part == :body and spot.page == only
    :front_page(only) => spot.part == :front and spot.page == only
  })
    and match spot.kind {
      :notes(first, last) => number == first and number == last
      else => number is none and spot.kind == :unnumbered_note
    }
}

pub fn note_to_range(page: Page, number: Int?, is_main: Bool) -> Range fails PageError | NoteError {
  claim succeeds == is_valid_note(page, number)
  claim if succeeds { result.is_main == is_main }
  claim if succeeds {
    every spot: Spot { ranges.covers(result, spot) == is_note(spot, page, number) }
  }

  locator: Locator = match page {
    :page(only) => :page(only)
    :front_page(only) => :front_page(only)
  }

  range = to_range(locator, :text, is_main)
  given = number else return Range { ..range, kind: :unnumbered_note }
  if given < 1 { fail NoteError.number_below_one(given) }
  Range { ..range, kind: :notes(given, given) }
}

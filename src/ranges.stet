// Ranges of pages, and how those that were recorded for a term are merged.

part proofs/ranges

import ./runs { Run }

// Front matter is numbered in Roman numerals, and the main pages start again from 1.
pub type Part = front | body

// Roman numerals have no standard form above this.
pub const last_front_page = 3999

pub type PageNumber = Int where it >= 1

pub type NoteNumber = Int where it >= 1

// Where on its pages a term occurs. Numbered notes have the first and last of their numbers, which
// are the same for a single note.
pub type Kind = text | figure | table | unnumbered_note | notes(NoteNumber, NoteNumber)

// Both ends are included. A range has just one part, so it can't join front matter to the body.
pub data Range {
  part: Part,
  first: PageNumber,
  last: PageNumber,
  is_main: Bool,
  kind: Kind = :text,
} where first <= last and (part == :body or last <= last_front_page) and fits(kind, first, last)

// Notes are on one page, and their numbers don't run backwards.
fn fits(kind: Kind, first: Int, last: Int) -> Bool {
  match kind {
    :text | :figure | :table => true
    :unnumbered_note => first == last
    :notes(first_note, last_note) => first == last and first_note <= last_note
  }
}

pub spec fn Range.has(self, part: Part, page: Int) -> Bool {
  @part == part and @first <= page <= @last
}

// One thing that a reader can look up, such as a figure on page xi, or a single note on page 45.
pub data Spot { part: Part, page: Int, kind: Kind }

pub spec fn covers(range: Range, spot: Spot) -> Bool {
  range.has(spot.part, spot.page)
    and if range.kind is :notes(first, last) {
      spot.kind is :notes(number, same) and number == same and first <= number <= last
    } else {
      spot.kind == range.kind
    }
}

pub spec fn lists(ranges: [Range], spot: Spot) -> Bool {
  any range in ranges { covers(range, spot) }
}

pub spec fn marks(ranges: [Range], spot: Spot) -> Bool {
  any range in ranges { range.is_main and covers(range, spot) }
}

// Whether both have the same spots, and the same ones as main discussions.
pub spec fn same_pages(a: [Range], b: [Range]) -> Bool {
  (every spot: Spot { lists(a, spot) == lists(b, spot) })
    and every spot: Spot { marks(a, spot) == marks(b, spot) }
}

// Whether the ranges are in the book's order, with no spot twice and no two that could be one.
pub spec fn is_merged(ranges: [Range]) -> Bool {
  every j in 0..ranges.size {
    every i in 0..j {
      stands_before(ranges[i], ranges[j]) and are_apart(ranges[i], ranges[j])
    }
  }
}

pub spec fn stands_before(a: Range, b: Range) -> Bool {
  if a.part != b.part { return a.part == :front }
  if a.first != b.first { return a.first < b.first }
  match a.kind {
    :text => b.kind != :text
    :figure => b.kind is not :text | :figure
    :table => b.kind is :unnumbered_note | :notes(_, _)
    :unnumbered_note => b.kind is :notes(_, _)
    :notes(number, _) => b.kind is :notes(later, _) and number < later
  }
}

// Whether two ranges neither overlap nor could be joined.
pub spec fn are_apart(a: Range, b: Range) -> Bool {
  gap = if a.is_main == b.is_main { 1 } else { 0 }
  a.part != b.part or match (a.kind, b.kind) {
    (:notes(a_first, a_last), :notes(b_first, b_last)) =>
      a.first != b.first or a_last + gap < b_first or b_last + gap < a_first
    (:unnumbered_note, :unnumbered_note) => a.first != b.first
    else => a.kind != b.kind or a.last + gap < b.first or b.last + gap < a.first
  }
}

// Returns the fewest ranges that list each recorded spot once. A spot that was recorded both as a
// main discussion and as a mention is a main discussion.
pub fn merge(recorded: [Range]) -> List<Range> {
  claim same_pages(result, recorded)
  claim is_merged(result)

  // Text comes out in order, so an entry that has nothing else is spared the grouping and the sort,
  // which would double the time that it takes.
  var merged =
    merge_series(recorded, text_sample(:front)) + merge_series(recorded, text_sample(:body))
  others = recorded.filter(range => range.kind != :text)
  if others.is_empty() { return merged }

  groups = others.group_by(range => range.series())
  prove every series, group in groups { is_series_of(group, recorded, series) and series.1 != 0 }

  for _, group in groups {
    invariant are_all_apart(merged) and every range in merged { not _rest.has(range.series()) }
    invariant every spot: Spot {
      lists(merged, spot) == (lists(recorded, spot) and not _rest.has(series_of(spot)))
    }

    invariant every spot: Spot {
      marks(merged, spot) == (marks(recorded, spot) and not _rest.has(series_of(spot)))
    }

    merged.append(merge_series(group, group[0]))
  }

  merged.sort_by(range => range.position())
  merged
}

// Returns a range that only names the series of a part's text. Nobody recorded it, and its page is
// never listed.
fn text_sample(part: Part) -> Range { Range { part, first: 1, last: 1, is_main: false } }

// Merges the ranges that are in the same series as the sample, which needn't be one of them.
fn merge_series(ranges: [Range], sample: Range) -> List<Range> {
  claim is_series_of(result, ranges, sample.series()) and is_merged(result)

  given =
    ranges.filter_map(range => if range.series() == sample.series() { range.run() } else { none })
  proof runs_stand_for_ranges(given, ranges, sample.series())
  joined = runs.merge(given)
  prove every run in joined { can_have(sample, run.first) and can_have(sample, run.last) } by {
    prove runs.lists(joined, run.first) and runs.lists(joined, run.last)
  }

  merged = joined.map(run => sample.over(run))
  prove are_runs_of(joined, merged, sample.series())
  proof runs_stand_for_ranges(joined, merged, sample.series())
  merged
}

// Ranges only merge with others in the same series, which is a part, a kind's rank and, for notes,
// a page.
type Series = (Part, Int, Int)

fn Range.series(self) -> Series {
  (@part, @kind.rank(), if @kind is :unnumbered_note | :notes(_, _) { @first } else { 0 })
}

// The numbers by which a range is merged: those of its notes if it has any, or else its pages.
fn Range.run(self) -> Run {
  if @kind is :notes(first, last) { return Run { first, last, is_main: @is_main } }
  Run { first: @first, last: @last, is_main: @is_main }
}

// Returns the range in the same series that has this run.
fn Range.over(self, run: Run) -> Range {
  proved require can_have(self, run.first) and can_have(self, run.last)

  claim result.series() == @series() and result.run() == run

  if @kind is :notes(_, _) {
    return Range { ..self, kind: :notes(run.first, run.last), is_main: run.is_main }
  }

  Range { ..self, first: run.first, last: run.last, is_main: run.is_main }
}

// Where a range goes in an entry's list.
fn Range.position(self) -> (Bool, Int, Int, Int) {
  (@part == :body, @first, @kind.rank(), @run().first)
}

fn Kind.rank(self) -> Int {
  match self {
    :text => 0
    :figure => 1
    :table => 2
    :unnumbered_note => 3
    :notes(_, _) => 4
  }
}

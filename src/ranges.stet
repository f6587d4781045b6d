// Ranges of pages, and how those that were recorded for a term are merged.

import ./runs { Run }

// Front matter is numbered in Roman numerals, and the main pages start again from 1.
pub type Part = front | body

// Roman numerals have no standard form above this.
pub const last_front_page = 3999

pub type PageNumber = Int where it >= 1

// Where on its pages a term occurs.
pub type Kind = text | figure | table

// Both ends are included. A range has just one part, so it can't join front matter to the body.
pub data Range {
  part: Part,
  first: PageNumber,
  last: PageNumber,
  is_main: Bool,
  kind: Kind = :text,
} where first <= last and (part == :body or last <= last_front_page)

pub spec fn Range.has(self, part: Part, page: Int) -> Bool {
  @part == part and @first <= page <= @last
}

// One thing that a reader can look up, such as a figure on page xi.
pub data Spot { part: Part, page: Int, kind: Kind }

pub spec fn covers(range: Range, spot: Spot) -> Bool {
  range.has(spot.part, spot.page) and range.kind == spot.kind
}

pub spec fn lists(ranges: [Range], spot: Spot) -> Bool {
  any range in ranges { covers(range, spot) }
}

pub spec fn marks(ranges: [Range], spot: Spot) -> Bool {
  any range in ranges { range.is_main and covers(range, spot) }
}

// Whether both have the same spots, and the same ones as main discussions.
pub spec fn same_pages(a: [Range], b: [Range]) -> Bool {
  (every spot: Spot { lists(a, spot) == lists(b, spot) })
    and every spot: Spot { marks(a, spot) == marks(b, spot) }
}

// Whether the ranges are in the book's order, with no spot twice and no two that could be one.
pub spec fn is_merged(ranges: [Range]) -> Bool {
  every j in 0..ranges.size {
    every i in 0..j {
      stands_before(ranges[i], ranges[j]) and are_apart(ranges[i], ranges[j])
    }
  }
}

pub spec fn stands_before(a: Range, b: Range) -> Bool {
  if a.part != b.part { return a.part == :front }
  if a.first != b.first { return a.first < b.first }
  match a.kind {
    :text => b.kind != :text
    :figure => b.kind == :table
    :table => false
  }
}

// Whether two ranges neither overlap nor could be joined.
pub spec fn are_apart(a: Range, b: Range) -> Bool {
  gap = if a.is_main == b.is_main { 1 } else { 0 }
  a.part != b.part or a.kind != b.kind or a.last + gap < b.first or b.last + gap < a.first
}

// Returns the fewest ranges that list each recorded spot once. A spot that was recorded both as a
// main discussion and as a mention is a main discussion.
pub fn merge(recorded: [Range]) -> List<Range> {
  claim same_pages(result, recorded)
  claim is_merged(result)

  var merged = List<Range>()
  for _, series in recorded.group_by(range => range.series()) {
    merged.append(merge_series(series))
  }

  merged.sort_by(range => range.position())
  merged
}

fn merge_series(series: [Range]) -> List<Range> {
  proved require series.size > 0 and every range in series { range.series() == series[0].series() }

  runs.merge(series.map(range => range.run())).map(run => series[0].over(run))
}

// Ranges only merge with others in the same series.
fn Range.series(self) -> (Part, Int) { (@part, @kind.rank()) }

fn Range.run(self) -> Run { Run { first: @first, last: @last, is_main: @is_main } }

// Returns the range in the same series that has this run.
fn Range.over(self, run: Run) -> Range {
  Range { ..self, first: run.first, last: run.last, is_main: run.is_main }
}

// Where a range goes in an entry's list.
fn Range.position(self) -> (Bool, Int, Int) { (@part == :body, @first, @kind.rank()) }

fn Kind.rank(self) -> Int {
  match self {
    :text => 0
    :figure => 1
    :table => 2
  }
}

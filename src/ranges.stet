// Ranges of pages, and how those that were recorded for a term are merged.

import ./runs { Run }

// Front matter is numbered in Roman numerals, and the main pages start again from 1.
pub type Part = front | body

// Roman numerals have no standard form above this.
pub const last_front_page = 3999

pub type PageNumber = Int where it >= 1

// Both ends are included. A range has just one part, so it can't join front matter to the body.
pub data Range { part: Part, first: PageNumber, last: PageNumber, is_main: Bool }
  where first <= last and (part == :body or last <= last_front_page)

pub spec fn Range.has(self, part: Part, page: Int) -> Bool {
  @part == part and @first <= page <= @last
}

pub spec fn lists(ranges: [Range], part: Part, page: Int) -> Bool {
  any range in ranges { range.has(part, page) }
}

pub spec fn marks(ranges: [Range], part: Part, page: Int) -> Bool {
  any range in ranges { range.is_main and range.has(part, page) }
}

// Whether both have the same pages, and the same ones as main discussions.
pub spec fn same_pages(a: [Range], b: [Range]) -> Bool {
  (every part: Part {
    every page: Int { lists(a, part, page) == lists(b, part, page) }
  })
    and every part: Part {
      every page: Int { marks(a, part, page) == marks(b, part, page) }
    }
}

// Whether the ranges are in the book's order, with no page twice and no two that could be one.
pub spec fn is_merged(ranges: [Range]) -> Bool {
  every i in 1..ranges.size { stands_before(ranges[i - 1], ranges[i]) }
}

pub spec fn stands_before(a: Range, b: Range) -> Bool {
  if a.part != b.part { return a.part == :front }
  if a.is_main == b.is_main { a.last + 1 < b.first } else { a.last < b.first }
}

// Returns the fewest ranges that list each recorded page once. A page that was recorded both as a
// main discussion and as a mention is a main discussion.
pub fn merge(recorded: [Range]) -> List<Range> {
  claim same_pages(result, recorded)
  claim is_merged(result)

  merge_part(recorded, :front) + merge_part(recorded, :body)
}

fn merge_part(recorded: [Range], part: Part) -> List<Range> {
  claim is_merged(result) and every range in result { range.part == part }
  claim every page: Int { lists(result, part, page) == lists(recorded, part, page) }
  claim every page: Int { marks(result, part, page) == marks(recorded, part, page) }

  given = recorded.filter(range => range.part == part).map(range => range.run())
  runs.merge(given)
    .map(run => Range { part, first: run.first, last: run.last, is_main: run.is_main })
}

fn Range.run(self) -> Run { Run { first: @first, last: @last, is_main: @is_main } }

// Ranges of pages, and how those that were recorded for a term are merged.

// Front matter is numbered in Roman numerals, and the main pages start again from 1.
pub type Part = front | body

// Roman numerals have no standard form above this.
pub const last_front_page = 3999

pub type PageNumber = Int where it >= 1

// Both ends are included. A range has just one part, so it can't join front matter to the body.
pub data Range { part: Part, first: PageNumber, last: PageNumber, is_main: Bool }
  where first <= last and (part == :body or last <= last_front_page)

pub spec fn Range.has(self, part: Part, page: Int) -> Bool {
  @part == part and @first <= page <= @last
}

pub spec fn lists(ranges: [Range], part: Part, page: Int) -> Bool {
  any range in ranges { range.has(part, page) }
}

pub spec fn marks(ranges: [Range], part: Part, page: Int) -> Bool {
  any range in ranges { range.is_main and range.has(part, page) }
}

// Whether both have the same pages, and the same ones as main discussions.
pub spec fn same_pages(a: [Range], b: [Range]) -> Bool {
  (every part: Part {
    every page: Int { lists(a, part, page) == lists(b, part, page) }
  })
    and every part: Part {
      every page: Int { marks(a, part, page) == marks(b, part, page) }
    }
}

// Whether the ranges are in the book's order, with no page twice and no two that could be one.
pub spec fn is_merged(ranges: [Range]) -> Bool {
  every i in 1..ranges.size { stands_before(ranges[i - 1], ranges[i]) }
}

pub spec fn stands_before(a: Range, b: Range) -> Bool {
  if a.part != b.part { return a.part == :front }
  if a.is_main == b.is_main { a.last + 1 < b.first } else { a.last < b.first }
}

// Returns the fewest ranges that list each recorded page once. A page that was recorded both as a
// main discussion and as a mention is a main discussion.
pub fn merge(recorded: [Range]) -> List<Range> {
  claim same_pages(result, recorded)
  claim is_merged(result)

  merge_part(recorded, :front) + merge_part(recorded, :body)
}

fn merge_part(recorded: [Range], part: Part) -> List<Range> {
  claim is_merged(result) and every range in result { range.part == part }
  claim every page: Int { lists(result, part, page) == lists(recorded, part, page) }
  claim every page: Int { marks(result, part, page) == marks(recorded, part, page) }

  var ranges = recorded.filter(range => range.part == part)
  ranges.sort_by(range => range.first)
  sweep(ranges, part)
}

// Takes time by the number of ranges and not of pages, so a span may be as long as it likes.
fn sweep(ranges: [Range], part: Part) -> List<Range> {
  proved require every range in ranges { range.part == part }
  proved require every i in 1..ranges.size { ranges[i - 1].first <= ranges[i].first }

  claim is_merged(result) and every range in result { range.part == part }
  claim every page: Int { lists(result, part, page) == lists(ranges, part, page) }
  claim every page: Int { marks(result, part, page) == marks(ranges, part, page) }

  var merged = List<Range>(), last_listed = 0, last_main = 0
  for at, range in ranges {
    invariant 0 <= last_main <= last_listed and (part == :body or last_listed <= last_front_page)
    invariant is_merged(merged) and every done in merged { done.part == part }
    invariant at == ranges.size or every done in merged { done.last < ranges[at].first }

    // Each page that has been seen is either in `merged`, or still to be settled.
    invariant every page: Int {
      lists(ranges[..at], part, page)
        == (lists(merged, part, page)
          or (at < ranges.size and ranges[at].first <= page <= last_listed))
    }

    invariant every page: Int {
      marks(ranges[..at], part, page)
        == (marks(merged, part, page)
          or (at < ranges.size and ranges[at].first <= page <= last_main))
    }

    last_listed = max(last_listed, range.last)
    if range.is_main { last_main = max(last_main, range.last) }

    // No later range can change the pages before the next one starts.
    next = ranges.get(at + 1)
    end = if next is some(later) { min(last_listed, later.first - 1) } else { last_listed }
    append(edit merged, part, range.first, min(last_main, end), is_main: true)
    if last_main < end {
      append(edit merged, part, max(range.first, last_main + 1), end, is_main: false)
    }
  }

  merged
}

// Adds the pages from first to last, if there are any, and joins them to a range that they
// continue.
fn append(edit merged: List<Range>, part: Part, first: PageNumber, last: Int, is_main: Bool) {
  proved require part == :body or last <= last_front_page
  proved require is_merged(merged)
    and every done in merged { done.part == part and done.last < first }

  claim is_merged(merged)
  claim every done in merged { done.part == part and done.last <= max(first - 1, last) }
  claim every page: Int {
    lists(merged, part, page) == (lists(old merged, part, page) or first <= page <= last)
  }

  claim every page: Int {
    marks(merged, part, page)
      == (marks(old merged, part, page) or (is_main and first <= page <= last))
  }

  if last < first { return }

  var range = Range { part, first, last, is_main }
  if merged.last() is some(before) and before.is_main == is_main and before.last == first - 1 {
    range.first = before.first
    _ = merged.pop()
  }

  merged.push(range)
}

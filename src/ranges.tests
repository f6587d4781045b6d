fn plain(first: PageNumber, last: PageNumber) -> Range {
  Range { part: :body, first, last, is_main: false }
}

fn marked(first: PageNumber, last: PageNumber) -> Range {
  Range { part: :body, first, last, is_main: true }
}

test "runs, overlaps and repeats become one range, and a gap stays" {
  expect merge([]) == []
  expect merge([plain(9, 9), plain(4, 6), plain(3, 3), plain(5, 7), plain(9, 9)])
    == [plain(3, 7), plain(9, 9)]
}

test "a main discussion is cut out of the span around it" {
  expect merge([plain(12, 15), marked(13, 13)]) == [plain(12, 12), marked(13, 13), plain(14, 15)]
  expect merge([plain(13, 13), marked(12, 15)]) == [marked(12, 15)]
}

test "front matter comes first, and isn't joined to the page with the next number" {
  front = Range { part: :front, first: 3, last: 4, is_main: false }
  expect merge([plain(5, 6), front, plain(1, 1)]) == [front, plain(1, 1), plain(5, 6)]
}

test "a span can run to the largest number" {
  top = Int.max_value()
  expect merge([plain(1, top), marked(top, top)]) == [plain(1, top - 1), marked(top, top)]
}

type Small = Int where 1 <= it <= 12

test "merging agrees with a look at each page in turn" (drawn: List<(Part, Small, Small, Bool)>) {
  recorded = drawn.map(((part, a, b, is_main)) => {
    Range { part, first: min(a, b), last: max(a, b), is_main }
  })

  var expected = List<Range>()
  for part in Part.all {
    var previous: Bool? = none
    for page in 1..=12 {
      here = recorded.filter(range => range.part == part and range.first <= page <= range.last)
      if here.is_empty() {
        previous = none
        continue
      }

      is_main = here.any(range => range.is_main)
      first = if previous == is_main and expected.pop() is some(run) { run.first } else { page }
      expected.push(Range { part, first, last: page, is_main })
      previous = is_main
    }
  }

  expect merge(recorded) == expected
}

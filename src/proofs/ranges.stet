// The terms and lemmas that the proofs in ranges.stet use.

part of ranges

// The series of any range that covers the spot.
spec fn series_of(spot: Spot) -> Series {
  (
    spot.part,
    spot.kind.rank(),
    if spot.kind is :unnumbered_note | :notes(_, _) { spot.page } else { 0 },
  )
}

// The spot's place in its series.
spec fn number_of(spot: Spot) -> Int {
  if spot.kind is :notes(number, _) { number } else { spot.page }
}

spec fn is_single(spot: Spot) -> Bool {
  if spot.kind is :notes(first, last) { first == last }
}

pub spec fn first_spot(range: Range) -> Spot {
  kind: Kind = if range.kind is :notes(first, _) { :notes(first, first) } else { range.kind }
  Spot { part: range.part, page: range.first, kind }
}

// Whether a range in the sample's series can have this number.
spec fn can_have(sample: Range, number: Int) -> Bool {
  match sample.kind {
    :notes(_, _) => true
    :unnumbered_note => number == sample.first
    else => sample.part == :body or number <= last_front_page
  }
}

spec fn are_all_apart(ranges: [Range]) -> Bool {
  every j in 0..ranges.size {
    every i in 0..j { are_apart(ranges[i], ranges[j]) }
  }
}

// Whether `part` has exactly those of the whole's spots that are in the series.
spec fn is_series_of(part: [Range], whole: [Range], series: Series) -> Bool {
  (every range in part { range.series() == series })
    and (every spot: Spot {
      lists(part, spot) == (series_of(spot) == series and lists(whole, spot))
    })
    and every spot: Spot {
      marks(part, spot) == (series_of(spot) == series and marks(whole, spot))
    }
}

// Whether the runs have the numbers of those ranges that are in the series.
spec fn are_runs_of(given: [Run], ranges: [Range], series: Series) -> Bool {
  (every run in given {
    any range in ranges { range.series() == series and range.run() == run }
  })
    and every range in ranges {
      if range.series() == series { given.has(range.run()) }
    }
}

proof fn runs_stand_for_ranges(given: [Run], ranges: [Range], series: Series) {
  require are_runs_of(given, ranges, series)

  claim every spot: Spot {
    (series_of(spot) == series and lists(ranges, spot))
      == (series_of(spot) == series and is_single(spot) and runs.lists(given, number_of(spot)))
  }

  claim every spot: Spot {
    (series_of(spot) == series and marks(ranges, spot))
      == (series_of(spot) == series and is_single(spot) and runs.marks(given, number_of(spot)))
  }
}

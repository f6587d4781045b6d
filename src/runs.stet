// Runs of consecutive numbers, of pages or of notes, and how they're merged.

// Both ends are included.
pub data Run { first: Int, last: Int, is_main: Bool } where 1 <= first <= last

pub spec fn lists(runs: [Run], number: Int) -> Bool {
  any run in runs { run.first <= number <= run.last }
}

pub spec fn marks(runs: [Run], number: Int) -> Bool {
  any run in runs { run.is_main and run.first <= number <= run.last }
}

// Whether the runs are in order, with no number twice and no two that could be one.
pub spec fn is_merged(runs: [Run]) -> Bool {
  every j in 0..runs.size {
    every i in 0..j { stands_before(runs[i], runs[j]) }
  }
}

pub spec fn stands_before(a: Run, b: Run) -> Bool {
  if a.is_main == b.is_main { a.last + 1 < b.first } else { a.last < b.first }
}

// Returns the fewest runs that list each number once. A number that's in both a main run and a
// plain one is main.
pub fn merge(take runs: List<Run>) -> List<Run> {
  claim is_merged(result)
  claim every number: Int { lists(result, number) == lists(old runs, number) }
  claim every number: Int { marks(result, number) == marks(old runs, number) }

  runs.sort_by(run => run.first)
  sweep(runs)
}

// Takes time by the count of runs and not of numbers, so a span may be as long as it likes.
fn sweep(runs: [Run]) -> List<Run> {
  proved require every i in 1..runs.size { runs[i - 1].first <= runs[i].first }

  claim is_merged(result)
  claim every number: Int { lists(result, number) == lists(runs, number) }
  claim every number: Int { marks(result, number) == marks(runs, number) }

  var merged = List<Run>(), last_listed = 0, last_main = 0
  for at, run in runs {
    invariant 0 <= last_main <= last_listed and is_merged(merged)
    invariant at == runs.size or every done in merged { done.last < runs[at].first }

    // Each number that has been seen is either in `merged`, or still to be settled.
    invariant every number: Int {
      lists(runs[..at], number)
        == (lists(merged, number) or (at < runs.size and runs[at].first <= number <= last_listed))
    }

    invariant every number: Int {
      marks(runs[..at], number)
        == (marks(merged, number) or (at < runs.size and runs[at].first <= number <= last_main))
    }

    last_listed = max(last_listed, run.last)
    if run.is_main { last_main = max(last_main, run.last) }

    // No later run can change the numbers before the next one starts.
    next = runs.get(at + 1)
    end = if next is some(later) { min(last_listed, later.first - 1) } else { last_listed }
    append(edit merged, run.first, min(last_main, end), is_main: true)
    if last_main < end {
      append(edit merged, max(run.first, last_main + 1), end, is_main: false)
    }
  }

  merged
}

// Adds the numbers from first to last, if there are any, and joins them to a run that they
// continue.
fn append(edit merged: List<Run>, first: Int, last: Int, is_main: Bool) {
  proved require first >= 1 and is_merged(merged) and every done in merged { done.last < first }

  claim is_merged(merged)
  claim every done in merged { done.last <= max(first - 1, last) }
  claim every number: Int {
    lists(merged, number) == (lists(old merged, number) or first <= number <= last)
  }

  claim every number: Int {
    marks(merged, number) == (marks(old merged, number) or (is_main and first <= number <= last))
  }

  if last < first { return }

  var run = Run { first, last, is_main }
  if merged.last() is some(before) and before.is_main == is_main and before.last == first - 1 {
    run.first = before.first
    _ = merged.pop()
  }

  merged.push(run)
}

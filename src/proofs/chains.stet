// The terms and lemmas that the proofs in chains.stet use.

part of chains

// Whether the queue has the entries that are marked with `end`, once each.
spec fn is_marked(queue: [Size], latest: [Int], end: Int) -> Bool {
  queue.size == latest.count(mark => mark == end)
    and every at, mark in latest { mark != end or is_among(at, queue) }
}

// Whether the queue has each entry that passes a reader on to one of its first `count`.
spec fn has_sources(queue: [Size], count: Int, has_pages: [Bool], sources: [List<Size>]) -> Bool {
  every done in 0..min(count, queue.size) {
    queue[done] < sources.size and every from in sources[queue[done]] {
      has_pages.get(from) == true or is_among(from, queue)
    }
  }
}

proof fn reaches_in(at: Int, end: Int, steps: Steps, has_pages: [Bool], sources: [List<Size>]) {
  require reaches_within(at, end, steps.count, has_pages, sources)

  claim reaches(at, end, has_pages, sources)
}

pub proof fn one_step_more(at: Int, next: Int, end: Int, has_pages: [Bool], sources: [List<Size>]) {
  require 0 <= next < sources.size, is_among(at, sources[next]), has_pages.get(at) == false
  require reaches(next, end, has_pages, sources)

  claim reaches(at, end, has_pages, sources)

  prove every steps: Steps {
    if reaches_within(next, end, steps.count, has_pages, sources) {
      reaches(at, end, has_pages, sources)
    }
  } by {
    prove reaches_within(next, end, max(steps.count, 0), has_pages, sources)
    reaches_in(at, end, Steps { count: max(steps.count, 0) + 1 }, has_pages, sources)
  }
}

proof fn ends_have_pages(at: Int, end: Int, steps: Int, has_pages: [Bool], sources: [List<Size>]) {
  require has_pages.get(end) == false
  decreases steps

  claim not reaches_within(at, end, steps, has_pages, sources)

  if steps > 0 {
    prove every next in 0..sources.size {
      not reaches_within(next, end, steps - 1, has_pages, sources)
    } by {
      ends_have_pages(next, end, steps - 1, has_pages, sources)
    }
  }
}

proof fn none_is_missed(queue: [Size], end: Int, has_pages: [Bool], sources: [List<Size>]) {
  require is_among(end, queue), has_sources(queue, queue.size, has_pages, sources)

  claim every at in 0..has_pages.size {
    if reaches(at, end, has_pages, sources) { is_among(at, queue) }
  }

  prove every at in 0..has_pages.size {
    every steps: Steps {
      if reaches_within(at, end, steps.count, has_pages, sources) { is_among(at, queue) }
    }
  } by {
    none_is_missed_within(queue, at, end, steps.count, has_pages, sources)
  }
}

proof fn none_is_missed_within(
  queue: [Size],
  at: Int,
  end: Int,
  steps: Int,
  has_pages: [Bool],
  sources: [List<Size>],
) {
  require is_among(end, queue), has_sources(queue, queue.size, has_pages, sources)
  decreases steps

  claim if reaches_within(at, end, steps, has_pages, sources) { is_among(at, queue) }

  if steps > 0 {
    prove every next in 0..sources.size {
      if reaches_within(next, end, steps - 1, has_pages, sources) { is_among(next, queue) }
    } by {
      none_is_missed_within(queue, next, end, steps - 1, has_pages, sources)
    }
  }
}

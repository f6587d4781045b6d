// Follows chains from entry to entry, until they come to pages. An entry is just a position here.
// `sources` has, for each entry, those from which a reader can come straight to it.

part proofs/chains

// Unlike an Int, this has no limit.
pub spec data Steps { count: Int }

pub spec fn is_graph(sources: [List<Size>], size: Int) -> Bool {
  sources.size == size and every list in sources {
    every at in list { at < size }
  }
}

// Whether `end` is the first entry with pages on some way on from the one at `at`.
pub spec fn reaches(at: Int, end: Int, has_pages: [Bool], sources: [List<Size>]) -> Bool {
  any steps: Steps { reaches_within(at, end, steps.count, has_pages, sources) }
}

pub spec fn reaches_within(
  at: Int,
  end: Int,
  steps: Int,
  has_pages: [Bool],
  sources: [List<Size>],
) -> Bool {
  decreases steps

  if has_pages.get(at) == true { return at == end }
  steps > 0 and any next in 0..sources.size {
    is_among(at, sources[next]) and reaches_within(next, end, steps - 1, has_pages, sources)
  }
}

pub spec fn is_among(at: Int, positions: [Size]) -> Bool {
  any each in positions { each == at }
}

// Returns, for each entry, where a reader who is sent to it first finds pages. That's the entry
// itself if it has any. Working back from each such entry follows a long chain only once.
pub fn ends(has_pages: [Bool], sources: [List<Size>]) -> List<List<Size>> {
  proved require is_graph(sources, has_pages.size)

  claim is_graph(result, has_pages.size)
  claim has_ends_before(result, has_pages.size, has_pages, sources)

  var found = List.filled(has_pages.size, List<Size>())
  var latest = List.filled(has_pages.size, -1)  // the last end that each entry was found to reach
  for end in 0..has_pages.size {
    if not has_pages[end] {
      prove every at in 0..has_pages.size { not reaches(at, end, has_pages, sources) } by {
        prove every steps: Steps {
          not reaches_within(at, end, steps.count, has_pages, sources)
        } by {
          ends_have_pages(at, end, steps.count, has_pages, sources)
        }
      }

      continue
    }

    add_end(edit found, starts(end, has_pages, sources, edit latest), end)
  }

  found
}

// Whether each entry has been given exactly those of its ends that are before the limit.
pub spec fn has_ends_before(
  found: [List<Size>],
  limit: Int,
  has_pages: [Bool],
  sources: [List<Size>],
) -> Bool {
  every at, list in found {
    every end in 0..has_pages.size {
      is_among(end, list) == (end < limit and reaches(at, end, has_pages, sources))
    }
  }
}

fn add_end(edit found: List<List<Size>>, positions: [Size], end: Size) {
  proved require every at in positions { at < found.size }

  claim found.size == old found.size
  claim every at, list in found {
    every other: Int {
      is_among(other, list)
        == (is_among(other, (old found)[at]) or (other == end and is_among(at, positions)))
    }
  }

  claim if is_graph(old found, found.size) and end < found.size { is_graph(found, found.size) }

  for start in positions { found[start].push(end) }
}

// Returns the entries that reach `end`, and marks each in `latest` so that it's only taken once.
fn starts(
  end: Size,
  has_pages: [Bool],
  sources: [List<Size>],
  edit latest: List<Int>,
) -> List<Size> {
  proved require is_graph(sources, has_pages.size) and latest.size == has_pages.size
  proved require end < has_pages.size
    and has_pages[end]
    and every earlier in latest { earlier < end }

  claim latest.size == has_pages.size and every mark in latest { mark <= end }
  claim every at in result { at < has_pages.size }
  claim every at in 0..has_pages.size {
    is_among(at, result) == reaches(at, end, has_pages, sources)
  }

  var queue: List<Size> = [end]
  latest[end] = end
  for done in 0..has_pages.size {
    // No entry is queued twice, so the queue runs out before the count does.
    invariant done <= queue.size and is_marked(queue, latest, end)

    // Whatever leads to an entry that's done has been queued, so in the end nothing is missed.
    invariant has_sources(queue, done, has_pages, sources)

    next = queue.get(done) else break
    for seen, from in sources[next] {
      invariant done < queue.size and queue[done] == next and is_marked(queue, latest, end)
      invariant every at in queue { reaches(at, end, has_pages, sources) }
      invariant every at in sources[next][..seen] { has_pages[at] or is_among(at, queue) }

      if has_pages[from] or latest[from] == end { continue }
      proof one_step_more(from, next, end, has_pages, sources)
      latest[from] = end
      queue.push(from)
    }
  }

  proof none_is_missed(queue, end, has_pages, sources)
  queue
}

// The terms and lemmas that the proofs in pointers.stet use.

part of pointers

// Whether each term's position is that of an entry which begins with it.
spec fn is_placed(positions: Map<Term, Size>, entries: [Entry]) -> Bool {
  every term, at in positions { at < entries.size and term.is_prefix_of(entries[at].term) }
}

// Whether each entry's own term leads to an entry with exactly that term.
spec fn finds_all(positions: Map<Term, Size>, entries: [Entry], count: Int) -> Bool {
  every i in 0..min(count, entries.size) {
    positions.get(entries[i].term) is some(at)
      and at < entries.size
      and entries[at].term == entries[i].term
  }
}

// Whether a reader can go in one step from one term to the other.
spec fn leads_to(from: [Text], to: [Text], pointers: [Pointer]) -> Bool {
  from.is_prefix_of(to)
    or any pointer in pointers { pointer.from == from and pointer.to.is_prefix_of(to) }
}

// Whether a reader who is within the group has no way to come to an entry outside it.
spec fn is_closed(group: [Term], entries: [Entry], sources: [List<Size>]) -> Bool {
  sources.size == entries.size and every to, list in sources {
    every from in list {
      from < entries.size
        and (is_within(entries[to].term, group) or not is_within(entries[from].term, group))
    }
  }
}

// Whether no entry within a closed group without pages has been given an end.
spec fn traps_are_empty(ends: [List<Size>], entries: [Entry], sources: [List<Size>]) -> Bool {
  ends.size == entries.size
    and every at, list in ends { list.is_empty() or is_free(at, entries, sources) }
}

// Whether an entry is outside every closed group that has no pages.
spec fn is_free(at: Int, entries: [Entry], sources: [List<Size>]) -> Bool {
  0 <= at < entries.size and every group: List<Term> {
    if is_closed(group, entries, sources) and has_no_pages(group, entries) {
      not is_within(entries[at].term, group)
    }
  }
}

spec fn all_have_pages(ends: [List<Size>], entries: [Entry]) -> Bool {
  every list in ends {
    every end in list {
      end < entries.size and has_pages_under(entries, entries[end].term)
    }
  }
}

proof fn within_is_inherited(term: [Text], heading: [Text], group: [Term]) {
  claim if heading.is_prefix_of(term) and is_within(heading, group) { is_within(term, group) }
}

proof fn no_exit_is_closed(
  group: [Term],
  entries: [Entry],
  sources: [List<Size>],
  pointers: [Pointer],
) {
  require has_no_exit(group, pointers), sources.size == entries.size
  require every to, list in sources {
    every from in list {
      from < entries.size and leads_to(entries[from].term, entries[to].term, pointers)
    }
  }

  claim is_closed(group, entries, sources)
}

proof fn paged_is_free(at: Int, entries: [Entry], sources: [List<Size>]) {
  require 0 <= at < entries.size, has_pages_under(entries, entries[at].term)

  claim is_free(at, entries, sources)
}

proof fn sources_are_free(at: Int, entries: [Entry], sources: [List<Size>]) {
  require is_free(at, entries, sources), sources.size == entries.size
  require every from in sources[at] { from < entries.size }

  claim every from in sources[at] { is_free(from, entries, sources) }
}

proof fn reaching_is_free(
  at: Int,
  end: Int,
  steps: Int,
  has_pages: [Bool],
  entries: [Entry],
  sources: [List<Size>],
) {
  require 0 <= at < entries.size,
    has_pages.size == entries.size,
    chains.is_graph(sources, entries.size)
  require every i, entry in entries {
    if has_pages[i] { has_pages_under(entries, entry.term) }
  }

  require chains.reaches_within(at, end, steps, has_pages, sources)
  decreases steps

  claim has_pages.get(end) == true and is_free(at, entries, sources)

  if has_pages[at] {
    paged_is_free(at, entries, sources)
  } else {
    prove every next in 0..sources.size {
      if chains.is_among(at, sources[next])
          and chains.reaches_within(next, end, steps - 1, has_pages, sources) {
        has_pages.get(end) == true and is_free(at, entries, sources)
      }
    } by {
      reaching_is_free(next, end, steps - 1, has_pages, entries, sources)
      sources_are_free(next, entries, sources)
    }
  }
}

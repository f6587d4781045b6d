// Shows that the chains between entries end just where a reader who follows the pointers would.

part of pointers

// What was recorded, and what's worked out from it before the chains are followed.
spec data Survey {
  recorded: Recorded,
  pointers: List<Pointer>,
  entries: List<Entry>,
  positions: Map<Term, Size>,
  has_pages: List<Bool>,
  sources: List<List<Size>>,
}

spec fn Survey.is_right(self) -> Bool {
  is_nested(@entries)
    and has_edges(@sources, @entries, @entries.size, @pointers, @positions)
    and @has_pages.size == @entries.size
    and (every at, entry in @entries { @has_pages[at] == reading.has_pages(entry.term, @recorded) })
    and every pointer in @pointers { @recorded.has(pointer.from) and @places(pointer) }
}

spec fn Survey.places(self, pointer: Pointer) -> Bool {
  @positions.get(pointer.from) is some(from)
    and @positions.get(pointer.to) is some(to)
    and from < @entries.size
    and @entries[from].term == pointer.from
    and @prints(to, pointer.to)
}

spec fn Survey.prints(self, at: Int, term: [Text]) -> Bool {
  0 <= at < @entries.size and reading.same_entry(term, @entries[at].term, @recorded)
}

spec fn Survey.reaches(self, at: Int, end: Int) -> Bool {
  chains.reaches(at, end, @has_pages, @sources)
}

spec fn Survey.reaches_within(self, at: Int, end: Int, steps: Int) -> Bool {
  chains.reaches_within(at, end, steps, @has_pages, @sources)
}

spec fn Survey.ends_at(self, term: [Text], end: [Text]) -> Bool {
  reading.ends_at(term, end, @recorded, @pointers)
}

spec fn Survey.ends_within(self, term: [Text], end: [Text], steps: Int) -> Bool {
  reading.ends_within(term, end, steps, @recorded, @pointers)
}

// Whether a chain leads from the entry at `at` to the one in which the term is printed.
spec fn Survey.finds(self, at: Int, term: [Text]) -> Bool {
  any end in 0..@entries.size { @reaches(at, end) and @prints(end, term) }
}

proof fn same_entry_ends_alike(survey: Survey, at: Int, term: [Text], end: [Text], steps: Int) {
  require survey.is_right(), survey.prints(at, term)

  claim survey.ends_within(term, end, steps)
    == survey.ends_within(survey.entries[at].term, end, steps)
}

proof fn reader_follows_chain(survey: Survey, at: Int, end: Int, steps: Int, allowed: Int) {
  require survey.is_right(), 0 <= at < survey.entries.size, 0 <= end < survey.entries.size
  require survey.reaches_within(at, end, steps), steps <= allowed
  decreases steps

  claim survey.ends_within(survey.entries[at].term, survey.entries[end].term, allowed)

  spec from = survey.entries[at].term
  spec to = survey.entries[end].term
  if not survey.has_pages[at] {
    prove every next in 0..survey.entries.size {
      if chains.is_among(at, survey.sources[next]) and survey.reaches_within(next, end, steps - 1) {
        survey.ends_within(from, to, allowed)
      }
    } by {
      if survey.entries[next].parent is some(parent) and parent == at {
        reader_follows_chain(survey, next, end, steps - 1, allowed)
      } else {
        reader_follows_chain(survey, next, end, steps - 1, allowed - 1)
        prove every pointer in survey.pointers {
          if joins(pointer, at, next, survey.positions) { survey.ends_within(from, to, allowed) }
        } by {
          same_entry_ends_alike(survey, next, pointer.to, to, allowed - 1)
        }
      }
    }
  }
}

proof fn heading_reaches_too(survey: Survey, heading: Int, subentry: Int, end: Int) {
  require survey.is_right(), 0 <= heading < survey.entries.size, 0 <= subentry < survey.entries.size
  require survey.entries[heading].term.is_prefix_of(survey.entries[subentry].term)
  require not survey.has_pages[heading], survey.reaches(subentry, end)
  decreases subentry

  claim survey.reaches(heading, end)

  if heading != subentry and survey.entries[subentry].parent is some(parent) {
    parent_is_under(heading, subentry, survey.entries)
    chains.one_step_more(parent, subentry, end, survey.has_pages, survey.sources)
    heading_reaches_too(survey, heading, parent, end)
  }
}

proof fn chain_follows_reader(survey: Survey, at: Int, term: [Text], last: [Text], steps: Int) {
  require survey.is_right(), survey.prints(at, term), survey.ends_within(term, last, steps)
  decreases steps

  claim survey.finds(at, last)

  if not survey.has_pages[at] {
    prove every pointer in survey.pointers {
      if term.is_prefix_of(pointer.from) and survey.ends_within(pointer.to, last, steps - 1) {
        survey.finds(at, last)
      }
    } by {
      spec from = survey.positions[pointer.from]
      spec to = survey.positions[pointer.to]
      chain_follows_reader(survey, to, pointer.to, last, steps - 1)
      prove every end in 0..survey.entries.size {
        if survey.reaches(to, end) { survey.reaches(at, end) }
      } by {
        chains.one_step_more(from, to, end, survey.has_pages, survey.sources)
        heading_reaches_too(survey, at, from, end)
      }
    }
  }
}

proof fn pointer_is_followed(survey: Survey, pointer: Pointer, from: Int, to: Int) {
  require survey.is_right(), outline.is_outline_of(survey.entries, survey.recorded)
  require survey.places(pointer), joins(pointer, from, to, survey.positions)

  claim every end, entry in survey.entries {
    survey.reaches(to, end) == survey.ends_at(pointer.to, entry.term)
  }

  claim if reading.is_good(pointer, survey.recorded, survey.pointers) {
    any end in 0..survey.entries.size { end != from and survey.reaches(to, end) }
  }

  prove every end, entry in survey.entries {
    every steps: chains.Steps {
      if survey.reaches_within(to, end, steps.count) {
        survey.ends_within(pointer.to, entry.term, steps.count)
      }
    }
  } by {
    reader_follows_chain(survey, to, end, steps.count, steps.count)
    same_entry_ends_alike(survey, to, pointer.to, entry.term, steps.count)
  }

  prove every end, entry in survey.entries {
    every steps: chains.Steps {
      if survey.ends_within(pointer.to, entry.term, steps.count) { survey.reaches(to, end) }
    }
  } by {
    chain_follows_reader(survey, to, pointer.to, entry.term, steps.count)
    prove every other in 0..survey.entries.size {
      if survey.prints(other, entry.term) { other == end }
    } by {
      reading.same_entry_is_one(end, other, survey.entries, survey.recorded)
    }
  }

  prove every last: Term {
    every steps: chains.Steps {
      if survey.ends_within(pointer.to, last, steps.count) { survey.finds(to, last) }
    }
  }
}

// Whether these ends give a pointer just the targets and the verdict that a reader would.
spec fn Survey.agrees_on(self, pointer: Pointer, ends: [List<Size>]) -> Bool {
  leads_elsewhere(pointer, @positions, ends) == reading.is_good(pointer, @recorded, @pointers)
    and every from, entry in @entries {
      every end, target in @entries {
        sends(pointer, from, end, @positions, ends)
          == (pointer.from == entry.term
            and entry.term != target.term
            and @ends_at(pointer.to, target.term))
      }
    }
}

proof fn ends_agree(survey: Survey, pointer: Pointer, ends: [List<Size>]) {
  spec entries = survey.entries

  require survey.is_right(), outline.is_outline_of(entries, survey.recorded), survey.places(pointer)
  require ends.size == entries.size,
    chains.has_ends_before(ends, ends.size, survey.has_pages, survey.sources)

  // A lemma's lists have no limit, so it has to be told that these ones fit in a Term.
  require every entry in entries {
    any term: Term { term == entry.term }
  }

  claim survey.agrees_on(pointer, ends)

  spec from = survey.positions[pointer.from]
  pointer_is_followed(survey, pointer, from, survey.positions[pointer.to])
  prove every a, first in entries {
    every b, second in entries {
      reading.same_entry(first.term, second.term, survey.recorded) == (a == b)
    }
  } by {
    reading.same_entry_is_one(a, b, entries, survey.recorded)
  }

  prove every end, target in entries {
    if sends(pointer, from, end, survey.positions, ends) {
      reading.is_good(pointer, survey.recorded, survey.pointers)
    }
  } by {
    // This names the end that makes it good, which spares the prover a long search.
    prove survey.ends_at(pointer.to, target.term)
      and not reading.same_entry(target.term, pointer.from, survey.recorded)
  }
}

// The terms and lemmas that the proofs in pointers.stet use.

part of pointers

// Whether each term's position is that of an entry which begins with it.
spec fn is_placed(positions: Map<Term, Size>, entries: [Entry]) -> Bool {
  every term, at in positions { at < entries.size and term.is_prefix_of(entries[at].term) }
}

// Whether each entry's own term leads to an entry with exactly that term.
spec fn finds_all(positions: Map<Term, Size>, entries: [Entry], count: Int) -> Bool {
  every i in 0..min(count, entries.size) {
    positions.get(entries[i].term) is some(at)
      and at < entries.size
      and entries[at].term == entries[i].term
  }
}

// Whether each heading of a term has a position, as far as the level before `count`.
spec fn has_headings(positions: Map<Term, Size>, term: Term, count: Int) -> Bool {
  every size in 1..min(count, term.size) { positions.has(term[..size]) }
}

proof fn new_heading_is_first(at: Int, size: Int, positions: Map<Term, Size>, entries: [Entry]) {
  require 0 <= at < entries.size,
    0 < size < entries[at].term.size,
    finds_all(positions, entries, entries.size)
  require every earlier in entries[..at] {
    has_headings(positions, earlier.term, earlier.term.size)
  }

  spec heading = entries[at].term[..size]

  claim positions.has(heading) or reading.is_first(at, heading, entries)
}

spec fn joins(pointer: Pointer, from: Int, to: Int, positions: Map<Term, Size>) -> Bool {
  positions.get(pointer.from) is some(start)
    and start == from
    and positions.get(pointer.to) is some(end)
    and end == to
}

// Whether the sources are just the parents of the first `count` entries, and these pointers.
spec fn has_edges(
  sources: [List<Size>],
  entries: [Entry],
  count: Int,
  pointers: [Pointer],
  positions: Map<Term, Size>,
) -> Bool {
  sources.size == entries.size and every to, list in sources {
    every from in 0..entries.size {
      chains.is_among(from, list)
        == ((to < count and entries[to].parent is some(parent) and parent == from)
          or any pointer in pointers { joins(pointer, from, to, positions) })
    }
  }
}

// Whether a pointer is from the entry at `from`, and has `end` among the ends of its chains.
spec fn sends(
  pointer: Pointer,
  from: Int,
  end: Int,
  positions: Map<Term, Size>,
  ends: [List<Size>],
) -> Bool {
  positions.get(pointer.from) is some(start)
    and start == from
    and end != from
    and positions.get(pointer.to) is some(to)
    and to < ends.size
    and chains.is_among(end, ends[to])
}

spec fn leads_elsewhere(pointer: Pointer, positions: Map<Term, Size>, ends: [List<Size>]) -> Bool {
  positions.get(pointer.from) is some(from)
    and any end in 0..ends.size { sends(pointer, from, end, positions, ends) }
}

spec fn are_gathered(
  references: [List<Size>],
  pointers: [Pointer],
  positions: Map<Term, Size>,
  ends: [List<Size>],
) -> Bool {
  every from, targets in references {
    every end in 0..ends.size {
      chains.is_among(end, targets)
        == any pointer in pointers { sends(pointer, from, end, positions, ends) }
    }
  }
}

proof fn parent_is_under(heading: Int, subentry: Int, entries: [Entry]) {
  require is_nested(entries), 0 <= heading < entries.size, 0 <= subentry < entries.size
  require heading != subentry, entries[heading].term.is_prefix_of(entries[subentry].term)

  claim entries[subentry].parent is some(parent)
    and parent < subentry
    and entries[heading].term.is_prefix_of(entries[parent].term)
}

// Whether each entry from `first` on that's marked has a parent that's marked too, if it has one.
spec fn is_passed_up(marks: [Bool], entries: [Entry], first: Int) -> Bool {
  marks.size == entries.size and every at in max(first, 0)..entries.size {
    if marks[at] and entries[at].parent is some(parent) { marks.get(parent) == true }
  }
}

proof fn heading_is_marked(heading: Int, subentry: Int, marks: [Bool], entries: [Entry]) {
  require is_nested(entries),
    is_passed_up(marks, entries, 0),
    0 <= heading < entries.size,
    0 <= subentry < entries.size
  require entries[heading].term.is_prefix_of(entries[subentry].term), marks[subentry]
  decreases subentry

  claim marks[heading]

  if heading != subentry {
    heading_is_marked(heading, entries[subentry].parent else 0, marks, entries)
  }
}

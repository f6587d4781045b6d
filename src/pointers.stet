// Checks the pointers between terms, and follows them to entries that have pages.

part proofs/following, proofs/pointers

import ./chains
import ./outline { Entry, Recorded, is_linked, is_nested }
import ./reading
import ./terms { Term }

pub data Pointer { from: Term, to: Term }

// Each case lists all the pointers that have that fault, in the order that they were added.
pub type PointerError = missing_target(List<Pointer>) | circular(List<Pointer>)

PointerError is Shown {
  fn text(self) -> Text {
    match self {
      :missing_target(pointers) => "these point to terms that aren't indexed: {listed(pointers)}"
      :circular(pointers) => "these pointers only lead round in a circle: {listed(pointers)}"
    }
  }
}

fn listed(pointers: [Pointer]) -> Text {
  pointers.map(pointer => "{pointer.from.join(": ")} → {pointer.to.join(": ")}").join("; ")
}

// Whether an entry has pages, of its own or in its subentries.
pub spec fn has_pages_under(entries: [Entry], term: [Text]) -> Bool {
  any entry in entries {
    term.is_prefix_of(entry.term) and not entry.ranges.is_empty()
  }
}

// Whether there's an entry at that position, other than the one at `from`, that has pages.
pub spec fn is_useful_target(entries: [Entry], from: Int, target: Int) -> Bool {
  0 <= target < entries.size and target != from and has_pages_under(entries, entries[target].term)
}

// Whether a term is one of a group, or a subentry of one.
pub spec fn is_within(term: [Text], group: [Term]) -> Bool {
  any member in group { member.is_prefix_of(term) }
}

// Whether the pointers from a group of terms all lead back into it.
pub spec fn has_no_exit(group: [Term], pointers: [Pointer]) -> Bool {
  every pointer in pointers {
    if is_within(pointer.from, group) { is_within(pointer.to, group) }
  }
}

pub spec fn is_rising(targets: [Size]) -> Bool {
  every i in 1..targets.size { targets[i - 1] < targets[i] }
}

// Returns, for each entry, the positions of the entries that its pointers end at.
pub fn resolve(
  entries: [Entry],
  pointers: [Pointer],
  recorded: ProofOnly<Recorded>,
) -> List<List<Size>> fails PointerError {
  proved require is_linked(entries)
  proved require every pointer in pointers {
    any entry in entries { entry.term == pointer.from }
  }

  spec is_outline = outline.is_outline_of(entries, recorded)
    and every pointer in pointers { recorded.has(pointer.from) }

  claim if succeeds { result.size == entries.size }
  claim if succeeds { chains.is_graph(result, entries.size) }
  claim if succeeds {
    every targets in result { is_rising(targets) }
  }

  claim if is_outline {
    succeeds == every pointer in pointers { reading.is_good(pointer, recorded, pointers) }
  }

  claim if is_outline and succeeds {
    every from, entry in entries {
      every end, target in entries {
        chains.is_among(end, result[from])
          == reading.refers(entry.term, target.term, recorded, pointers)
      }
    }
  }

  positions = positions_of_terms(entries)
  prove every pointer in pointers {
    if is_outline and reading.is_good(pointer, recorded, pointers) { positions.has(pointer.to) }
  } by {
    prove every entry in entries {
      if pointer.to.is_prefix_of(entry.term) { positions.has(pointer.to) }
    }
  }

  missing = pointers.filter(pointer => not positions.has(pointer.to))
  if not missing.is_empty() { fail :missing_target(missing) }

  has_pages = entries_with_pages(entries)
  sources = sources_of(entries, pointers, positions)
  ends = chains.ends(has_pages, sources)
  spec survey = Survey { recorded, pointers, entries, positions, has_pages, sources }
  prove if is_outline { survey.is_right() } by {
    prove every at, entry in entries {
      has_pages[at] == reading.has_pages(entry.term, recorded)
    } by {
      reading.same_terms_have_pages(entry.term, entries, recorded)
    }

    prove every pointer in pointers { survey.places(pointer) } by {
      reading.first_is_same_entry(positions[pointer.to], pointer.to, entries, recorded)
    }
  }

  prove every pointer in pointers {
    if is_outline { survey.agrees_on(pointer, ends) }
  } by {
    ends_agree(survey, pointer, ends)
  }

  gather(pointers, positions, ends)
}

// Gives each entry the ends of its pointers' chains, apart from itself.
fn gather(pointers: [Pointer], positions: Map<Term, Size>, ends: [List<Size>]) -> List<List<Size>>
    fails PointerError {
  proved require chains.is_graph(ends, ends.size) and every _, at in positions { at < ends.size }
  proved require every pointer in pointers {
    positions.has(pointer.from) and positions.has(pointer.to)
  }

  claim succeeds == every pointer in pointers { leads_elsewhere(pointer, positions, ends) }
  claim if succeeds { result.size == ends.size }
  claim if succeeds { chains.is_graph(result, ends.size) }
  claim if succeeds {
    every targets in result { is_rising(targets) }
  }

  claim if succeeds { are_gathered(result, pointers, positions, ends) }

  var references = List.filled(ends.size, List<Size>()), circular = List<Pointer>()
  for done, pointer in pointers {
    invariant chains.is_graph(references, ends.size)
    invariant are_gathered(references, pointers[..done], positions, ends)
    invariant circular.is_empty()
      == every earlier in pointers[..done] { leads_elsewhere(earlier, positions, ends) }

    from = positions[pointer.from]
    elsewhere = ends[positions[pointer.to]].filter(end => end != from)

    prove if elsewhere.first() is some(end) { sends(pointer, from, end, positions, ends) }
    if elsewhere.is_empty() { circular.push(pointer) }
    references[from].extend(elsewhere)
  }

  if not circular.is_empty() { fail :circular(circular) }
  references.map(targets => in_order_once_each(targets))
}

fn in_order_once_each(targets: [Size]) -> List<Size> {
  claim is_rising(result)
  claim every target in result { targets.has(target) }
  claim every target in targets { result.has(target) }

  var sorted = targets.sorted()
  sorted.dedup()
  sorted
}

// Says which entry each term is printed in.
fn positions_of_terms(entries: [Entry]) -> Map<Term, Size> {
  claim is_placed(result, entries) and finds_all(result, entries, entries.size)
  claim every entry in entries { has_headings(result, entry.term, entry.term.size) }
  claim if is_nested(entries) {
    every term, first in result { reading.is_first(first, term, entries) }
  }

  var positions = Map<Term, Size>()
  for at, entry in entries {
    invariant is_placed(positions, entries) and finds_all(positions, entries, at)
    invariant if is_nested(entries) {
      every term, first in positions { reading.is_first(first, term, entries) }
    }

    positions[entry.term] = at
  }

  // A heading that has no entry yet was folded into the first entry that begins with it.
  for at, entry in entries {
    // This shows that a heading that has no position yet doesn't begin any earlier entry.
    invariant every earlier in entries[..at] {
      has_headings(positions, earlier.term, earlier.term.size)
    }

    for size in 1..entry.term.size {
      invariant if is_nested(entries) {
        every term, first in positions { reading.is_first(first, term, entries) }
      }

      invariant every earlier in entries[..at] {
        has_headings(positions, earlier.term, earlier.term.size)
      }

      invariant has_headings(positions, entry.term, size)

      proof new_heading_is_first(at, size, positions, entries)
      _ = positions.get_or_insert(copy entry.term[..size], at)
    }
  }

  positions
}

// Returns, for each entry, those from which a reader can come straight to it: its heading, and any
// that point to it.
fn sources_of(
  entries: [Entry],
  pointers: [Pointer],
  positions: Map<Term, Size>,
) -> List<List<Size>> {
  proved require is_linked(entries) and is_placed(positions, entries)
  proved require every pointer in pointers {
    positions.has(pointer.from) and positions.has(pointer.to)
  }

  claim chains.is_graph(result, entries.size)
  claim has_edges(result, entries, entries.size, pointers, positions)

  var sources = List.filled(entries.size, List<Size>())
  for at, entry in entries {
    if entry.parent is some(parent) { sources[at].push(parent) }
  }

  for pointer in pointers {
    invariant chains.is_graph(sources, entries.size)

    sources[positions[pointer.to]].push(positions[pointer.from])
  }

  sources
}

// Says of each entry whether it has pages, of its own or in its subentries.
fn entries_with_pages(entries: [Entry]) -> List<Bool> {
  proved require is_linked(entries)

  claim result.size == entries.size
  claim if is_nested(entries) {
    every at, entry in entries { result[at] == has_pages_under(entries, entry.term) }
  }

  var has_pages = entries.map(entry => not entry.ranges.is_empty())
  for at, entry in reverse entries {
    invariant is_passed_up(has_pages, entries, at)
    invariant every i, each in entries { has_pages[i] or each.ranges.is_empty() }
    invariant if is_nested(entries) {
      every i, each in entries {
        if has_pages[i] { has_pages_under(entries, each.term) }
      }
    }

    if has_pages[at] and entry.parent is some(parent) { has_pages[parent] = true }
  }

  prove every above, heading in entries {
    every at, entry in entries {
      if is_nested(entries) and heading.term.is_prefix_of(entry.term) and has_pages[at] {
        has_pages[above]
      }
    }
  } by {
    heading_is_marked(above, at, has_pages, entries)
  }

  has_pages
}

// Checks the pointers between terms, and follows them to entries that have pages.

part proofs/pointers

import ./chains
import ./outline { Entry, is_nested }
import ./terms { Term }

pub data Pointer { from: Term, to: Term }

// Each case lists all the pointers that have that fault, in the order that they were added.
pub type PointerError = missing_target(List<Pointer>) | circular(List<Pointer>)

PointerError is Shown {
  fn text(self) -> Text {
    match self {
      :missing_target(pointers) => "these point to terms that aren't indexed: {listed(pointers)}"
      :circular(pointers) => "these pointers only lead round in a circle: {listed(pointers)}"
    }
  }
}

fn listed(pointers: [Pointer]) -> Text {
  pointers.map(pointer => "{pointer.from.join(": ")} → {pointer.to.join(": ")}").join("; ")
}

// Whether an entry has pages, of its own or in its subentries.
pub spec fn has_pages_under(entries: [Entry], term: [Text]) -> Bool {
  any entry in entries {
    term.is_prefix_of(entry.term) and not entry.ranges.is_empty()
  }
}

// Whether there's an entry at that position, other than the one at `from`, that has pages.
pub spec fn is_useful_target(entries: [Entry], from: Int, target: Int) -> Bool {
  0 <= target < entries.size and target != from and has_pages_under(entries, entries[target].term)
}

// Whether a term is one of a group, or a subentry of one.
pub spec fn is_within(term: [Text], group: [Term]) -> Bool {
  any member in group { member.is_prefix_of(term) }
}

// Whether the pointers from a group of terms all lead back into it.
pub spec fn has_no_exit(group: [Term], pointers: [Pointer]) -> Bool {
  every pointer in pointers {
    if is_within(pointer.from, group) { is_within(pointer.to, group) }
  }
}

pub spec fn has_no_pages(group: [Term], entries: [Entry]) -> Bool {
  every entry in entries {
    if is_within(entry.term, group) { entry.ranges.is_empty() }
  }
}

// Returns, for each entry, the positions of the entries that its pointers end at.
pub fn resolve(entries: [Entry], pointers: [Pointer]) -> List<List<Size>> fails PointerError {
  proved require is_nested(entries)
  proved require every pointer in pointers {
    any entry in entries { entry.term == pointer.from }
  }

  claim if succeeds { result.size == entries.size }
  claim if succeeds {
    every at, targets in result {
      every target in targets { is_useful_target(entries, at, target) }
    }
  }

  claim if succeeds {
    every pointer in pointers {
      any at in 0..entries.size {
        entries[at].term == pointer.from and not result[at].is_empty()
      }
    }
  }

  claim if succeeds {
    every pointer in pointers {
      any entry in entries { pointer.to.is_prefix_of(entry.term) }
    }
  }

  claim every group: List<Term> {
    if succeeds and has_no_exit(group, pointers) and has_no_pages(group, entries) {
      every pointer in pointers { not is_within(pointer.to, group) }
    }
  }

  positions = positions_of_terms(entries)
  missing = pointers.filter(pointer => not positions.has(pointer.to))
  if not missing.is_empty() { fail :missing_target(missing) }

  sources = sources_of(entries, pointers, positions)
  ends = chain_ends(entries, sources)
  var references = List.filled(entries.size, List<Size>()), circular = List<Pointer>()
  for done, pointer in pointers {
    invariant references.size == entries.size and every at, targets in references {
      every target in targets { is_useful_target(entries, at, target) }
    }

    invariant if circular.is_empty() {
      every earlier in pointers[..done] {
        not references[positions[earlier.from]].is_empty()
          and not ends[positions[earlier.to]].is_empty()
      }
    }

    from = positions[pointer.from]
    elsewhere = ends[positions[pointer.to]].filter(end => end != from)
    if elsewhere.is_empty() { circular.push(pointer) }
    references[from].extend(elsewhere)
  }

  if not circular.is_empty() { fail :circular(circular) }
  prove every group: List<Term> {
    if has_no_exit(group, pointers) and has_no_pages(group, entries) {
      every pointer in pointers { not is_within(pointer.to, group) }
    }
  } by {
    no_exit_is_closed(group, entries, sources, pointers)
    prove every pointer in pointers { not is_within(pointer.to, group) } by {
      prove is_free(positions[pointer.to], entries, sources)
      within_is_inherited(entries[positions[pointer.to]].term, pointer.to, group)
    }
  }

  references.map(targets => in_order_once_each(targets))
}

fn in_order_once_each(targets: [Size]) -> List<Size> {
  claim result.is_empty() == targets.is_empty() and every target in result { targets.has(target) }

  var sorted = targets.sorted()
  sorted.dedup()
  sorted
}

// Says which entry each term is printed in.
fn positions_of_terms(entries: [Entry]) -> Map<Term, Size> {
  claim is_placed(result, entries) and finds_all(result, entries, entries.size)

  var positions = Map<Term, Size>()
  for at, entry in entries {
    invariant is_placed(positions, entries) and finds_all(positions, entries, at)

    positions[entry.term] = at
  }

  // A heading that has no entry yet was folded into the first entry that begins with it.
  for at, entry in entries {
    for size in 1..entry.term.size { _ = positions.get_or_insert(copy entry.term[..size], at) }
  }

  positions
}

// Returns, for each entry, those from which a reader can come straight to it: its heading, and any
// that point to it.
fn sources_of(
  entries: [Entry],
  pointers: [Pointer],
  positions: Map<Term, Size>,
) -> List<List<Size>> {
  proved require is_nested(entries) and is_placed(positions, entries)
  proved require every pointer in pointers {
    positions.has(pointer.to)
      and positions.get(pointer.from) is some(at)
      and entries[at].term == pointer.from
  }

  claim result.size == entries.size
  claim every to, list in result {
    every from in list {
      from < entries.size and leads_to(entries[from].term, entries[to].term, pointers)
    }
  }

  var sources = List.filled(entries.size, List<Size>())
  for at, entry in entries {
    if entry.parent is some(parent) { sources[at].push(parent) }
  }

  for pointer in pointers { sources[positions[pointer.to]].push(positions[pointer.from]) }
  sources
}

fn chain_ends(entries: [Entry], sources: [List<Size>]) -> List<List<Size>> {
  proved require is_nested(entries) and sources.size == entries.size
  proved require every list in sources {
    every from in list { from < entries.size }
  }

  claim all_have_pages(result, entries) and traps_are_empty(result, entries, sources)

  has_pages = entries_with_pages(entries)
  ends = chains.ends(has_pages, sources)
  prove every at, list in ends {
    every end in list { has_pages[end] and is_free(at, entries, sources) }
  } by {
    prove chains.is_among(end, list)
    prove every steps: chains.Steps {
      if chains.reaches_within(at, end, steps.count, has_pages, sources) {
        has_pages[end] and is_free(at, entries, sources)
      }
    } by {
      reaching_is_free(at, end, steps.count, has_pages, entries, sources)
    }
  }

  ends
}

// Says of each entry whether it has pages, of its own or in its subentries.
fn entries_with_pages(entries: [Entry]) -> List<Bool> {
  proved require is_nested(entries)

  claim result.size == entries.size
  claim every at, entry in entries {
    if result[at] { has_pages_under(entries, entry.term) }
  }

  var has_pages = entries.map(entry => not entry.ranges.is_empty())
  for at, entry in reverse entries {
    if has_pages[at] and entry.parent is some(parent) { has_pages[parent] = true }
  }

  has_pages
}

// Checks the pointers between terms, and follows them to entries that have pages.

import ./outline { Entry }
import ./terms { Term }

pub data Pointer { from: Term, to: Term }

// Each case lists all the pointers that have that fault, in the order that they were added.
pub type PointerError = missing_target(List<Pointer>) | circular(List<Pointer>)

PointerError is Shown {
  fn text(self) -> Text {
    match self {
      :missing_target(pointers) => "these point to terms that aren't indexed: {listed(pointers)}"
      :circular(pointers) => "these pointers only lead round in a circle: {listed(pointers)}"
    }
  }
}

fn listed(pointers: [Pointer]) -> Text {
  pointers.map(pointer => "{pointer.from.join(": ")} → {pointer.to.join(": ")}").join("; ")
}

// Returns, for each entry, the positions of the entries that its pointers end at.
pub fn resolve(entries: [Entry], pointers: [Pointer]) -> List<List<Size>> fails PointerError {
  positions = positions_of_terms(entries)
  missing = pointers.filter(pointer => not positions.has(pointer.to))
  if not missing.is_empty() { fail :missing_target(missing) }

  ends = chain_ends(entries, sources_of(entries, pointers, positions))
  var references = List.filled(entries.size, List<Size>()), circular = List<Pointer>()
  for pointer in pointers {
    from = positions[pointer.from]
    elsewhere = ends[positions[pointer.to]].filter(end => end != from)
    if elsewhere.is_empty() { circular.push(pointer) }
    references[from].extend(elsewhere)
  }

  if not circular.is_empty() { fail :circular(circular) }
  references.map(targets => Set.of(targets).keys().sorted())
}

// Says which entry each term is printed in.
fn positions_of_terms(entries: [Entry]) -> Map<Term, Size> {
  var positions = Map<Term, Size>()
  for at, entry in entries { positions[entry.term] = at }

  // A heading that has no entry yet was folded into the first entry that begins with it.
  for at, entry in entries {
    for size in 1..entry.term.size { _ = positions.get_or_insert(copy entry.term[..size], at) }
  }

  positions
}

// Returns, for each entry, those from which a reader can come straight to it: its heading, and any
// that point to it.
fn sources_of(
  entries: [Entry],
  pointers: [Pointer],
  positions: Map<Term, Size>,
) -> List<List<Size>> {
  var sources = List.filled(entries.size, List<Size>())
  for at, entry in entries {
    if entry.parent is some(parent) { sources[at].push(parent) }
  }

  for pointer in pointers { sources[positions[pointer.to]].push(positions[pointer.from]) }
  sources
}

// Returns, for each entry, where a reader who is sent to it first finds pages. That's the entry
// itself if it has any. Working back from each such entry follows a long chain only once.
fn chain_ends(entries: [Entry], sources: [List<Size>]) -> List<List<Size>> {
  has_pages = entries_with_pages(entries)
  var ends = List.filled(entries.size, List<Size>())
  for end in 0..entries.size {
    if not has_pages[end] { continue }
    ends[end].push(end)

    var waiting = copy sources[end]
    while waiting.pop() is some(at) {
      if has_pages[at] or ends[at].last() == end { continue }
      ends[at].push(end)
      waiting.extend(sources[at])
    }
  }

  ends
}

// Says of each entry whether it has pages, of its own or in its subentries.
fn entries_with_pages(entries: [Entry]) -> List<Bool> {
  var has_pages = entries.map(entry => not entry.ranges.is_empty())
  for at, entry in reverse entries {
    if has_pages[at] and entry.parent is some(parent) { has_pages[parent] = true }
  }

  has_pages
}

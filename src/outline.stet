// Arranges what was recorded as a list of entries, in which each is followed by its subentries.

import ./ordering { FiledTerm, Keys, SortKey }
import ./ranges { Range, is_merged, same_pages }
import ./terms { Term }

// The ranges that were recorded for each term, before they're merged. A term that only has pointers
// has an empty list.
pub type Recorded = Map<Term, List<Range>>

// One line of an index.
pub data Entry {
  term: Term,
  letter: Text,   // the letter heading that it's under
  heading: Text,  // what's printed of the term, with any headings that were folded into it
  depth: Size,    // 0 for a main entry, 1 for its subentries, and so on
  parent: Size?,  // the position of the entry that this is a subentry of
  ranges: List<Range>,
  references: List<Size> = [],  // the positions of the entries that it refers the reader to
}

pub spec fn ranges_of(recorded: Recorded, term: Term) -> [Range] {
  if recorded.get(term) is some(found) { found } else { [] }
}

// Whether each recorded term has an entry, and each entry has exactly its own term's pages.
pub spec fn is_faithful(entries: [Entry], recorded: Recorded) -> Bool {
  (every term, _ in recorded {
    any entry in entries { entry.term == term }
  })
    and every entry in entries {
      same_pages(entry.ranges, ranges_of(recorded, entry.term)) and is_merged(entry.ranges)
    }
}

pub spec fn terms_of(entries: [Entry]) -> [Term] { entries.map(entry => entry.term) }

// Whether the entries are in the order that these keys give, and each is under its own letter.
pub spec fn is_sorted(entries: [Entry], keys: Keys) -> Bool {
  ordering.is_in_order(terms_of(entries), keys) and every entry in entries {
    ordering.has_keys(keys, entry.term) and entry.letter == ordering.letter_of(entry.term, keys)
  }
}

// Whether each subentry comes after its heading, and has a term that begins with the heading's.
pub spec fn is_nested(entries: [Entry]) -> Bool {
  every at, entry in entries {
    if entry.parent is some(parent) {
      parent < at and entries[parent].term.is_prefix_of(entry.term)
    }
  }
}

// Whether each position that an entry holds is an entry's, with headings before their subentries.
pub spec fn is_linked(entries: [Entry]) -> Bool {
  every at, entry in entries {
    (every target in entry.references { target < entries.size })
      and if entry.parent is some(parent) { parent < at }
  }
}

pub fn arrange(recorded: Recorded, order: fn(Str) -> SortKey) -> List<Entry> {
  claim is_faithful(result, recorded) and is_nested(result)
  claim is_linked(result)
  claim any keys: Keys {
    (every heading, key in keys { key == order(heading) }) and is_sorted(result, keys)
  }

  listed = listed_terms(recorded)
  keys = ordering.keys_of(listed, order)
  sorted = ordering.sort(listed, keys)
  entries = nest(sorted, recorded)
  prove terms_of(entries) == ordering.terms_of(sorted)
  prove every at, entry in entries { listed.has(entry.term) } by {
    prove terms_of(entries)[at] == entry.term
  }

  prove is_sorted(entries, keys)
  entries
}

// Returns the terms that get a line: those that were recorded, and the headings that have several
// subentries. Any other heading is folded together with its lone subentry.
fn listed_terms(recorded: Recorded) -> List<Term> {
  claim every term, _ in recorded { result.has(term) }
  claim ordering.is_distinct(result)

  var listed = Set.of(recorded.keys()), first_subheadings = Map<Term, Text>()
  for term, _ in recorded {
    for size in 1..term.size {
      // Stating this spares the prover a long search.
      invariant every known, _ in recorded { listed.has(known) }

      above: Term = copy term[..size]
      if first_subheadings.get_or_insert(above, term[size]) != term[size] { listed.add(above) }
    }
  }

  listed.keys()
}

fn nest(sorted: [FiledTerm], recorded: Recorded) -> List<Entry> {
  claim is_nested(result)
  claim is_linked(result)
  claim result.size == sorted.size and every i, entry in result {
    entry.term == sorted[i].term and entry.letter == sorted[i].letter
  }

  claim every entry in result {
    same_pages(entry.ranges, ranges_of(recorded, entry.term)) and is_merged(entry.ranges)
  }

  // `open` has the positions of the latest entry and of those that it's nested in.
  var entries = List<Entry>(), open = List<Size>()
  for at, filed in sorted {
    invariant entries.size == at and every i, entry in entries {
      entry.term == sorted[i].term and entry.letter == sorted[i].letter
    }

    while open.last() is some(above) and not filed.term.starts_with(sorted[above].term) {
      invariant every position in open { position < at }

      _ = open.pop()
    }

    parent = open.last()
    levels_above = if parent is some(above) { sorted[above].term.size } else { 0 }
    entries.push(Entry {
      term: filed.term,
      letter: filed.letter,
      heading: filed.term[levels_above..].join(", "),
      depth: open.size,
      parent,
      ranges: if recorded.get(filed.term) is some(found) { ranges.merge(found) } else { [] },
    })

    open.push(at)
  }

  entries
}

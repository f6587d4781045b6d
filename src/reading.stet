// Where a reader who follows the pointers ends up, in terms of what was recorded. The claims judge
// pointers.stet by this, so it shares no code with it.

part proofs/reading

import ./chains { Steps }
import ./outline { Entry, Recorded }
import ./pointers { Pointer }
import ./ranges
import ./terms { Term }

// Whether a term has pages, of its own or in its subentries.
pub spec fn has_pages(term: [Text], recorded: Recorded) -> Bool {
  any known, pages in recorded { term.is_prefix_of(known) and not pages.is_empty() }
}

// Whether two terms head all the same recorded terms, as a heading does with the lone subentry
// that's folded into it.
pub spec fn same_entry(a: [Text], b: [Text], recorded: Recorded) -> Bool {
  every known, _ in recorded { a.is_prefix_of(known) == b.is_prefix_of(known) }
}

// Whether a reader who is sent to the term can end up at `end`. They stop as soon as there are
// pages, and otherwise follow a pointer from that term or from one of its subentries.
pub spec fn ends_at(term: [Text], end: [Text], recorded: Recorded, pointers: [Pointer]) -> Bool {
  any steps: Steps { ends_within(term, end, steps.count, recorded, pointers) }
}

pub spec fn ends_within(
  term: [Text],
  end: [Text],
  steps: Int,
  recorded: Recorded,
  pointers: [Pointer],
) -> Bool {
  decreases steps

  if has_pages(term, recorded) { return same_entry(term, end, recorded) }
  steps > 0 and any pointer in pointers {
    term.is_prefix_of(pointer.from) and ends_within(pointer.to, end, steps - 1, recorded, pointers)
  }
}

// Whether a pointer leads to pages at some entry other than its own.
pub spec fn is_good(pointer: Pointer, recorded: Recorded, pointers: [Pointer]) -> Bool {
  any end: Term {
    ends_at(pointer.to, end, recorded, pointers) and not same_entry(end, pointer.from, recorded)
  }
}

// Whether one of a term's pointers leads to another term's pages.
pub spec fn refers(from: Term, end: Term, recorded: Recorded, pointers: [Pointer]) -> Bool {
  from != end and any pointer in pointers {
    pointer.from == from and ends_at(pointer.to, end, recorded, pointers)
  }
}

// Whether each entry's cross-references are exactly the other entries at which its pointers end.
pub spec fn are_followed(entries: [Entry], recorded: Recorded, pointers: [Pointer]) -> Bool {
  every entry in entries {
    every at, target in entries {
      chains.is_among(at, entry.references) == refers(entry.term, target.term, recorded, pointers)
    }
  }
}

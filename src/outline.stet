// Arranges what was recorded as a list of entries, in which each is followed by its subentries.

part proofs/outline

import ./lookalikes { looks_like_pages }
import ./marks { Marks, usual_marks }
import ./ordering { FiledTerm, Keys, SortKey }
import ./ranges { Range, is_merged, same_pages }
import ./terms { Term }

// The ranges that were recorded for each term, before they're merged. A term that only has pointers
// has an empty list.
pub type Recorded = Map<Term, List<Range>>

// One line of an index.
pub data Entry {
  term: Term,
  letter: Text,   // the letter heading that it's under
  heading: Text,  // what's printed of the term, with any headings that were folded into it
  depth: Size,    // 0 for a main entry, 1 for its subentries, and so on
  parent: Size?,  // the position of the entry that this is a subentry of
  ranges: List<Range>,
  references: List<Size> = [],  // the positions of the entries that it refers the reader to
}

pub spec fn ranges_of(recorded: Recorded, term: Term) -> [Range] {
  if recorded.get(term) is some(found) { found } else { [] }
}

// Whether each recorded term has an entry, and each entry has exactly its own term's pages.
pub spec fn is_faithful(entries: [Entry], recorded: Recorded) -> Bool {
  (every term, _ in recorded {
    any entry in entries { entry.term == term }
  })
    and every entry in entries {
      same_pages(entry.ranges, ranges_of(recorded, entry.term)) and is_merged(entry.ranges)
    }
}

pub spec fn terms_of(entries: [Entry]) -> [Term] { entries.map(entry => entry.term) }

// Whether the entries are in the order that these keys give, and each is under its own letter.
pub spec fn is_sorted(entries: [Entry], keys: Keys) -> Bool {
  ordering.is_in_order(terms_of(entries), keys) and every entry in entries {
    ordering.has_keys(keys, entry.term) and entry.letter == ordering.letter_of(entry.term, keys)
  }
}

// Whether two terms have their first `size` headings in common, and then have different ones.
pub spec fn branch_at(a: [Text], b: [Text], size: Int) -> Bool {
  0 < size < min(a.size, b.size) and a[..size] == b[..size] and a[size] != b[size]
}

// Whether a term was recorded, or is a heading at which two that were recorded branch.
pub spec fn needs_line(term: Term, recorded: Recorded) -> Bool {
  recorded.has(term) or any a, _ in recorded {
    any b, _ in recorded { branch_at(a, b, term.size) and a[..term.size] == term }
  }
}

// Whether these are exactly the terms that need a line.
pub spec fn are_lines_of(terms: [Term], recorded: Recorded) -> Bool {
  (every term in terms { needs_line(term, recorded) })
    and (every term, _ in recorded { terms.has(term) })
    and every a, _ in recorded {
      every b, _ in recorded {
        every size in 1..a.size {
          if branch_at(a, b, size) {
            any term in terms { term == a[..size] }
          }
        }
      }
    }
}

// Whether each entry's parent is the nearest of the entries that its term begins with, all of which
// come before it. So no term is there twice.
pub spec fn is_nested(entries: [Entry]) -> Bool {
  every at, entry in entries {
    (if entry.parent is some(parent) {
      parent < at and entries[parent].term.is_prefix_of(entry.term)
    })
      and every above, other in entries {
        if above != at and other.term.is_prefix_of(entry.term) {
          entry.parent is some(parent) and above <= parent
        }
      }
  }
}

// Whether each entry shows the headings of its term that its parent's doesn't have.
pub spec fn is_folded(entries: [Entry]) -> Bool {
  every entry in entries {
    if entry.parent is some(parent) {
      entries.get(parent) is some(above) and shows_from(entry, above.term.size)
    } else {
      shows_from(entry, 0)
    }
  }
}

spec fn shows_from(entry: Entry, level: Int) -> Bool {
  0 <= level <= entry.term.size and shows(entry.heading, entry.term[level..], usual_marks)
}

// The headings of an entry's term that its parent's doesn't have.
spec fn own_headings(entries: [Entry], at: Size) -> [Text] {
  require at < entries.size and is_folded(entries)

  entry = entries[at]
  if entry.parent is some(above) { entry.term[entries[above].term.size..] } else { entry.term }
}

spec fn shows(printed: Text, headings: [Text], marks: Marks) -> Bool {
  if any level in 1..headings.size { looks_like_pages(headings[level], marks) } {
    printed == headings.join(": ")
  } else {
    printed == headings.join(", ")
  }
}

// Whether each position that an entry holds is an entry's, and each subentry comes after its
// parent and is one step further in.
pub spec fn is_linked(entries: [Entry]) -> Bool {
  every at, entry in entries {
    (every target in entry.references { target < entries.size })
      and if entry.parent is some(parent) {
        parent < at and entry.depth == entries[parent].depth + 1
      } else {
        entry.depth == 0
      }
  }
}

pub spec fn is_outline_of(entries: [Entry], recorded: Recorded) -> Bool {
  is_faithful(entries, recorded)
    and are_lines_of(terms_of(entries), recorded)
    and is_nested(entries)
}

pub fn arrange(recorded: Recorded, order: fn(Str) -> SortKey) -> List<Entry> {
  claim is_linked(result)
  claim is_faithful(result, recorded)
  claim are_lines_of(terms_of(result), recorded)
  claim is_nested(result) and is_folded(result)
  claim any keys: Keys {
    (every heading, key in keys { key == order(heading) }) and is_sorted(result, keys)
  }

  listed = listed_terms(recorded)
  keys = ordering.keys_of(listed, order)
  sorted = ordering.sort(listed, keys)
  entries = nest(sorted, recorded)
  prove terms_of(entries) == ordering.terms_of(sorted)

  proof reordered_lines(terms_of(entries), listed, recorded)
  entries
}

// Returns the terms that get a line: those that were recorded, and the headings that have several
// subentries. Any other heading is folded together with its lone subentry.
fn listed_terms(recorded: Recorded) -> List<Term> {
  claim every term, _ in recorded { result.has(term) }
  claim ordering.is_distinct(result) and are_lines_of(result, recorded)

  terms = recorded.keys()
  var listed = Set.of(terms), first_subheadings = Map<Term, Text>()
  for done, term in terms {
    invariant every known, _ in recorded { listed.has(known) }
    invariant every line in listed { needs_line(line, recorded) }
    invariant were_recorded(first_subheadings, recorded)
    invariant every earlier in terms[..done] {
      is_noted(earlier, earlier.size, first_subheadings, listed)
    }

    for size in 1..term.size {
      invariant every known, _ in recorded { listed.has(known) }
      invariant every line in listed { needs_line(line, recorded) }
      invariant were_recorded(first_subheadings, recorded)
      invariant every earlier in terms[..done] {
        is_noted(earlier, earlier.size, first_subheadings, listed)
      }

      invariant is_noted(term, size, first_subheadings, listed)

      above: Term = copy term[..size]
      if first_subheadings.get_or_insert(above, term[size]) != term[size] { listed.add(above) }
    }
  }

  listed.keys()
}

fn nest(sorted: [FiledTerm], recorded: Recorded) -> List<Entry> {
  claim is_linked(result)
  claim is_folded(result)
  claim if ordering.is_grouped(ordering.terms_of(sorted)) { is_nested(result) }
  claim result.size == sorted.size and every i, entry in result {
    entry.term == sorted[i].term and entry.letter == sorted[i].letter
  }

  claim every entry in result {
    same_pages(entry.ranges, ranges_of(recorded, entry.term)) and is_merged(entry.ranges)
  }

  spec is_grouped = ordering.is_grouped(ordering.terms_of(sorted))

  // `open` has the positions of the latest entry and of those that it's nested in.
  var entries = List<Entry>(), open = List<Size>()
  for at, filed in sorted {
    invariant entries.size == at and every i, entry in entries {
      entry.term == sorted[i].term and entry.letter == sorted[i].letter
    }

    invariant is_path(open, entries)
    invariant if is_grouped { has_headings(open, sorted, at, at - 1) }
    invariant if is_grouped { is_nested(entries) }

    while open.last() is some(above) and not filed.term.starts_with(sorted[above].term) {
      invariant is_path(open, entries)
      invariant if is_grouped { has_headings(open, sorted, at, at) }

      _ = open.pop()
    }

    parent = open.last()
    entries.push(Entry {
      term: filed.term,
      letter: filed.letter,
      heading: heading_under(entries, parent, filed.term, usual_marks),
      depth: open.size,
      parent,
      ranges: if recorded.get(filed.term) is some(found) { ranges.merge(found) } else { [] },
    })

    open.push(at)
  }

  entries
}

// Returns the entries as they're printed with these marks. An index is built before those are
// chosen, and they can make a folded subheading such as "4fig" look like a page.
pub fn refold(entries: [Entry], marks: Marks) -> List<Entry> {
  proved require is_folded(entries)

  claim result.size == entries.size and every at, entry in result {
    shows(entry.heading, own_headings(entries, at), marks)
      and entry == Entry { ..entries[at], heading: entry.heading }
  }

  entries.map(entry => {
    Entry { ..entry, heading: heading_under(entries, entry.parent, entry.term, marks) }
  })
}

// Returns what an entry shows of its term, which is the headings that its parent's doesn't have.
fn heading_under(entries: [Entry], parent: Size?, term: Term, marks: Marks) -> Text {
  proved require if parent is some(above) {
    above < entries.size and entries[above].term.size <= term.size
  }

  levels_above = if parent is some(above) { entries[above].term.size } else { 0 }
  fold(term[levels_above..], marks)
}

// Puts headings on one line. Pages follow commas too, so "Apollo, 11" would seem to give a page.
fn fold(headings: [Text], marks: Marks) -> Text {
  claim shows(result, headings, marks)

  for level in 1..headings.size {
    if looks_like_pages(headings[level], marks) { return headings.join(": ") }
  }

  headings.join(", ")
}

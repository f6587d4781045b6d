// Lemmas that tie an outline's entries to the terms that were recorded.

part of reading

pub proof fn same_entry_is_one(a: Int, b: Int, entries: [Entry], recorded: Recorded) {
  require outline.is_outline_of(entries, recorded), 0 <= a < entries.size, 0 <= b < entries.size

  claim same_entry(entries[a].term, entries[b].term, recorded) == (a == b)

  if same_entry(entries[a].term, entries[b].term, recorded) {
    line_is_longest(entries[b].term, entries[a].term, recorded)
  }
}

proof fn line_is_longest(line: Term, term: Term, recorded: Recorded) {
  require outline.needs_line(line, recorded), same_entry(line, term, recorded)

  claim term.is_prefix_of(line)
}

// Whether this is the first entry that begins with the term.
pub spec fn is_first(at: Int, term: [Text], entries: [Entry]) -> Bool {
  0 <= at < entries.size
    and term.is_prefix_of(entries[at].term)
    and every earlier in 0..at { not term.is_prefix_of(entries[earlier].term) }
}

pub proof fn first_is_same_entry(at: Int, term: [Text], entries: [Entry], recorded: Recorded) {
  require outline.is_outline_of(entries, recorded), is_first(at, term, entries), term.size > 0

  claim same_entry(term, entries[at].term, recorded)

  spec line = entries[at].term
  spec lines = outline.terms_of(entries)

  prove every known, _ in recorded {
    if term.is_prefix_of(known) { line.is_prefix_of(known) }
  } by {
    no_branch_before(line, term, known, term.size, lines, recorded)
  }
}

pub proof fn term_is_printed(term: [Text], entries: [Entry], recorded: Recorded) {
  require outline.is_outline_of(entries, recorded), has_pages(term, recorded), term.size > 0

  claim any entry in entries { same_entry(term, entry.term, recorded) }

  first_is_same_entry(
    entries.find_where(entry => term.is_prefix_of(entry.term)) else 0,
    term,
    entries,
    recorded,
  )
}

// If no line comes between a term and this line, whatever is under the term is under the line.
proof fn no_branch_before(
  line: Term,
  term: [Text],
  known: Term,
  size: Int,
  lines: [Term],
  recorded: Recorded,
) {
  require outline.are_lines_of(lines, recorded),
    outline.needs_line(line, recorded),
    recorded.has(known)
  require every other in lines {
    if term.is_prefix_of(other) and other.is_prefix_of(line) { other == line }
  }

  require term.is_prefix_of(line),
    0 < term.size <= size <= min(line.size, known.size),
    line[..size] == known[..size]
  decreases line.size - size

  claim line.is_prefix_of(known)

  if size < line.size {
    no_branch_before(line, term, known, size + 1, lines, recorded)
  }
}

pub proof fn same_terms_have_pages(term: [Text], entries: [Entry], recorded: Recorded) {
  require outline.is_faithful(entries, recorded)

  claim pointers.has_pages_under(entries, term) == has_pages(term, recorded)

  prove every entry in entries {
    entry.ranges.is_empty() == outline.ranges_of(recorded, entry.term).is_empty()
  } by {
    spec given = outline.ranges_of(recorded, entry.term)
    if entry.ranges.first() is some(range) {
      prove ranges.lists(entry.ranges, ranges.first_spot(range))
    }

    if given.first() is some(range) { prove ranges.lists(given, ranges.first_spot(range)) }
  }
}

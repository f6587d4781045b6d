// The terms and lemmas that the proofs in outline.stet use.

part of outline

// Whether each subheading follows its heading in some term that was recorded.
spec fn were_recorded(subheadings: Map<Term, Text>, recorded: Recorded) -> Bool {
  every above, subheading in subheadings {
    any term, _ in recorded {
      above.size < term.size and term[..above.size] == above and term[above.size] == subheading
    }
  }
}

// Whether each of a term's subheadings before `count` is the first at its level, or else is under a
// heading that's listed.
spec fn is_noted(term: Term, count: Int, firsts: Map<Term, Text>, listed: Set<Term>) -> Bool {
  every size in 1..min(count, term.size) {
    firsts.get(term[..size]) is some(first) and (first == term[size] or listed.has(term[..size]))
  }
}

// Whether these are the positions of entries, in order, with one at each depth.
spec fn is_path(open: [Size], entries: [Entry]) -> Bool {
  every depth, at in open {
    at < entries.size
      and entries[at].depth == depth
      and every outer in 0..depth { open[outer] < at }
  }
}

// Whether `open` has each of the first `count` terms that the one at `at` begins with.
spec fn has_headings(open: [Size], sorted: [FiledTerm], count: Int, at: Int) -> Bool {
  every above in 0..min(count, sorted.size) {
    if 0 <= at < sorted.size and sorted[above].term.is_prefix_of(sorted[at].term) {
      any position in open { position == above }
    }
  }
}

proof fn reordered_lines(terms: [Term], listed: [Term], recorded: Recorded) {
  require is_permutation(terms, listed), are_lines_of(listed, recorded)

  claim are_lines_of(terms, recorded)
}

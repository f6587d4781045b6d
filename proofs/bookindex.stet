// Lemmas for the claims in bookindex.stet. They show that an index whose pointers are followed as
// src/reading.stet says never lets a reader down.

part of bookindex

proof fn no_good_pointer_enters_a_trap(builder: Builder) {
  claim every group: List<Term> {
    every pointer in builder.pointers {
      if builder.is_trap(group) and pointers.is_within(pointer.to, group) {
        not reading.is_good(pointer, builder.recorded, builder.pointers)
      }
    }
  } by {
    prove every end: Term {
      every steps: chains.Steps { not builder.ends_within(pointer.to, end, steps.count) }
    } by {
      trap_has_no_end(builder, group, pointer.to, end, steps.count)
    }
  }
}

spec fn Builder.ends_within(self, term: [Text], end: [Text], steps: Int) -> Bool {
  reading.ends_within(term, end, steps, @recorded, @pointers)
}

proof fn trap_has_no_end(builder: Builder, group: [Term], term: [Text], end: [Text], steps: Int) {
  require builder.is_trap(group), pointers.is_within(term, group)
  decreases steps

  claim not builder.ends_within(term, end, steps)

  prove every pointer in builder.pointers {
    if steps > 0 and term.is_prefix_of(pointer.from) {
      not builder.ends_within(pointer.to, end, steps - 1)
    }
  } by {
    trap_has_no_end(builder, group, pointer.to, end, steps - 1)
  }
}

// A chain ends at pages, and so at any other name for the same entry.
proof fn end_has_pages(builder: Builder, term: [Text], end: [Text], line: [Text], steps: Int) {
  require builder.ends_within(term, end, steps), reading.same_entry(end, line, builder.recorded)
  decreases steps

  claim reading.has_pages(end, builder.recorded) and builder.ends_within(term, line, steps)

  prove every pointer in builder.pointers {
    if steps > 0 and builder.ends_within(pointer.to, end, steps - 1) {
      reading.has_pages(end, builder.recorded) and builder.ends_within(pointer.to, line, steps - 1)
    }
  } by {
    end_has_pages(builder, pointer.to, end, line, steps - 1)
  }
}

proof fn references_are_useful(builder: Builder, entries: [Entry]) {
  require outline.is_faithful(entries, builder.recorded), outline.is_linked(entries)
  require reading.are_followed(entries, builder.recorded, builder.pointers)

  claim every at, entry in entries {
    every target in entry.references { pointers.is_useful_target(entries, at, target) }
  } by {
    spec end = entries[target].term
    prove every pointer in builder.pointers {
      every steps: chains.Steps {
        if builder.ends_within(pointer.to, end, steps.count) {
          reading.has_pages(end, builder.recorded)
        }
      }
    } by {
      end_has_pages(builder, pointer.to, end, end, steps.count)
    }

    reading.same_terms_have_pages(end, entries, builder.recorded)
  }
}

spec fn is_kept(pointer: Pointer, entries: [Entry]) -> Bool {
  any entry in entries {
    entry.term == pointer.from and not entry.references.is_empty()
  }
}

proof fn no_good_pointer_is_dropped(builder: Builder, entries: [Entry]) {
  require outline.is_outline_of(entries, builder.recorded)
  require reading.are_followed(entries, builder.recorded, builder.pointers)
  require every pointer in builder.pointers {
    builder.recorded.has(pointer.from)
      and reading.is_good(pointer, builder.recorded, builder.pointers)
  }

  claim every pointer in builder.pointers {
    any entry in entries { pointer.to.is_prefix_of(entry.term) }
  } by {
    prove any known, _ in builder.recorded { pointer.to.is_prefix_of(known) }
  }

  claim every pointer in builder.pointers { is_kept(pointer, entries) } by {
    prove every end: Term {
      every steps: chains.Steps {
        if builder.ends_within(pointer.to, end, steps.count)
            and not reading.same_entry(end, pointer.from, builder.recorded) {
          is_kept(pointer, entries)
        }
      }
    } by {
      reading.term_is_printed(end, entries, builder.recorded)
      prove every at, target in entries {
        if reading.same_entry(end, target.term, builder.recorded) { is_kept(pointer, entries) }
      } by {
        end_has_pages(builder, pointer.to, end, target.term, steps.count)
        prove every entry in entries {
          if entry.term == pointer.from { chains.is_among(at, entry.references) }
        }
      }
    }
  }
}

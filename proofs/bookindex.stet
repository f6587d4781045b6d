// A lemma for the claims in bookindex.stet.

part of bookindex

proof fn traps_have_no_pages(builder: Builder, entries: [Entry]) {
  require outline.is_faithful(entries, builder.recorded)

  claim every group: List<Term> {
    if builder.is_trap(group) { pointers.has_no_pages(group, entries) }
  }

  prove every entry in entries {
    entry.ranges.is_empty() or not outline.ranges_of(builder.recorded, entry.term).is_empty()
  } by {
    if entry.ranges.first() is some(range) {
      prove ranges.lists(entry.ranges, range.part, range.first)
    }
  }
}

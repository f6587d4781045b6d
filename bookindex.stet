// Builds a back-of-book index from the pages on which terms occur.

pub module

// A function that takes a sort order is checked again in each user's program, so its guards
// shouldn't need claims. test/as_a_user.sh tries that.
must only panic explicitly
must terminate

part proofs/bookindex

import markup
import ./src/alphabet
import ./src/chains
import ./src/locators
import ./src/marks
import ./src/numbering
import ./src/ordering
import ./src/outline
import ./src/pointers
import ./src/printing
import ./src/ranges
import ./src/reading
import ./src/terms

pub type Term = terms.Term
pub type TermError = terms.TermError
pub type Locator = locators.Locator
pub type Page = locators.Page
pub type PageError = locators.PageError
pub type NoteError = locators.NoteError
pub type Pointer = pointers.Pointer
pub type PointerError = pointers.PointerError
pub type Entry = outline.Entry
pub type Style = printing.Style
pub type Marks = marks.Marks
pub type MarkError = marks.MarkError
pub type Part = ranges.Part
pub type PageNumber = ranges.PageNumber
pub type NoteNumber = ranges.NoteNumber
pub type Kind = ranges.Kind
pub type Range = ranges.Range
pub type Shortening = numbering.Shortening
pub type SortKey = ordering.SortKey

// Collects terms, their pages and pointers, in any order. A call that fails changes nothing.
pub type Builder { recorded: outline.Recorded, pointers: List<Pointer> }
  claim every pointer in @pointers { @recorded.has(pointer.from) }

pub fn Builder.new() -> Builder {
  claim result.recorded.is_empty() and result.pointers.is_empty()

  Builder { recorded: Map(), pointers: [] }
}

// Records that a term is mentioned in the text, as in `add(["bread", "rye"], :span(12, 15))`.
pub fn Builder.add(edit self, term: [Str], locator: Locator) fails TermError | PageError {
  claim succeeds == (terms.is_valid(term) and locator.is_valid())
  claim if fails { identical(self, old self) } else { @pointers == old @pointers }
  claim if succeeds {
    adds(old @recorded, @recorded, terms.normalize(term), locators.to_range(locator, :text, false))
  }

  @record(terms.normalize(term), locators.to_range(locator, :text, is_main: false))
}

// Records a main discussion of a term. Its pages stay marked even if they're also added plainly.
pub fn Builder.add_main(edit self, term: [Str], locator: Locator) fails TermError | PageError {
  claim succeeds == (terms.is_valid(term) and locator.is_valid())
  claim if fails { identical(self, old self) } else { @pointers == old @pointers }
  claim if succeeds {
    adds(old @recorded, @recorded, terms.normalize(term), locators.to_range(locator, :text, true))
  }

  @record(terms.normalize(term), locators.to_range(locator, :text, is_main: true))
}

// Records that a term occurs in a figure, which prints as "12f".
pub fn Builder.add_figure(edit self, term: [Str], locator: Locator, is_main: Bool = false)
    fails TermError | PageError {
  claim succeeds == (terms.is_valid(term) and locator.is_valid())
  claim if fails { identical(self, old self) } else { @pointers == old @pointers }
  claim if succeeds {
    adds(
      old @recorded,
      @recorded,
      terms.normalize(term),
      locators.to_range(locator, :figure, is_main),
    )
  }

  @record(terms.normalize(term), locators.to_range(locator, :figure, is_main))
}

// Records that a term occurs in a table, which prints as "12t".
pub fn Builder.add_table(edit self, term: [Str], locator: Locator, is_main: Bool = false)
    fails TermError | PageError {
  claim succeeds == (terms.is_valid(term) and locator.is_valid())
  claim if fails { identical(self, old self) } else { @pointers == old @pointers }
  claim if succeeds {
    adds(
      old @recorded,
      @recorded,
      terms.normalize(term),
      locators.to_range(locator, :table, is_main),
    )
  }

  @record(terms.normalize(term), locators.to_range(locator, :table, is_main))
}

// Records that a term occurs in a note, which prints as "45n3", or as "45n" if it has no number.
pub fn Builder.add_note(
  edit self,
  term: [Str],
  page: Page,
  number: Int? = none,
  is_main: Bool = false,
) fails TermError | PageError | NoteError {
  claim succeeds == (terms.is_valid(term) and locators.is_valid_note(page, number))
  claim if fails { identical(self, old self) } else { @pointers == old @pointers }
  claim if succeeds {
    adds(
      old @recorded,
      @recorded,
      terms.normalize(term),
      locators.note_to_range(page, number, is_main),
    )
  }

  @record(terms.normalize(term), locators.note_to_range(page, number, is_main))
}

fn Builder.record(edit self, term: Term, range: Range) {
  @recorded.get_or_insert(term, []).push(range)
}

// Whether the term has gained this range, and every other term is as it was.
spec fn adds(before: outline.Recorded, after: outline.Recorded, term: Term, range: Range) -> Bool {
  outline.ranges_of(after, term) == outline.ranges_of(before, term) + [range]
    and every other: Term { other == term or after.get(other) == before.get(other) }
}

// Adds a pointer from one term to another, which needn't have been recorded yet. It's printed as
// "See", or as "See also" if its entry has pages or subentries too.
pub fn Builder.refer(edit self, from: [Str], to: [Str]) fails TermError {
  claim succeeds == (terms.is_valid(from) and terms.is_valid(to))
  claim if fails { identical(self, old self) }
  claim if succeeds {
    @pointers == old @pointers + [Pointer { from: terms.normalize(from), to: terms.normalize(to) }]
  }

  claim every term: Term {
    outline.ranges_of(@recorded, term) == outline.ranges_of(old @recorded, term)
  }

  // The term that points gets an entry, but being pointed to doesn't make one.
  claim if succeeds {
    every term: Term {
      @recorded.has(term) == ((old @recorded).has(term) or term == terms.normalize(from))
    }
  }

  pointer = Pointer { from: terms.normalize(from), to: terms.normalize(to) }
  _ = @recorded.get_or_insert(pointer.from, [])
  @pointers.push(pointer)
}

// Makes the index, with its headings in the given order, such as word_by_word. A pointer to an
// entry that only points onward is followed to the end of the chain.
pub fn Builder.build(self, order: fn(Str) -> SortKey) -> Index fails PointerError {
  claim if succeeds { outline.is_faithful(result.entries, @recorded) }

  // No term is made up or listed twice, and a lone subentry is folded into its heading.
  claim if succeeds {
    outline.are_lines_of(outline.terms_of(result.entries), @recorded)
  }

  claim if succeeds { ordering.is_distinct(outline.terms_of(result.entries)) }
  claim if succeeds {
    outline.is_nested(result.entries) and outline.is_folded(result.entries)
  }

  // The entries are sorted by what the order says of their headings.
  claim if succeeds {
    any keys: ordering.Keys {
      (every heading, key in keys { key == order(heading) })
        and outline.is_sorted(result.entries, keys)
    }
  }

  // Only a bad pointer is refused, and the cross-references are just where the pointers lead.
  claim succeeds == every pointer in @pointers { reading.is_good(pointer, @recorded, @pointers) }
  claim if succeeds { reading.are_followed(result.entries, @recorded, @pointers) }
  claim if succeeds {
    every entry in result.entries { pointers.is_rising(entry.references) }
  }

  // No pointer is dropped, or gets past with a target that isn't there.
  claim if succeeds {
    every pointer in @pointers {
      (any entry in result.entries {
        entry.term == pointer.from and not entry.references.is_empty()
      }) and any entry in result.entries { pointer.to.is_prefix_of(entry.term) }
    }
  }

  // A reader is never sent into a group of terms that has no pages and no way out.
  claim every group: List<Term> {
    if @is_trap(group) and any pointer in @pointers { pointers.is_within(pointer.to, group) } {
      fails
    }
  }

  var entries = outline.arrange(@recorded, order)
  spec arranged = entries
  proof no_good_pointer_enters_a_trap(self)
  attach(edit entries, pointers.resolve(entries, @pointers, proof_only(@recorded)))
  prove outline.terms_of(entries) == outline.terms_of(arranged)
  proof references_are_useful(self, entries)
  proof no_good_pointer_is_dropped(self, entries)
  Index { entries }
}

fn attach(edit entries: List<Entry>, references: [List<Size>]) {
  proved require references.size == entries.size

  for at, targets in references { entries[at].references = targets }
}

spec fn Builder.is_trap(self, group: [Term]) -> Bool {
  pointers.has_no_exit(group, @pointers) and every term, list in @recorded {
    if pointers.is_within(term, group) { list.is_empty() }
  }
}

// A finished index. Its entries are in the order in which they're printed.
pub type Index { pub readonly entries: List<Entry> }
  claim outline.is_linked(@entries) and outline.is_folded(@entries)
  claim every at, entry in @entries {
    every target in entry.references { pointers.is_useful_target(@entries, at, target) }
  }

// Returns a line for each letter and each entry, with main discussions between asterisks.
pub fn Index.text(self, style: Style = Style {}) -> Text {
  @print_folded(style, entries => printing.text(entries, style))
}

// Returns a section for each letter, with the entries in nested lists. Main discussions are in
// <strong>, and each cross-reference is a link.
pub fn Index.html(self, style: Style = Style {}) -> Html {
  @print_folded(style, entries => printing.html(entries, style))
}

// Prints the entries as they're folded for the style's marks. They were built with the usual ones,
// so folding them again for those would change nothing, and can take longer than printing them.
fn Index.print_folded<T: Owned>(self, style: Style, print: fn([Entry]) -> T) -> T {
  if style.marks == marks.usual_marks { return print(@entries) }
  print(outline.refold(@entries, style.marks))
}

// The usual sort order, in which "New York" comes before "Newark". It ignores case, accents and
// most punctuation, and puts numbers in order of their values.
pub fn word_by_word(heading: Str) -> SortKey { alphabet.word_by_word(heading) }

// Like word_by_word, but it ignores spaces and hyphens too, so "Newark" comes before "New York".
pub fn letter_by_letter(heading: Str) -> SortKey { alphabet.letter_by_letter(heading) }

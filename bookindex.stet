// Builds a back-of-book index from the pages on which terms occur.

pub module

import ./src/numbering
import ./src/ordering
import ./src/ranges
import ./src/terms

pub type Term = terms.Term
pub type TermError = terms.TermError
pub type Part = ranges.Part
pub type PageNumber = ranges.PageNumber
pub type Range = ranges.Range
pub type Shortening = numbering.Shortening
pub type SortKey = ordering.SortKey

// The usual sort order, in which "New York" comes before "Newark". It ignores case, accents and
// most punctuation, and puts numbers in order of their values.
pub fn word_by_word(heading: Str) -> SortKey { ordering.word_by_word(heading) }

// Like word_by_word, but it ignores spaces and hyphens too, so "Newark" comes before "New York".
pub fn letter_by_letter(heading: Str) -> SortKey { ordering.letter_by_letter(heading) }

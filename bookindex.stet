// Builds a back-of-book index from the pages on which terms occur.

pub module

import ./src/numbering
import ./src/ranges

pub type PageNumber = ranges.PageNumber

pub type Part = ranges.Part
pub type Range = ranges.Range
pub type Shortening = numbering.Shortening

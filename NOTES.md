# Notes

## Rules that must always hold
1. Reading an entry's printed locators gives exactly the text pages, figures, tables and notes that I recorded for it. None is lost, added or turned into another kind, and no term that I recorded goes missing.
2. Each of those is marked as a main discussion exactly if I marked it.
3. A range never joins front matter to the main pages.
4. A shortened page number reads back as the page that it stands for.
5. Every cross-reference leads to another entry that exists and has pages to look up.
6. Pointers that only lead to one another are refused.
7. Entries come in my sort order, whatever order I recorded them in.
8. No term is listed twice, and every entry is a term that I recorded or a heading of one.
9. An entry's cross-references are exactly where its own pointers lead, and in HTML each links to the entry that it names.
10. A valid term, page, note or pointer is never refused.
11. Folding never makes a subheading read as a page, a figure, a table or a note, whichever marks I chose.
12. In the built-in orders, a number sorts by its value whether or not it has thousands commas.
13. Apart from its spacing, a heading looks in print as it did when I gave it. The one exception is a CJK compatibility ideograph, which prints as its ordinary form.
14. Text and HTML have the same wording in every style.
15. In HTML, a right-to-left heading or mark doesn't change the order in which the pages beside it are shown.

## Other rules
- Pages start at 1, and front matter ends by 3999, the last standard Roman numeral. A span that runs backwards is refused.
- A span can't be given from the front matter into the main pages. The caller records its two halves.
- Even two neighboring pages become a range, unless only one of them is a main discussion.
- A main discussion splits a longer span, so that each page is listed once: 12–15 with a main 13 gives `12, *13*, 14–15`.
- A figure or a table is on a page or over a span. A note is on one page, with a number from 1 up or with none. Each may be in either part of the book, and may be a main discussion.
- Text, figures, tables and notes are kept apart, so none hides another or marks it as main. Anything recorded twice is listed once, as main if either was.
- Figures merge with figures, and tables with tables, just as text pages do.
- Notes on one page with consecutive numbers join, even two, unless only one of them is main. Notes never join across pages, and an unnumbered note joins nothing.
- A mark comes once, after the page or range, and after a space if that's in Roman numerals: `12–14f`, `ix–x t`, `45n`, `xii n3`, `45nn3–5`. Note numbers are never shortened.
- A main discussion's asterisks or bold type enclose its mark. In HTML, a figure's or a table's mark is in `<i>`, and notes are upright.
- In HTML, an entry's whole printed heading, a cross-reference's whole name or a mark is in `<bdi>` if it has a right-to-left letter, sign or digit, or one of Unicode's direction controls. The `<bdi>` goes inside a link or `<i>`. Arabic digits, the Arabic comma and vowel points aren't enough, since they don't turn pages round. Letter headings and the words for "See" never get one. Half of an isolate (U+2066 to U+2069) gets its invisible other half, inside the `<bdi>`.
- A style may choose the mark for figures, for tables or for both, and one that isn't chosen stays f or t. A mark prints just as it was given. Merging, shortening and the order of a list don't depend on it.
- A mark is letters of any script and case, with any accents or vowel signs after them. One that's empty or has anything else is refused, with an error that names it. That includes an enclosing sign, and any invisible character, such as a joiner, a variation selector or a Hangul filler.
- The mark n is refused, and so is one mark for both figures and tables, even if one of the two wasn't chosen. Marks that only differ in how their accents are composed are the same. Case tells marks apart, f and t may be swapped, and nn is allowed, since a note never prints as a bare `45nn`.
- An entry has one list: front matter first, and then by first page. Where those tie, the order is text, figure, table, unnumbered note, and then notes by number.
- A figure, a table or a note counts as pages wherever a rule asks whether an entry has pages.
- Headings are trimmed, each run of whitespace becomes one space, and accents are composed. Soft hyphens, zero-width spaces, word joiners and byte order marks are dropped. Headings that differ in case are different entries.
- Spellings that differ by an apostrophe, a hyphen, a ligature, or an invisible joiner or direction mark are different terms.
- A heading that the caller ends with a number, with or without a mark, prints as it was given.
- A heading that's blank, or has a control character other than whitespace, is refused.
- Headings whose sort keys tie go by their code points. A folded entry sorts by its first heading.
- Letters come in the order of their first keys, and each is listed once.
- The built-in orders start with "Symbols", for headings that have no letter or digit or that start with a sign such as ½ or ³. Then come those that start with a digit, under "0–9". Inside a heading, such a sign sorts before the digits, so "CO₂" is before "coal".
- In those orders, a comma or an opening parenthesis sorts before a space, a hyphen or a slash counts as a space, and other punctuation, invisible characters and marks such as the ʿ of "ʿAbbasids" are ignored. Digits of any script count by their values.
- In those orders, a letter whose Unicode compatibility form is one of A to Z, in either case, counts as that letter anywhere in a heading, as ℝ, ℓ, º and ˢ do. "ℝ" and "R" tie, but stay two entries. Signs such as Ⅹ and ⓐ aren't letters.
- In those orders, a comma is part of a number if a digit comes just before it and exactly three come just after it. So "1,000" ties with "1000", though they stay two entries. Every other comma divides, as in "2,4-D", "1,0000" and "1914, 1918".
- In those orders, a run of superscript digits, or of subscript digits, is one number, and sorts by value among its own kind. Superscripts come before subscripts, and both before other signs: x¹, x², x¹⁰, x₁, x½, x1. It may have thousands commas, between digits of its own kind.
- In those orders, a point divides a number, since nothing tells a decimal from a version.
- Folding works at every level, and joins headings with commas. If a folded subheading could be taken for pages, as `11`, `1914–18` or `x` could, it joins them with colons: `Apollo: 11, 42`. Digits of any script or width count, with any commas between them, even full-width or Arabic ones, alone or at either end of a range. `1,200 rpm`, `2,4-D` and `²` don't. Any dash, hyphen or minus sign makes a range there, with or without spaces around it, so `1914 – 18` counts but `4 – 6 mm` doesn't. Invisible characters make no difference to that. Other lookalikes fold with a comma, such as `1914--18`, `1914～18`, `4ｆ` and `ⅹ`.
- A page with a mark, spaced as it would be printed, could be taken for pages too, alone or at either end of a range, even in an index with no marks. So `2n`, `4f–6`, `x t` and `45nn3–5` fold with colons, but `fit`, `4 t`, `4F`, `4ff` and `45nn3` don't. A note's number may have commas there, as a page's may.
- The marks that a style chooses count for that too, in that style alone, however their accents are composed. So `4fig` folds with a colon where "fig" is a mark, in cross-references as well. `4f` and `4t` do in every style.
- A lone subentry doesn't fold into a heading that has pages or pointers of its own.
- A folded entry may print like another heading.
- A chain of pointers ends at the first entry with pages, its own or its subentries'. An entry with none passes the reader on through its own pointers and its subentries'.
- A loop of pointers is accepted if it has a way out to another entry with pages. So an entry with pages that points to a term that only points back is refused, and two entries that both have pages may point to each other.
- A subentry may point to its own heading, if that has a line of its own, even if the only pages there are the subentry's.
- A cross-reference names its target as it's printed: `bread: rye` for a subentry, and `bread, rye` for a folded entry, even if the pointer only said `bread`. Targets are listed once each, in the index's order.
- No full stop goes before "See" or "See also" if the entry has no pages of its own and its printed heading ends in ".", "?" or "!", with or without closing quotation marks (”, ’, », " or ') after that: `Oklahoma! See musicals`. Everywhere else there's one, including after a closing parenthesis and after pages.

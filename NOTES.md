# Notes

## Rules that must always hold
1. Reading an entry's printed locators gives exactly the text pages, figures, tables and notes that I recorded for it. None is lost, added or turned into another kind, and no term that I recorded goes missing.
2. Each of those is marked as a main discussion exactly if I marked it.
3. A range never joins front matter to the main pages.
4. A shortened page number reads back as the page that it stands for.
5. Every cross-reference leads to another entry that exists and has pages to look up.
6. Pointers that only lead to one another are refused.
7. Entries come in my sort order, whatever order I recorded them in.
8. No term is listed twice, and every entry is a term that I recorded or a heading of one.
9. An entry's cross-references are exactly where its own pointers lead, and in HTML each links to the entry that it names.
10. A valid term, page, note or pointer is never refused.
11. Folding never makes a subheading read as a page, a figure, a table or a note, whichever marks I chose.
12. In the built-in orders, a number sorts by its value whether or not it has thousands commas.
13. Apart from its spacing, a heading looks in print as it did when I gave it. The one exception is a CJK compatibility ideograph, which prints as its ordinary form.
14. Text and HTML have the same wording in every style.
15. In HTML, a right-to-left heading or mark doesn't change the order in which the pages beside it are shown.

## Other rules
These are the ones that neither SPEC.md nor README.md gives.

### Pages
- A span can't be given from the front matter into the main pages. The caller records its two halves.
- Even two neighboring pages, or two notes with consecutive numbers, are joined, unless only one of them is a main discussion. An unnumbered note joins nothing.
- Anything recorded twice is a main discussion if either was. A main discussion splits a longer span of its own kind, so 12–15 with a main 13 gives `12, *13*, 14–15`.
- A call with several faults is refused for the first. The term is checked first, then the pages (below 1, backwards, past 3999), and then the note's number. A figure's mark is checked before a table's.

### Headings
- Headings are trimmed, each run of whitespace becomes one space, and accents are composed. Soft hyphens, zero-width spaces, word joiners and byte order marks are dropped. Headings that differ in case, or by an invisible joiner, are different terms.

### Marks
- A mark's letters may have vowel signs, but not an enclosing sign. Joiners, variation selectors and Hangul fillers count as invisible, and are refused.
- Case tells marks apart, f and t may be swapped, and nn is allowed, since a note never prints as a bare `45nn`.
- Merging, shortening and the order of a list don't depend on the marks.
- A main discussion's asterisks or bold type enclose its mark. In HTML, a note's mark is upright.

### Folding
- A subheading could be taken for pages if all of it, or all before its first comma and space, is a page or a range of pages, with or without asterisks around it. Invisible characters make no difference.
  - A page is a lowercase Roman numeral, or digits of any script or width with any commas between them, even full-width or Arabic ones. So `11` and `x` count, but `1,200 rpm`, `2,4-D` and `²` don't.
  - Any dash, hyphen or minus sign makes a range, with or without spaces around it. So `1914 – 18` counts, but `4 – 6 mm` doesn't.
  - Any of its pages may have a mark, spaced as it would be printed, even in an index that has none. A note's number may have commas, and a chosen mark counts however its accents are composed. So `2n`, `4f–6`, `x t` and `45nn3–5` count, but `fit`, `4 t`, `4F`, `4ff` and `45nn3` don't.
  - Other lookalikes fold with a comma, such as `1914--18`, `1914～18`, `4ｆ` and `ⅹ`.

### Sorting
- In any order, spellings break a tie between keys by their code points, and a folded entry sorts by its first heading.
- The built-in orders start with "Symbols", for headings that have no letter or digit or that start with a sign such as ½ or ³. Then come those that start with a digit, under "0–9". Within those orders:
  - A comma or an opening parenthesis sorts before a space, and a hyphen or a slash counts as a space. Other punctuation, invisible characters and signs such as the ʿ of "ʿAbbasids" are ignored.
  - A letter whose Unicode compatibility form is one of A to Z, in either case, counts as that letter anywhere in a heading, as º and ˢ do. Signs such as Ⅹ and ⓐ aren't letters.
  - Digits of any script count by their values. A run of superscript digits, or of subscript digits, is one number. Those come before other signs, and all signs before ordinary digits and letters: x¹, x², x¹⁰, x₁, x½, x1. So "CO₂" is before "coal".
  - A comma is part of a number if a digit comes just before it, and exactly three of the same kind (ordinary, superscript or subscript) just after it. Every other comma divides, as in "2,4-D", "1,0000" and "1914, 1918".
  - Headings that tie stay separate entries, as "ℝ" and "R" do, or "1,000" and "1000".

### Pointers
- A loop of pointers is accepted if it has a way out to another entry with pages. So an entry with pages that points to a term that only points back is refused, and two entries that both have pages may point to each other.
- A subentry may point to its own heading, if that has a line of its own, even if the only pages there are the subentry's.
- A cross-reference names a subentry as `bread: rye`, and a folded entry as `bread, rye` even if the pointer only said `bread`.
- The stop before "See" or "See also" is only left out if the entry has no pages of its own, and its printed heading has one of the endings that README.md lists: `Oklahoma! See musicals`, but `Help!, 3. See also musicals` and `new (adj.). See musicals`.

### Right-to-left text in HTML
- A right-to-left sign or digit gets a `<bdi>`, as a letter does. Arabic digits, the Arabic comma and vowel points aren't enough, since they don't turn pages round.
- The `<bdi>` encloses an entry's whole printed heading, a cross-reference's whole name or a mark, and goes inside a link or `<i>`. Letter headings and the words for "See" never get one.
- Half of an isolate (U+2066 to U+2069) gets its invisible other half, inside the `<bdi>`.

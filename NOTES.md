# Notes

## Open questions
- **Should a lone subentry fold into a heading that has pages or pointers of its own?** Here it doesn't, since the two entries' pages or pointers could no longer be told apart.
- **Should a main discussion inside a longer span split it?** Here it does, so that each page is listed once: 12–15 with a main 13 gives `12, *13*, 14–15`.
- **Is it a loop if an entry with pages points to a term that only points back?** Here it is, and it's refused, since the reader would end up where they began. Two entries that both have pages may point to each other.
- **Should the built-in orders read "1,000" as one number?** Here its comma divides it, as in any other heading, so it sorts before "2".
- **Should they read "1.25" as a decimal?** Here its point divides it, as in a version or a section number, so "1.5 mm" sorts before "1.25 mm".
- **Should a folded entry be kept from printing like another heading?** Here it isn't. `["bread, rye"]` and a folded `["bread", "rye"]` are two lines that both say `bread, rye`, and in text a cross-reference could mean either. Folding with a colon every time would tell those apart.
- **Should a heading that the caller ends with a number be set apart from its pages?** Here it's printed as it was given, so "Paris, 1919" on page 4 gives `Paris, 1919, 4`.
- **Should more spellings that look alike be one term?** Here "O'Brien" and "O’Brien" are two entries, and so are spellings that differ by a ligature, a kind of hyphen, or an invisible joiner or direction mark. Merging them would mean choosing which to print.
- **May a subentry point to its own heading, if the only pages there are its own?** Here it may, so long as the heading has a line of its own, although the reader finds no new pages there.
- **Should a heading that ends in "?" or "!" get a full stop before "See"?** Here it does: `Oklahoma!. See musicals`.

## Rules that must always hold
1. Expanding an entry's ranges gives exactly the pages that I recorded for it, and no term that I recorded goes missing.
2. A page is marked as a main discussion exactly if I marked it.
3. A range never joins front matter to the main pages.
4. A shortened page number reads back as the page that it stands for.
5. Every cross-reference leads to another entry that exists and has pages to look up.
6. Pointers that only lead to one another are refused.
7. Entries come in my sort order, whatever order I recorded them in.
8. No term is listed twice, and every entry is a term that I recorded or a heading of one.
9. An entry's cross-references are exactly where its own pointers lead, and in HTML each links to the entry that it names.
10. A valid term, page or pointer is never refused.
11. Folding never makes a subheading read as a page.

## Other rules
- Pages start at 1, and front matter ends by 3999, the last standard Roman numeral. A span that runs backwards is refused.
- A span can't be given from the front matter into the main pages. The caller records its two halves.
- Even two neighboring pages become a range, unless only one of them is a main discussion.
- Headings are trimmed, each run of whitespace becomes one space, and accents are composed. Soft hyphens, zero-width spaces, word joiners and byte order marks are dropped. Headings that differ in case are different entries.
- A heading that's blank, or has a control character other than whitespace, is refused.
- Headings whose sort keys tie go by their code points. A folded entry sorts by its first heading.
- Letters come in the order of their first keys, and each is listed once.
- The built-in orders start with "Symbols", for headings that have no letter or digit or that start with a sign such as ½. Then come those that start with a digit, under "0–9". Inside a heading, such a sign sorts before the digits, so "CO₂" is before "coal".
- In those orders, a comma or an opening parenthesis sorts before a space, a hyphen or a slash counts as a space, and other punctuation, invisible characters and marks such as the ʿ of "ʿAbbasids" are ignored. Digits of any script count by their values.
- Folding works at every level, and joins headings with commas. If a folded subheading could be taken for pages, as `11`, `1914–18` or `x` could, it joins them with colons: `Apollo: 11, 42`.
- A chain of pointers ends at the first entry with pages, its own or its subentries'. An entry with none passes the reader on through its own pointers and its subentries'.
- A loop of pointers is accepted if it has a way out to another entry with pages.
- A cross-reference names its target as it's printed: `bread: rye` for a subentry, and `bread, rye` for a folded entry, even if the pointer only said `bread`. Targets are listed once each, in the index's order.

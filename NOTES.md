# Notes

## Open questions
- **Should a lone subentry fold into a heading that has pages or pointers of its own?** Here it doesn't, since the two entries' pages or pointers could no longer be told apart.
- **Should a main discussion inside a longer span split it?** Here it does, so that each page is listed once: 12–15 with a main 13 gives `12, *13*, 14–15`.
- **Is it a loop if an entry with pages points to a term that only points back?** Here it is, and it's refused, since the reader would end up where they began. Two entries that both have pages may point to each other.

## Rules that must always hold
1. Expanding an entry's ranges gives exactly the pages that I recorded for it, and no term that I recorded goes missing.
2. A page is marked as a main discussion exactly if I marked it.
3. A range never joins front matter to the main pages.
4. A shortened page number reads back as the page that it stands for.
5. Every cross-reference leads to another entry that exists and has pages to look up.
6. Pointers that only lead to one another are refused.
7. Entries come in my sort order, whatever order I recorded them in.

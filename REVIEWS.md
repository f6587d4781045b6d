# Reviews

## 2027-01-09, at 3248e9a, after marks could be chosen
**No bug found.**

### What I tried
- 30,000 random indexes against a separate model written from NOTES.md, with every kind of locator, pointers, folds, all five shortenings and 13 marks, such as "nn", "i", "ig" beside "fig", and a decomposed "ábra". The lines and the 7,274 refusals all matched, the HTML had the text's wording, and every link had a target. The model took its order of headings from the package, so I read the sorting of about 100 odd headings by eye.
- Programs that add the package, before and after the change. A style still works as a constant and a Map's key, and in JSON and bytes, and an older saved one reads back. I couldn't get a bad mark in through braces or JSON. With no marks, 400,000 occurrences print the same bytes in about the same time.
- The largest page and note numbers, odd `id_prefix`es, 100,000 tied headings, and a loop and a fan of 50,000 pointers, each within a second. 400,000 occurrences with a chosen mark took 4 s, including reading them from JSON.
- Not tried: a style in TOML or YAML, since those libraries wouldn't load, or the HTML in a browser.

### For the owner to decide
Each of these is allowed by the ticket, README.md or NOTES.md, but could hurt a reader or a caller. The worst are first.

1. **A Hebrew or Arabic mark on a left-to-right line can show a page that doesn't exist.** Record "pump" in a figure on 12 and in the text on 14 and 20, with "איור" or "شكل" for figures. The characters are in the order that the ticket asks for. But Unicode's rules for display, as FriBidi applies them, turn the rest of the line round, to `pump, 1220 ,14 ,` and then the mark. The HTML has only `<i>` around the mark, which doesn't isolate it. A Hebrew heading with a Hebrew mark is fine. A heading that ends in a stray U+202E is accepted too, and shows 12 as 21. README.md warns of neither.
2. **Different terms can print alike.** `["bread", "rye"]` on 1 and `["bread, rye"]` on 2 give two `bread, rye` lines, and in text `See bread, rye` could mean either. "O'Brien" and "O’Brien" split one person's pages, with no warning.
3. **A heading's number can read as a page.** "Paris, 1919" on 4 gives `Paris, 1919, 4`. And `["war", "1914 – 18"]` on 42 gives `war, 1914 – 18, 42`, as it does with an em dash or a minus sign, though "1914–18" gets a colon.
4. **One mark for both figures and tables is refused,** as in `Marks(figures: "ill", tables: "ill")`, and so is "n". The ticket refuses only what isn't letters, and a publisher may want one mark for all illustrations. This is the open question in NOTES.md.
5. **Marks that look like something else are accepted.** Latin "T" with Cyrillic "Т" gives `12T, 12Т`, and "O" with "l" gives `12O, 12l`, which look like 120 and 121.
6. **Some headings aren't where a reader would look.** "1.5 mm" sorts before "1.25 mm", and "0.5" before "0.25". "ℝ" and "ℓ-adic" each get a letter heading of their own after Z, and aren't under R, L or Symbols.
7. **A pointer back to a synonym stops the whole build.** Give "cars" a page, point "autos" to it, and point it to "autos". That's refused as a circle, though it has pages.

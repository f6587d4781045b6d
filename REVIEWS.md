# Reviews

## 2027-01-09, at 3533970, a second look
**One bug found, and it's a small one.**

### The bug
**A lone subheading in full-width digits folds with a comma, and reads as a page.**
- **Input.** `builder.add(["Apollo", "１１"], :page(42))`, built word by word and printed in the default style. The digits are U+FF11, as a Japanese or Chinese keyboard often types them.
- **Right answer.** `Apollo: １１, 42`, as "11" gives `Apollo: 11, 42`. Rule 11 in NOTES.md says that folding never makes a subheading read as a page, and its rule for folding counts "digits", with no exception for their width or script. The built-in orders do take "１１" for the number 11.
- **What it did.** `Apollo, １１, 42`, in text and in HTML, which sends a reader to page 11. A pointer to it prints `See Apollo, １１`.
- **Others like it.** "１９１４–１８" and "４f" fold with a comma too. So does 11 in Arabic, Persian or Devanagari digits ("١١", "۱۱", "११"), though those look less like the index's own page numbers.

### What I tried
I kept to what the last review left out.
- Sorting, against a separate model written from NOTES.md. 315,000 random terms in 4,000 indexes, in both orders, all had the right place and letter. I also compared each composed letter's key with its base letter's, and read small indexes in Greek, Cyrillic, Hebrew, Arabic, Japanese and Korean.
- Every character but the controls, in a heading and a cross-reference, and each of the first 256 in the word for "See". The HTML always had the text's wording.
- The package built for JavaScript and for WebAssembly. 3,000 random indexes, with characters beyond U+FFFF and pages up to the largest Int, gave the same text, HTML and errors as the native build.
- An empty index, a builder used again after a refused call or build, an order in which every key ties, and the wording of the errors.
- 200 terms that all point to one another and lead out to 200 entries, one pointer given 50,000 times, 100,000 subentries that only point, 599 nested levels, and 100,000 accents on one letter. Each took under a second.
- Not tried: the HTML in a browser, since there was none to run.

### For the owner to decide
These add to the last review's seven. The worst are first.

1. **A Hebrew heading can part a page from its mark, even in the default style.** Record `["peace", "שלום"]` over 12–15 and in a figure on 20. The characters are in the right order. But on a left-to-right line FriBidi shows `peace, 20 ,15–12 ,`, then the Hebrew word, and then the f. So the range looks backwards, and the figure looks like text. `45n3` is split in the same way. The last review's first point needed a chosen mark, and this doesn't.
2. **A science index can seem to have A, B and M twice.** "α-helix", "β-blocker" and "µm" come after Z, under the Greek capitals Α, Β and Μ, which look just like the Latin ones. A reader who looks under the first A misses them.
3. **Sizes and formulas aren't in order of value.** "vitamin B₁₂" sorts before "vitamin B₂", though "B12" is after "B2". "1/2 inch" is before "1/4 inch", "3/8 inch" is after "2 inch", and "1⅛ inch" is after "1¾ inch". "10 000 m" is before "800 m", and so is the German "1.500 m". README.md's limits only mention decimals.
4. **A semicolon in a heading looks like the end of a cross-reference.** Pointers to "Smith; Jones" and "Smith; Kent" print as `See Smith; Jones; Smith; Kent`, which reads as four targets in text. In HTML the links tell them apart.
5. **A cross-reference can offer no other pages.** Record `["bread", "rye"]` on 4, and point it to "bread". That's refused as a circle. But once "bread" has a pointer of its own, it prints `rye, 4. See also bread`, where the only page is the same 4.
6. **Two spellings of a Japanese name become one entry.** 神田 with U+FA19 on 1 and with U+795E on 2 gives `神田, 1–2`, with no warning. README.md says that the character changes, but not that two people's pages can merge.
7. **Japanese and Korean get many letter headings.** Each Hangul syllable has its own, so 가방 and 강 are under different ones. So do か, が and カ, and all katakana come after all hiragana. README.md does say to pass your own order for another alphabet.
8. **German, French and Japanese questions get an extra stop,** as in `„Warum?“. Siehe`, `« Pourquoi ? ». Siehe` and `なぜ？. Siehe`. NOTES.md's list of endings leaves those out, though a style can put "See" in those languages.

## 2027-01-09, at 3248e9a, after marks could be chosen
**No bug found.**

### What I tried
- 30,000 random indexes against a separate model written from NOTES.md, with every kind of locator, pointers, folds, all five shortenings and 13 marks, such as "nn", "i", "ig" beside "fig", and a decomposed "ábra". The lines and the 7,274 refusals all matched, the HTML had the text's wording, and every link had a target. The model took its order of headings from the package, so I read the sorting of about 100 odd headings by eye.
- Programs that add the package, before and after the change. A style still works as a constant and a Map's key, and in JSON and bytes, and an older saved one reads back. I couldn't get a bad mark in through braces or JSON. With no marks, 400,000 occurrences print the same bytes in about the same time.
- The largest page and note numbers, odd `id_prefix`es, 100,000 tied headings, and a loop and a fan of 50,000 pointers, each within a second. 400,000 occurrences with a chosen mark took 4 s, including reading them from JSON.
- Not tried: a style in TOML or YAML, since those libraries wouldn't load, or the HTML in a browser.

### For the owner to decide
Each of these is allowed by the ticket, README.md or NOTES.md, but could hurt a reader or a caller. The worst are first.

1. **A Hebrew or Arabic mark on a left-to-right line can show a page that doesn't exist.** Record "pump" in a figure on 12 and in the text on 14 and 20, with "איור" or "شكل" for figures. The characters are in the order that the ticket asks for. But Unicode's rules for display, as FriBidi applies them, turn the rest of the line round, to `pump, 1220 ,14 ,` and then the mark. The HTML has only `<i>` around the mark, which doesn't isolate it. A Hebrew heading with a Hebrew mark is fine. A heading that ends in a stray U+202E is accepted too, and shows 12 as 21. README.md warns of neither.
2. **Different terms can print alike.** `["bread", "rye"]` on 1 and `["bread, rye"]` on 2 give two `bread, rye` lines, and in text `See bread, rye` could mean either. "O'Brien" and "O’Brien" split one person's pages, with no warning.
3. **A heading's number can read as a page.** "Paris, 1919" on 4 gives `Paris, 1919, 4`. And `["war", "1914 – 18"]` on 42 gives `war, 1914 – 18, 42`, as it does with an em dash or a minus sign, though "1914–18" gets a colon.
4. **One mark for both figures and tables is refused,** as in `Marks(figures: "ill", tables: "ill")`, and so is "n". The ticket refuses only what isn't letters, and a publisher may want one mark for all illustrations. This is the open question in NOTES.md.
5. **Marks that look like something else are accepted.** Latin "T" with Cyrillic "Т" gives `12T, 12Т`, and "O" with "l" gives `12O, 12l`, which look like 120 and 121.
6. **Some headings aren't where a reader would look.** "1.5 mm" sorts before "1.25 mm", and "0.5" before "0.25". "ℝ" and "ℓ-adic" each get a letter heading of their own after Z, and aren't under R, L or Symbols.
7. **A pointer back to a synonym stops the whole build.** Give "cars" a page, point "autos" to it, and point it to "autos". That's refused as a circle, though it has pages.

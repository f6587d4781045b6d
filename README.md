# bookindex

bookindex is a Stet package that builds the index at the back of a book, a manual or a report, once its pages are settled. You record the pages on which each term occurs, and add pointers from one term to another. The package merges the pages into ranges, nests and sorts the entries, checks the cross-references, and returns the index as text or HTML.

Where a heading would have nothing but one subentry under it, the two share a line, as in `butter, clarifying, 40`. That's called [folding](#folding).

## Building and printing an index
Add the package with `stet add PATH books/bookindex`, where PATH is this folder, and put `may use Html` under its entry in your package.stet. It uses no ports. Adding it and making your first release take a minute or so, since Stet checks many of its proofs again.

Record your terms in a `Builder`, in any order. A term is a heading, followed by a subheading for each level of subentry. Then build the index in a sort order, and print it in a style.

```stet
import books/bookindex { Builder, Style, word_by_word }

fn main() {
  var builder = Builder()
  builder.add(["bread"], :front_span(9, 10))
  builder.add(["bread"], :page(11))
  builder.add(["bread"], :page(12))
  builder.add_main(["bread"], :span(121, 128))
  builder.add(["bread", "rye"], :span(101, 108))
  builder.add_table(["bread", "rye"], :span(103, 104))
  builder.add_figure(["bread", "rye"], :page(110), is_main: true)
  builder.add(["butter", "clarifying"], :page(40))
  builder.add_note(["butter", "clarifying"], :page(41), 3)
  builder.refer(["loaves"], ["bread"])
  builder.refer(["cobs"], ["loaves"])

  index = builder.build(word_by_word)
  Console.print(index.text(Style { shortening: :chicago }))
}
```
That program prints this index:
```
B
bread, ix–x, 11–12, *121–28*
  rye, 101–8, 103–4t, *110f*
butter, clarifying, 40, 41n3

C
cobs. See bread

L
loaves. See bread
```
Pages in the front matter have Roman numerals, and main discussions are between asterisks. The marks f and t stand for a figure and a table, and `41n3` is note 3 on page 41. The pointer from "cobs" was followed through "loaves" to the entry that has the pages.

demo/main.stet is a slightly larger example, which prints HTML if it's given `--html`.

## Calls
| Call | What it does |
|-|-|
| `builder.add(term, locator)` | Records a term in the text, at `:page(n)`, `:span(a, b)`, `:front_page(n)` or `:front_span(a, b)`. It fails with a `TermError` or a `PageError`, and then changes nothing. |
| `builder.add_main(term, locator)` | Records a main discussion of a term, in the same way. |
| `builder.add_figure(term, locator)` | Records a term in a figure. Add `is_main: true` for a main discussion, here and in the next two calls. |
| `builder.add_table(term, locator)` | Records a term in a table. |
| `builder.add_note(term, page, number)` | Records a term in a note, on `:page(n)` or `:front_page(n)`. Leave out the number if it has none. A number below 1 fails with a `NoteError`. |
| `builder.refer(from, to)` | Adds a pointer. It prints as "See", or as "See also" if its entry has pages or subentries. |
| `builder.build(order)` | Returns the `Index`. It fails with a `PointerError` that lists the pointers whose targets are missing, or else those that only lead round in a circle. |
| `index.text(style)` | Returns text, with main discussions between asterisks. |
| `index.html(style)` | Returns `Html`: a `<div class="index">` of sections and nested lists, with main discussions in `<strong>`, the marks of figures and tables in `<i>`, and cross-references as links. A heading, a cross-reference's name or a mark is in `<bdi>` if it has right-to-left text or a direction control, so that it can't turn round the pages beside it. |
| `index.entries` | Has the entries as data, for a format of your own. Each of an entry's `ranges` has a `kind`: `:text`, `:figure`, `:table`, `:unnumbered_note` or `:notes(first, last)`, whose numbers are the same for a single note. |

## Styles
The style is optional. Its `see` and `see_also` change the words "See" and "See also", `marks` [changes f and t](#choosing-the-marks), and `id_prefix` keeps two indexes on one web page apart. Its `shortening` is one of these, and Roman numerals and note numbers are never shortened.

| `shortening` | | | | |
|-|-|-|-|-|
| `:full` (the default) | 42–45 | 101–108 | 112–115 | 321–328 |
| `:chicago` | 42–45 | 101–8 | 112–15 | 321–28 |
| `:two_digits` | 42–45 | 101–08 | 112–15 | 321–28 |
| `:oxford` | 42–5 | 101–8 | 112–15 | 321–8 |
| `:minimal` | 42–5 | 101–8 | 112–5 | 321–8 |

## Folding
A lone subentry is folded into its heading, unless that heading has pages or pointers of its own. This happens at every level, and a cross-reference names a folded entry as it's printed.

Commas usually join the folded headings. But pages follow commas too, so colons join them if a subheading could be taken for pages, with or without a mark.

| Recorded on page 5 | Printed |
|-|-|
| `["bread", "rye"]` | `bread, rye, 5` |
| `["bread", "rye", "dark"]` | `bread, rye, dark, 5` |
| `["Apollo", "11"]` | `Apollo: 11, 5` |
| `["war", "1914–18"]` | `war: 1914–18, 5` |
| `["orbitals", "4f"]` | `orbitals: 4f, 5` |
| `["drill", "1,200 rpm"]` | `drill, 1,200 rpm, 5` |

The marks f and t count for that in every style. [Marks that you choose](#choosing-the-marks) count too, but only in their own style, so with "fig" for figures you get `orbitals: 4fig, 5`. In `index.entries`, an entry's `heading` is always folded as for f and t. NOTES.md says exactly which subheadings could be taken for pages.

A folded entry may print like another heading: `["bread", "rye"]` and `["bread, rye"]` are two entries that can both say `bread, rye`. Record both the same way if they're one term, and otherwise reword one.

## Figures, tables and notes
A mark after the page says that a term is in a figure, a table or a note. The usual marks for figures and tables are f and t.

| | Main pages | Front matter |
|-|-|-|
| Figure | 12f, 12–14f | xi f |
| Table | 12t, 12–14t | ix–x t |
| Unnumbered note | 45n | xii n |
| Numbered note | 45n3 | xii n3 |
| Joined notes | 45nn3–5 | xii nn3–5 |

Each kind merges only with its own, and notes join only if they're on one page and have consecutive numbers. An entry lists them all together by first page, as in `pump, 12–15, 12–13f, 12t, 14n2, 20f`. They all count as pages wherever a rule asks whether an entry has pages, as those for pointers and folding do.

### Choosing the marks
A style can give the mark for figures, for tables or for both. One that you leave out stays f or t, and one index can be printed in several styles.

```stet
import books/bookindex { Builder, Marks, Style, word_by_word }

fn main() {
  var builder = Builder()
  builder.add_figure(["pump"], :span(12, 13))
  builder.add_table(["pump"], :front_page(11))
  index = builder.build(word_by_word)

  marks = Marks(figures: "fig", tables: "tab")
  Console.print(index.text(Style { marks }))
  Console.print(index.text(Style { marks: Marks(figures: "Abb") }))
}
```
```
P
pump, xi tab, 12–13fig

P
pump, xi t, 12–13Abb
```

A mark is letters of any script and case, with their accents, and it prints as you gave it. `Marks(…)` fails with a `MarkError`, which you can `catch`, and which names the mark:

| `MarkError` | When |
|-|-|
| `:not_letters(mark)` | It's empty, or has anything else in it, such as a stop, a space, a digit or an invisible character. |
| `:used_for_notes(mark)` | It's "n", so `12n` could be a note. |
| `:used_for_both(mark)` | Figures and tables would have the same mark. That includes `Marks(figures: "t")`, since tables keep their t. |

## Sort orders
`word_by_word` puts "New York" before "Newark", and `letter_by_letter` puts it after. Both ignore case, accents and most punctuation, and put "M3" before "M12", "950" before "1,200" and "B₂" before "B₁₂". A styled letter such as ℝ or ℓ counts as its plain one. For another alphabet or rule, pass any function that gives a heading its letter and a key to sort by:

```stet
import books/bookindex { SortKey, word_by_word }

fn without_article(heading: Str) -> SortKey { word_by_word(heading.trim_prefix("The ")) }

expect without_article("The Hague") == SortKey { letter: "H", key: "hague" }
```

## Limits
These are the package's limits, each with what to do about it. One more is under [Folding](#folding).
- A point divides a number, as in a version, so "1.5 mm" sorts before "1.25 mm". Give decimals the same number of places, as in "1.50 mm", or pass your own order.
- Fractions aren't in order of value, so "1/2 inch" sorts before "1/4 inch", and "1¾ inch" before "1⅛ inch". Write them as decimals with the same number of places, as in "0.50 inch" and "0.25 inch", or pass your own order.
- Greek letters are filed after Z, so "α-helix" is under a Greek Α that looks like a second A. Spell the letter out, as in "alpha-helix", or pass an order that does, such as `heading => word_by_word(heading.replace("α", "alpha"))`.
- Plain text can't know the direction of its page, so on a left-to-right one, a Hebrew or Arabic heading or mark can turn round the pages after it. Use the HTML. Or else put U+2068 before such a heading and U+2069 after it, wherever you record it or point to it, and choose left-to-right marks.
- The stop before "See" is only left out after ".", "?" or "!", and any of the closing quotation marks ”, ’, », " and ' straight after that. So other endings get one too many, as in `„Warum?“. See`, `« Pourquoi ? ». See` and `なぜ？. See`. End the heading in one of the listed ways, or replace `？. See` with `？ See`, for instance, in the printed text.
- A heading that ends with a number prints as you gave it, so "Paris, 1919" on page 4 gives `Paris, 1919, 4`. The same goes for a mark, as in "orbitals, 4f". Write "Paris (1919)", or make the end a subheading.
- Spellings that differ by an apostrophe, a hyphen, a ligature or a direction mark are different terms, as "O'Brien" and "O’Brien" are. Choose one spelling, and convert the others before you record them or point to them.
- Marks are told apart by their characters, so a Latin "T" and a Cyrillic "Т" are accepted together, though they look alike. Choose marks that a reader can tell apart.
- A CJK compatibility ideograph in a heading, such as U+FA19, prints as its ordinary form, which some fonts draw differently. To keep the variant, write the ordinary one with its variation selector, here U+795E U+FE00.

## What's proved
The proofs cover what you record and the data in `index.entries`. Printing that data as text or HTML is [only tested](#whats-only-tested).

**Recording.** `add`, `add_main`, `add_figure`, `add_table`, `add_note` and `refer` accept every valid call, and record just what they were given, with each term's spelling tidied. They refuse any other call, and then change nothing. A call is valid if:
- Its pages start at 1 or later and don't run backwards, and any front matter ends by 3999.
- Its note number, if it has one, is 1 or more.
- Each term has a heading, and no heading is blank or has a control character once it's tidied.

**Pointers.** A pointer is followed until it comes to an entry with pages, its own or its subentries'. An entry with none passes the reader on, through its own pointers and its subentries'.
- `build` succeeds exactly if every pointer leads to pages at an entry other than its own. So it refuses a pointer to a term that isn't in the index, and terms that have no pages and only point to one another.
- An entry's cross-references are exactly the other entries that its pointers lead to, once each and in the index's order. An entry that was given a pointer always has at least one.

**Entries.**
- There's one entry for each recorded term, one for each heading that has several subentries, and no other.
- Each is nested under the nearest entry that its term begins with, and its heading is the rest of its term. That's how a lone subentry is folded.
- Each is under the letter that your order gives its first heading. A letter's entries are together, sorted level by level by key and then by spelling, and the letters go by their first entries.

**Pages.**
- An entry's ranges expand to exactly the text pages, figures, tables and notes that were recorded for it, each as its own kind, and exactly the main discussions are marked.
- Nothing is listed twice, and no two ranges could be joined.
- A range never joins front matter to the main pages, and joined notes are on one page.
- Front matter comes first, and then ranges go by their first pages. Where those tie, the order is text, figure, table, unnumbered note, and then notes by number.

**Marks and shortening.**
- `Marks(…)` accepts two marks exactly if each is a letter followed by any letters and accents, neither has a character that Unicode lists as invisible, neither is "n", and they differ by more than how their accents are encoded. It keeps them as you gave them.
- A figure's or a table's mark never has the same characters as another kind's, such as a note's `n3`. It may still [look like one](#limits).
- Choosing marks changes no entry's pages, place or cross-references. In a folded heading, it can only change whether commas or colons join the parts.
- A shortened range, such as 121–28, reads back as its own first and last pages.

It's also proved that the package's own code doesn't panic, and that its loops end. What's said of `build` and its entries holds for any sort order that only computes its answer, and has no effects such as printing or reading a file. The proofs take Stet's libraries on trust, and don't rule out a panic in those or in your sort order, or running out of memory.

## What's only tested
These jobs are tested, and not proved:
- Tidying a term's spelling, which decides whether two spellings are one term, and that it doesn't change what a heading shows. That's tried on every character, by Unicode's rule for which spellings look the same.
- Telling which folded subheadings could be taken for pages, with the usual marks or the style's, and so get a colon. That's tried with every dash, and with the digits of every script.
- The keys and letters that the two built-in orders give, including that numbers go by their values with or without thousands commas, that superscripts and subscripts do too, and that each styled form of A to Z counts as that letter.
- That right-to-left text in HTML is isolated from the pages beside it. The tests read the markup, and don't run a browser.
- Which error a refusal gives, and which pointers or mark it names.
- Printing the marks, the note numbers, and the asterisks or bold type. So the entries are proved to have just what was recorded, but that a printed line reads back as that is tested.
- Each convention's choice of digits, and Roman numerals.
- Laying the entries out as text and HTML, including the stop before "See", the names in cross-references and where links lead. So it's tested that the two have the same wording in every style, and that a style with no marks prints f and t.

## Working on the package
`stet prove --thorough` checks the proofs, and `stet test --thorough --scripts` runs all the tests. NOTES.md has the rules that must always hold, and the finer ones that this page leaves out.

bookindex.stet has all that a user can call, and the modules in src/ do the work. Their lemmas are in proofs/ and src/proofs/.

| Job | Modules |
|-|-|
| Checking what a caller gives | terms, locators and marks |
| Merging pages into ranges | ranges and runs |
| Sorting | ordering sorts by any order, and alphabet has the two built-in ones |
| Nesting and folding | outline makes the entries, and lookalikes tells what could be taken for pages |
| Following pointers | pointers and chains follow them, and reading has the definitions that their claims use |
| Printing | printing, numbering and direction |

A module's own tests are beside it. Those in tests/ use the package as a caller would, with a file for each subject, and share the helpers in printed.tests and chars.tests.
- tests/model.tests compares whole indexes with a plain indexer's, in several orders and styles, with and without chosen marks, and follows each link in their HTML.
- tests/read_back.tests reads the pages, figures, tables and notes back from printed lines.
- test/large.stet indexes 500,000 occurrences in the text, and as many in figures, tables and notes, in a second or two.
- test/as_a_user.sh adds the package to a new program, checks that it isn't warned of guards or loops, and releases that program.

The spec functions, the plain indexer, and the tests' readers and lists of characters may look like copies of the code that they check. Keep them apart from it, or one slip would change both.

# bookindex

A Stet package that builds a back-of-book index. You record terms against pages, and it merges the pages into ranges, nests and sorts the entries, checks the cross-references, and returns text or HTML.

Add it with `stet add PATH books/bookindex`, and put `may use Html` under its entry in your package.stet. It uses no ports.

```stet
import books/bookindex { Builder, Style, word_by_word }

fn main() {
  var builder = Builder()
  builder.add(["bread"], :front_span(9, 10))
  builder.add(["bread"], :page(11))
  builder.add(["bread"], :page(12))
  builder.add_main(["bread"], :span(121, 128))
  builder.add(["bread", "rye"], :span(101, 108))
  builder.add(["butter", "clarifying"], :page(40))
  builder.refer(["loaves"], ["bread"])
  builder.refer(["cobs"], ["loaves"])

  index = builder.build(word_by_word)
  Console.print(index.text(Style { shortening: :chicago }))
}
```
```
B
bread, ix–x, 11–12, *121–28*
  rye, 101–8
butter, clarifying, 40

C
cobs. See bread

L
loaves. See bread
```
demo/main.stet is a slightly larger example, which prints HTML if it's given `--html`.

## Calls
A term is a heading, followed by a subheading for each level of subentry.

| Call | What it does |
|-|-|
| `builder.add(term, locator)` | Records a term at `:page(n)`, `:span(a, b)`, `:front_page(n)` or `:front_span(a, b)`. It fails with a `TermError` or a `PageError`, and then changes nothing. |
| `builder.add_main(term, locator)` | The same, for a main discussion. |
| `builder.refer(from, to)` | Adds a pointer. It prints as "See", or as "See also" if its entry has pages or subentries. |
| `builder.build(order)` | Returns the `Index`. It fails with a `PointerError` that lists the pointers whose targets are missing, or else those that only lead round in a circle. |
| `index.text(style)` | Returns text, with main discussions between asterisks. |
| `index.html(style)` | Returns `Html`: a `<div class="index">` of sections and nested lists, with main discussions in `<strong>` and cross-references as links. |
| `index.entries` | Has the entries as data, for a format of your own. |

The style is optional. Its `see` and `see_also` change those words, and `id_prefix` keeps two indexes on one web page apart. Its `shortening` is one of these, and Roman numerals are never shortened.

| `shortening` | | | | |
|-|-|-|-|-|
| `:full` (the default) | 42–45 | 101–108 | 112–115 | 321–328 |
| `:chicago` | 42–45 | 101–8 | 112–15 | 321–28 |
| `:two_digits` | 42–45 | 101–08 | 112–15 | 321–28 |
| `:oxford` | 42–5 | 101–8 | 112–15 | 321–8 |
| `:minimal` | 42–5 | 101–8 | 112–5 | 321–8 |

## Sort orders
`word_by_word` puts "New York" before "Newark", and `letter_by_letter` puts it after. Both ignore case, accents and most punctuation, and put "M3" before "M12". For another alphabet or rule, pass any function that gives a heading its letter and a key to sort by:

```stet
import books/bookindex { SortKey, word_by_word }

fn without_article(heading: Str) -> SortKey { word_by_word(heading.trim_prefix("The ")) }

expect without_article("The Hague") == SortKey { letter: "H", key: "hague" }
```

## What's proved
These hold for `index.entries`, in any sort order:
- Every recorded term has an entry. Its ranges expand to exactly the pages that were recorded for it, and exactly the main discussions are marked.
- An entry's ranges are in the book's order, with no page twice and no two that could be joined. Each lies wholly in the front matter or wholly in the main pages.
- Every cross-reference leads to another entry, which has pages of its own or in its subentries.
- A pointer to a term that isn't in the index is refused, and so is one into a group of terms that have no pages and only point to one another. Otherwise, if the index is built, each entry that was given a pointer has a cross-reference.

It's also proved that a shortened range reads back as its own first and last pages.

The rest is only tested: tidying a term's spelling, sorting, folding, which entries a chain of pointers ends at, that good pointers are accepted, each convention's choice of digits, Roman numerals, and laying the entries out as text and HTML. tests/model.tests compares whole indexes with a plain indexer's, and test/large.stet indexes 500,000 occurrences in about a second. Some lookups inside the package are checked at run time and not proved.

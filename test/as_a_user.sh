#!/bin/sh
# Adds the package to a new program, which shouldn't be warned about it, and releases that program.
set -eu

package=$PWD
scratch=$(mktemp -d)
trap 'rm -rf "$scratch"' EXIT
cd "$scratch"
stet new user tool empty
cd user

# Exit code 3 says that there's a grant to give.
status=0
stet add "$package" books/bookindex > ../added.txt 2>&1 || status=$?
cat ../added.txt
[ "$status" -eq 3 ]
if grep -E 'unproved|may not terminate|NOT PROVED' ../added.txt; then exit 1; fi
echo '  may use Html' >> package.stet

rm -f src/main.tests
cat > src/main.stet <<'END'
must only panic explicitly

import books/bookindex { Builder, Marks, SortKey, Style, word_by_word }

fn main() {
  var builder = Builder()
  builder.add(["bread"], :page(1))
  builder.add_figure(["bread"], :span(1, 2), is_main: true)
  builder.add_table(["bread"], :front_page(1))
  builder.add_note(["bread"], :page(1), 3)
  builder.refer(["loaves"], ["bread"])
  Console.print(builder.build(word_by_word).text())

  // No claim can describe an order that has effects, but it's still allowed.
  index = builder.build(heading => {
    Console.print(heading)
    SortKey { letter: "All", key: heading }
  })

  Console.print(index.html().text())

  style = Style { marks: Marks(figures: "fig") }
  if style != Style {} { Console.print(index.text(style)) }
}
END
stet release

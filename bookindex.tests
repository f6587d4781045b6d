test "an index with nothing in it prints nothing" {
  expect Builder().build(word_by_word).text() == ""
}

test "entries are sorted under letters, with their pages merged" {
  var builder = Builder()
  builder.add(["yeast"], :page(5))
  builder.add(["bread"], :span(112, 115))
  builder.add_main(["bread"], :page(113))
  builder.add(["bread "], :page(116))
  builder.add(["bread"], :page(5))
  builder.add(["bread"], :front_span(2, 3))
  builder.add(["bread"], :front_page(4))
  builder.add(["Bagels"], :page(9))
  expect builder.build(word_by_word).text(Style { shortening: :chicago }) == """
    B
    Bagels, 9
    bread, ii–iv, 5, 112, *113*, 114–16

    Y
    yeast, 5

    """
}

test "a soft hyphen or a byte order mark doesn't make a second entry" {
  var builder = Builder()
  builder.add(["sourdough"], :page(1))
  builder.add(["sour\u{ad}dough"], :page(2))
  builder.add(["\u{feff}sourdough"], :page(3))
  builder.refer(["starter"], ["sour\u{200b}dough"])
  expect builder.build(word_by_word).text() == "S\nsourdough, 1–3\nstarter. See sourdough\n"
}

test "subentries nest under headings, even those that weren't recorded themselves" {
  var builder = Builder()
  builder.add(["bread", "wheat"], :page(4))
  builder.add(["bread crumbs"], :page(5))
  builder.add(["bread", "rye", "light"], :page(3))
  builder.add(["bread", "rye", "dark"], :page(2))
  expect builder.build(word_by_word).text() == """
    B
    bread
      rye
        dark, 2
        light, 3
      wheat, 4
    bread crumbs, 5

    """
}

test "bad pages and terms are refused, and leave nothing behind" {
  var builder = Builder()
  expect builder.add(["bread"], :page(0)) fails PageError.below_one(0)
  expect builder.add(["bread"], :span(5, 4)) fails PageError.backwards(5, 4)
  expect builder.add_main(["bread"], :front_span(1, 4000)) fails PageError.no_roman_numeral(4000)
  expect builder.add([], :page(1)) fails TermError.no_heading
  expect builder.build(word_by_word).entries.is_empty()
}

fn refusal(term: [Str], locator: Locator) -> Text {
  var builder = Builder()
  builder.add(term, locator) catch e { return "{e}" }
  "accepted"
}

test refusal {
  ["a"], :front_page(3999) => "accepted"
  ["a"], :front_page(4000) => "front matter ends by page 3999, so it has no 4000"
  ["a"], :span(-2, 3)      => "there's no page -2, since pages start at 1"
  ["a"], :span(121, 5)     => "the span from 121 to 5 runs backwards"
  [], :page(1)             => "a term needs at least one heading"
  ["a", " "], :page(1)     => `the term ["a", ""] has a blank heading`
  ["a\u{1b}"], :page(1)    => `the term ["a\x1b"] has a control character`
}

test "a call with several faults is refused for the first" {
  var builder = Builder()
  expect builder.add_note([" "], :page(0), 0) fails TermError.blank_heading(_)
  expect builder.add_note(["pump"], :page(0), 0) fails PageError.below_one(0)
  expect builder.add_figure(["pump"], :span(0, -1)) fails PageError.below_one(0)
  expect builder.add_table(["pump"], :front_span(4001, 4000)) fails PageError.backwards(4001, 4000)
  expect Marks(figures: "n", tables: "tab.") fails MarkError.used_for_notes("n")
}

test "an index stays as it was built when its builder records more" {
  var builder = Builder()
  builder.add(["bread", "rye"], :page(4))
  first = builder.build(word_by_word)
  builder.add(["bread", "rye"], :page(5))
  builder.add(["bread", "spelt"], :page(6))
  second = builder.build(word_by_word)
  expect first.text() == "B\nbread, rye, 4\n"
  expect second.text() == "B\nbread\n  rye, 4–5\n  spelt, 6\n"
}

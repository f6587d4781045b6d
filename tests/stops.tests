// Checks when a full stop goes before "See" and "See also".

import bookindex { Builder, word_by_word }
import ./printed { shown_lines, text_lines }

test "a heading that ends a sentence gets no second stop" {
  var builder = Builder()
  builder.add(["musicals"], :page(1))
  for heading in ["Oklahoma!", "“Who Cares?”", "‘Acme Inc.’"] {
    builder.refer([heading], ["musicals"])
  }

  index = builder.build(word_by_word)
  expect text_lines(index) == [
    "‘Acme Inc.’ See musicals",
    "musicals, 1",
    "Oklahoma! See musicals",
    "“Who Cares?” See musicals",
  ]

  expect index.html().text().contains(`>Oklahoma! <em>See</em> <a href="#index-1">musicals</a>`)
}

test "the stop stays after pages, a parenthesis or a quoted word" {
  var builder = Builder()
  builder.add(["musicals"], :page(1))
  builder.add(["Help!"], :page(3))
  for heading in ["Help!", "new (adj.)", "“Ode”"] { builder.refer([heading], ["musicals"]) }
  expect text_lines(builder.build(word_by_word)) == [
    "Help!, 3. See also musicals",
    "musicals, 1",
    "new (adj.). See musicals",
    "“Ode”. See musicals",
  ]
}

test "a heading that ends a sentence gets no second stop if it has subentries or is folded" {
  var builder = Builder()
  builder.add(["musicals"], :page(1))
  builder.add(["Oklahoma!", "cast"], :page(4))
  builder.refer(["Oklahoma!"], ["musicals"])
  builder.refer(["songs", "Why?"], ["musicals"])
  expect text_lines(builder.build(word_by_word))
    == ["musicals, 1", "Oklahoma! See also musicals", "  cast, 4", "songs, Why? See musicals"]
}

// Points from the heading wherever it can stand, and expects `stop` unless pages come between.
fn expect_before_see(heading: Str, stop: Str) {
  var builder = Builder()
  builder.add(["z"], :page(1))
  builder.add(["b", heading], :page(2))
  builder.add(["c", heading, "x"], :page(3))
  builder.add(["c"], :page(4))
  pointing: List<List<Str>> = [[heading], ["b", heading], ["c", heading], ["d", heading]]
  for term in pointing { builder.refer(term, ["z"]) }
  index = builder.build(word_by_word)
  expect text_lines(index) == [
    "{heading}{stop} See z",
    "b, {heading}, 2. See also z",
    "c, 4",
    "  {heading}{stop} See also z",
    "    x, 3",
    "d, {heading}{stop} See z",
    "z, 1",
  ]

  expect shown_lines(index) == text_lines(index).map(line => Text(line.trim_start()))
}

test "the stop is left out exactly after a sentence's end and any closing quotation marks" {
  marks = ["", "”", "’", "»", "\"", "'"]
  closing = marks[each(0..marks.size)] + marks[each(0..marks.size)]
  for ending in [".", "?", "!", "?!", "...", ")?", "”!"] {
    expect_before_see("a{ending}{closing}", stop: "")
  }

  for ending in ["", "!a", ".)", "?”)", "?]", ",", ":", "…", "?“", "?‘", "?«", "?›", "? ”"] {
    expect_before_see("a{ending}{closing}", stop: ".")
  }
}

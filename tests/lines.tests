// Checks the lines that small indexes print.

import bookindex { Builder, Index, SortKey, letter_by_letter, word_by_word }
import unicode
import ./printed { shown_lines, text_lines }

fn in_each_order(builder: Builder) -> Index {
  if each(true, false) { builder.build(word_by_word) } else { builder.build(letter_by_letter) }
}

test "subentries with thousands commas go by size" {
  var builder = Builder()
  builder.add(["drill", "800 rpm"], :page(1))
  builder.add(["drill", "1,200 rpm"], :page(3))
  builder.add(["drill", "950 rpm"], :page(5))
  builder.add(["drill", "10,000 rpm"], :page(7))
  builder.add(["drill", "2,400 rpm"], :page(9))
  expect text_lines(in_each_order(builder)) == [
    "drill", "  800 rpm, 1", "  950 rpm, 5", "  1,200 rpm, 3", "  2,400 rpm, 9", "  10,000 rpm, 7",
  ]
}

test "a thousands comma is part of its number, and any other comma divides" {
  var builder = Builder()
  headings = [
    "1001 Nights", "1000 Guineas", "1,000 Guineas", "999 calls", "12,345,678", "2 cats", "2,4-D",
    "1,0000",
  ]

  for heading in headings { builder.add([heading], :page(1)) }
  expect in_each_order(builder).text() == """
    0–9
    1,0000, 1
    2,4-D, 1
    2 cats, 1
    999 calls, 1
    1,000 Guineas, 1
    1000 Guineas, 1
    1001 Nights, 1
    12,345,678, 1

    """
}

test "a heading that ends a sentence gets no second stop" {
  var builder = Builder()
  builder.add(["musicals"], :page(1))
  for heading in ["Oklahoma!", "“Who Cares?”", "‘Acme Inc.’"] {
    builder.refer([heading], ["musicals"])
  }

  index = builder.build(word_by_word)
  expect text_lines(index) == [
    "‘Acme Inc.’ See musicals",
    "musicals, 1",
    "Oklahoma! See musicals",
    "“Who Cares?” See musicals",
  ]

  expect index.html().text().contains(`>Oklahoma! <em>See</em> <a href="#index-1">musicals</a>`)
}

test "the stop stays after pages, a parenthesis or a quoted word" {
  var builder = Builder()
  builder.add(["musicals"], :page(1))
  builder.add(["Help!"], :page(3))
  for heading in ["Help!", "new (adj.)", "“Ode”"] { builder.refer([heading], ["musicals"]) }
  expect text_lines(builder.build(word_by_word)) == [
    "Help!, 3. See also musicals",
    "musicals, 1",
    "new (adj.). See musicals",
    "“Ode”. See musicals",
  ]
}

test "a heading with subentries, or a folded one, gets no second stop either" {
  var builder = Builder()
  builder.add(["musicals"], :page(1))
  builder.add(["Oklahoma!", "cast"], :page(4))
  builder.refer(["Oklahoma!"], ["musicals"])
  builder.refer(["songs", "Why?"], ["musicals"])
  expect text_lines(builder.build(word_by_word))
    == ["musicals, 1", "Oklahoma! See also musicals", "  cast, 4", "songs, Why? See musicals"]
}

// Points from the heading wherever it can stand, and expects `stop` unless pages come between.
fn expect_before_see(heading: Str, stop: Str) {
  var builder = Builder()
  builder.add(["z"], :page(1))
  builder.add(["b", heading], :page(2))
  builder.add(["c", heading, "x"], :page(3))
  builder.add(["c"], :page(4))
  pointing: List<List<Str>> = [[heading], ["b", heading], ["c", heading], ["d", heading]]
  for term in pointing { builder.refer(term, ["z"]) }
  index = builder.build(word_by_word)
  expect text_lines(index) == [
    "{heading}{stop} See z",
    "b, {heading}, 2. See also z",
    "c, 4",
    "  {heading}{stop} See also z",
    "    x, 3",
    "d, {heading}{stop} See z",
    "z, 1",
  ]

  expect shown_lines(index) == text_lines(index).map(line => Text(line.trim_start()))
}

test "the stop is left out exactly after a sentence's end and any closing quotation marks" {
  marks = ["", "”", "’", "»", "\"", "'"]
  closing = marks[each(0..marks.size)] + marks[each(0..marks.size)]
  for ending in [".", "?", "!", "?!", "...", ")?", "”!"] {
    expect_before_see("a{ending}{closing}", stop: "")
  }

  for ending in ["", "!a", ".)", "?”)", "?]", ",", ":", "…", "?“", "?‘", "?«", "?›", "? ”"] {
    expect_before_see("a{ending}{closing}", stop: ".")
  }
}

test "a fraction, or a raised or lowered digit, prints as it was given" {
  var builder = Builder()
  builder.add(["CO₂"], :page(1))
  builder.add(["CO2"], :page(3))
  builder.add(["m²"], :page(5))
  builder.add(["m2"], :page(7))
  builder.add(["½ inch"], :page(9))
  expect text_lines(builder.build(word_by_word))
    == ["½ inch, 9", "CO₂, 1", "CO2, 3", "m², 5", "m2, 7"]
}

// Records each heading on page 1, and returns each letter with the headings under it.
fn filed(headings: [Str]) -> List<Text> {
  var builder = Builder()
  for heading in headings { builder.add([heading], :page(1)) }
  parts = in_each_order(builder).text().split_text("\n\n").map(part => Text(part))
  parts.map(part => {
    "{part.lines()[0]}: {part.lines()[1..].map(line => line.trim_suffix(", 1")).join("; ")}"
  })
}

test "subscripts go by their values" {
  headings = [
    "vitamin B₁₂", "vitamin B₂", "vitamin B₆", "vitamin B2", "vitamin C", "C₁₀H₈", "C₂H₆", "C₂H₁₀",
  ]
  expect filed(headings)
    == ["C: C₂H₆; C₂H₁₀; C₁₀H₈", "V: vitamin B₂; vitamin B₆; vitamin B₁₂; vitamin B2; vitamin C"]
}

test "superscripts go by their values, before subscripts, other signs and digits" {
  expect filed(["¹⁴C", "³H", "²³⁵U", "½ inch", "10²", "11", "x¹⁰", "x²", "x¹", "x₁", "x1"])
    == ["Symbols: ³H; ¹⁴C; ²³⁵U; ½ inch", "0–9: 10²; 11", "X: x¹; x²; x¹⁰; x₁; x1"]
}

test "a styled letter is filed as its plain one, and prints as it was given" {
  headings = [
    "ℓ-adic numbers", "lemma", "𝔽", "field", "R", "ℝ", "radius", "ª", "Nº 5", "No 6", "zero",
    "α-helix",
  ]

  expect filed(headings) == [
    "A: ª",
    "F: 𝔽; field",
    "L: ℓ-adic numbers; lemma",
    "N: Nº 5; No 6",
    "R: R; ℝ; radius",
    "Z: zero",
    "\u{391}: α-helix",
  ]
}

test "README.md's order for spelling out α files it under the Latin A" {
  var builder = Builder()
  for heading in ["amylase", "α-helix", "algae"] { builder.add([heading], :page(1)) }
  index = builder.build(heading => word_by_word(heading.replace("α", "alpha")))
  expect index.text() == "A\nalgae, 1\nα-helix, 1\namylase, 1\n"
}

// src/terms.tests checks the tidying, and this checks the rest of the way into print.
fn expect_to_print(heading: Str) {
  var builder = Builder()
  builder.add(["a", heading], :page(1))
  builder.add(["a", heading, "b", heading], :page(2))
  builder.refer(["c"], ["a", heading, "b", heading])
  index = builder.build(_ => SortKey { letter: "All", key: "" })
  tidied = index.entries[0].term[1]
  printed = ["a, {tidied}, 1", "  b, {tidied}, 2", "c. See a, {tidied}: b, {tidied}"]
  expect text_lines(index) == printed
  expect shown_lines(index) == printed.map(line => Text(line.trim_start()))
}

test "every character of a heading is printed, in text and in HTML" {
  set_time_limit(120s)
  for block in 0..0x1100 {
    chars = List.filled_by(256, at => Char.of(u32(block * 256 + at))).filter_map(c => c)
    if chars.any(c => unicode.is_printable(c)) {
      shown = chars.filter(c => unicode.category(c) != :control)

      // One block opens three isolates and closes one. direction.tests tries those left open.
      closing = if shown.has('\u{2066}') { "\u{2069}\u{2069}" } else { "" }
      expect_to_print("a{shown.map(c => "{c}").join("")}{closing}")
    }
  }
}

test "no two ASCII characters are changed together as they're printed" {
  printable = List.filled_by(95, at => Char(u8(32 + at)))
  expect_to_print(printable.flat_map(a => printable.map(b => "{a}{b}{b}")).join(""))
}

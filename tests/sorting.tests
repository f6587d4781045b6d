// Checks the order in which whole indexes are printed. src/alphabet.tests checks the built-in
// orders' keys.

import bookindex { Builder, Index, SortKey, letter_by_letter, word_by_word }
import ./printed { text_lines }

fn swedish(heading: Str) -> SortKey {
  if heading.starts_with("ö") {
    SortKey { letter: "Ö", key: heading }
  } else {
    word_by_word(heading)
  }
}

test "the caller's order places headings, subheadings and letters" {
  var builder = Builder()
  for heading in ["öl", "ost", "zon"] {
    builder.add([heading], :page(1))
    builder.add(["ost", heading], :page(2))
  }

  expect builder.build(swedish).text()
    == "O\nost, 1\n  ost, 2\n  zon, 2\n  öl, 2\n\nZ\nzon, 1\n\nÖ\nöl, 1\n"
}

test "the two built-in orders differ over spaces" {
  var builder = Builder()
  builder.add(["New York"], :page(1))
  builder.add(["Newark"], :page(2))
  expect builder.build(word_by_word).text() == "N\nNew York, 1\nNewark, 2\n"
  expect builder.build(letter_by_letter).text() == "N\nNewark, 2\nNew York, 1\n"
}

fn in_each_order(builder: Builder) -> Index {
  if each(true, false) { builder.build(word_by_word) } else { builder.build(letter_by_letter) }
}

test "subentries with thousands commas go by size" {
  var builder = Builder()
  builder.add(["drill", "800 rpm"], :page(1))
  builder.add(["drill", "1,200 rpm"], :page(3))
  builder.add(["drill", "950 rpm"], :page(5))
  builder.add(["drill", "10,000 rpm"], :page(7))
  builder.add(["drill", "2,400 rpm"], :page(9))
  expect text_lines(in_each_order(builder)) == [
    "drill", "  800 rpm, 1", "  950 rpm, 5", "  1,200 rpm, 3", "  2,400 rpm, 9", "  10,000 rpm, 7",
  ]
}

test "a thousands comma is part of its number, and any other comma divides" {
  var builder = Builder()
  headings = [
    "1001 Nights", "1000 Guineas", "1,000 Guineas", "999 calls", "12,345,678", "2 cats", "2,4-D",
    "1,0000",
  ]

  for heading in headings { builder.add([heading], :page(1)) }
  expect in_each_order(builder).text() == """
    0–9
    1,0000, 1
    2,4-D, 1
    2 cats, 1
    999 calls, 1
    1,000 Guineas, 1
    1000 Guineas, 1
    1001 Nights, 1
    12,345,678, 1

    """
}

// Records each heading on page 1, and returns each letter with the headings under it.
fn filed(headings: [Str]) -> List<Text> {
  var builder = Builder()
  for heading in headings { builder.add([heading], :page(1)) }
  parts = in_each_order(builder).text().split_text("\n\n").map(part => Text(part))
  parts.map(part => {
    "{part.lines()[0]}: {part.lines()[1..].map(line => line.trim_suffix(", 1")).join("; ")}"
  })
}

test "subscripts go by their values" {
  headings = [
    "vitamin B₁₂", "vitamin B₂", "vitamin B₆", "vitamin B2", "vitamin C", "C₁₀H₈", "C₂H₆", "C₂H₁₀",
  ]
  expect filed(headings)
    == ["C: C₂H₆; C₂H₁₀; C₁₀H₈", "V: vitamin B₂; vitamin B₆; vitamin B₁₂; vitamin B2; vitamin C"]
}

test "superscripts go by their values, before subscripts, other signs and digits" {
  expect filed(["¹⁴C", "³H", "²³⁵U", "½ inch", "10²", "11", "x¹⁰", "x²", "x¹", "x₁", "x1"])
    == ["Symbols: ³H; ¹⁴C; ²³⁵U; ½ inch", "0–9: 10²; 11", "X: x¹; x²; x¹⁰; x₁; x1"]
}

test "a styled letter is filed as its plain one, and prints as it was given" {
  headings = [
    "ℓ-adic numbers", "lemma", "𝔽", "field", "R", "ℝ", "radius", "ª", "Nº 5", "No 6", "zero",
    "α-helix",
  ]

  expect filed(headings) == [
    "A: ª",
    "F: 𝔽; field",
    "L: ℓ-adic numbers; lemma",
    "N: Nº 5; No 6",
    "R: R; ℝ; radius",
    "Z: zero",
    "\u{391}: α-helix",
  ]
}

test "README.md's order for spelling out α files it under the Latin A" {
  var builder = Builder()
  for heading in ["amylase", "α-helix", "algae"] { builder.add([heading], :page(1)) }
  index = builder.build(heading => word_by_word(heading.replace("α", "alpha")))
  expect index.text() == "A\nalgae, 1\nα-helix, 1\namylase, 1\n"
}

// Checks what a style prints when it chooses the marks for figures and tables.

import bookindex { Builder, MarkError, Marks, Style, word_by_word }
import json { Json }
import ./printed { html_lines, text_lines }

test "one index prints with chosen marks, and then with the usual ones" {
  var builder = Builder()
  builder.add(["pump"], :span(12, 15))
  for page in [12, 13, 20] { builder.add_figure(["pump"], :page(page)) }
  builder.add_table(["pump"], :page(12))
  builder.add_note(["pump"], :page(14), 2)
  index = builder.build(word_by_word)
  expect text_lines(index, Style { marks: Marks(figures: "fig", tables: "tab") })
    == ["pump, 12–15, 12–13fig, 12tab, 14n2, 20fig"]
  expect text_lines(index) == ["pump, 12–15, 12–13f, 12t, 14n2, 20f"]
}

test "one mark can be chosen alone, and a main discussion encloses it" {
  var builder = Builder()
  builder.add_table(["torque"], :span(121, 128), is_main: true)
  builder.add_figure(["torque"], :page(123))
  index = builder.build(word_by_word)
  style = Style { shortening: :chicago, marks: Marks(tables: "T") }
  expect text_lines(index, style) == ["torque, *121–28T*, 123f"]
  expect html_lines(index, style) == ["torque, <strong>121–28<i>T</i></strong>, 123<i>f</i>"]
}

test "a chosen mark comes after a space in the front matter" {
  var builder = Builder()
  builder.add_figure(["Karte"], :front_span(9, 10))
  builder.add_table(["Karte"], :front_page(11))
  builder.add_note(["Karte"], :front_page(12), 3)
  builder.add_figure(["Karte"], :page(11))
  index = builder.build(word_by_word)
  style = Style { marks: Marks(figures: "Abb", tables: "Tab") }
  expect text_lines(index, style) == ["Karte, ix–x Abb, xi Tab, xii n3, 11Abb"]
  expect html_lines(index, style) == ["Karte, ix–x <i>Abb</i>, xi <i>Tab</i>, xii n3, 11<i>Abb</i>"]
}

test "a figure comes before a table whatever their marks" {
  var builder = Builder()
  builder.add_table(["valve"], :page(7))
  builder.add_figure(["valve"], :page(7))
  builder.add_figure(["gasket"], :page(8))
  builder.refer(["valve"], ["gasket"])
  style = Style { marks: Marks(figures: "plate", tables: "chart") }
  expect text_lines(builder.build(word_by_word), style)
    == ["gasket, 8plate", "valve, 7plate, 7chart. See also gasket"]
}

test "a mark in any script prints as it was given" {
  var builder = Builder()
  builder.add_figure(["насос"], :page(5))
  builder.add_table(["насос"], :page(6))
  index = builder.build(word_by_word)
  expect text_lines(index, Style { marks: Marks("рис", "табл") }) == ["насос, 5рис, 6табл"]
  expect text_lines(index, Style { marks: Marks("ábra", "表") }) == ["насос, 5ábra, 6表"]

  // Composing accents would change both of these.
  style = Style { marks: Marks("a\u{301}bra", "\u{fa19}") }
  expect text_lines(index, style) == ["насос, 5a\u{301}bra, 6\u{fa19}"]
  expect html_lines(index, style) == ["насос, 5<i>a\u{301}bra</i>, 6<i>\u{fa19}</i>"]
}

test "a caller can handle a refused mark, and is told which it was" {
  mark = each("", "fig.", "see fig", "2", "<b>")
  expect Marks(figures: mark) fails MarkError.not_letters(named) and named == mark
  expect Marks(tables: mark) fails MarkError.not_letters(named) and named == mark
}

data Settings is Json { style: Style }

fn read_style(source: Str) -> Style? {
  json.try_decode<Settings>(`{"style":` + source + "}")?.style
}

test "a style can still be kept as JSON, which can't get a bad mark in" {
  style = Style { marks: Marks("fig", "tab") }
  expect json.decode<Settings>(json.encode(Settings { style })).style == style
  expect read_style(`{"see":"Voir"}`) == Style { see: "Voir" }
  expect read_style(`{"marks":{"tables":"T"}}`) == Style { marks: Marks(tables: "T") }
  expect read_style(`{"marks":{"tables":"f"}}`) is none
  expect read_style(`{"marks":{"figures":"fig."}}`) is none
}

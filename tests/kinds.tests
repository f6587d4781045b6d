// Checks how figures, tables and notes are recorded and printed.

import bookindex { Builder, NoteError, PageError, Range, Style, TermError, word_by_word }
import ./printed { html_lines, text_lines }

test "text, figures and tables merge with their own kind, and are listed by first page" {
  var builder = Builder()
  builder.add_table(["pump"], :span(12, 13))
  builder.add_table(["pump"], :page(14), is_main: true)
  builder.add_figure(["pump"], :span(13, 16))
  builder.add_figure(["pump"], :page(12))
  builder.add(["pump"], :span(12, 14))
  builder.add_table(["pump"], :front_span(9, 10))
  builder.add_figure(["pump"], :front_page(11), is_main: true)
  index = builder.build(word_by_word)
  expect text_lines(index) == ["pump, ix–x t, *xi f*, 12–14, 12–16f, 12–13t, *14t*"]
  expect html_lines(index) == [
    "pump, ix–x <i>t</i>, <strong>xi <i>f</i></strong>, 12–14, 12–16<i>f</i>, 12–13<i>t</i>, "
      + "<strong>14<i>t</i></strong>",
  ]
}

test "a text range doesn't hide a figure, a table or a note" {
  var builder = Builder()
  builder.add(["pump"], :span(12, 15))
  for page in [20, 13, 12] { builder.add_figure(["pump"], :page(page)) }
  builder.add_table(["pump"], :page(12))
  builder.add_note(["pump"], :page(14), 2)
  expect text_lines(builder.build(word_by_word)) == ["pump, 12–15, 12–13f, 12t, 14n2, 20f"]
}

test "pages are shortened before a mark, and note numbers never are" {
  var builder = Builder()
  builder.add_table(["torque"], :span(121, 126))
  for page in [127, 128] { builder.add_table(["torque"], :page(page)) }
  for page in [123, 129] { builder.add(["torque"], :page(page)) }
  for number in [21, 22, 23] { builder.add_note(["torque"], :page(130), number) }
  index = builder.build(word_by_word)
  expect text_lines(index) == ["torque, 121–128t, 123, 129, 130nn21–23"]
  expect text_lines(index, Style { shortening: :chicago })
    == ["torque, 121–28t, 123, 129, 130nn21–23"]
  expect text_lines(index, Style { shortening: :minimal })
    == ["torque, 121–8t, 123, 129, 130nn21–23"]
}

test "notes join by their numbers, but not across pages or without numbers" {
  var builder = Builder()
  for number in [10, 3, 4, 4, 6, 1] { builder.add_note(["Smith"], :page(45), number) }
  builder.add_note(["Smith"], :page(45))
  builder.add_note(["Smith"], :page(46), 11)
  builder.add_note(["Smith"], :page(46))
  expect text_lines(builder.build(word_by_word))
    == ["Smith, 45n, 45n1, 45nn3–4, 45n6, 45n10, 46n, 46n11"]
}

test "a main discussion splits only its own kind, and encloses its mark" {
  var builder = Builder()
  builder.add_figure(["valve"], :span(12, 15))
  builder.add_figure(["valve"], :page(13), is_main: true)
  builder.add(["valve"], :page(13))
  for number in [1, 2, 3] { builder.add_note(["valve"], :page(20), number) }
  builder.add_note(["valve"], :page(20), 3, is_main: true)
  index = builder.build(word_by_word)
  expect text_lines(index) == ["valve, 12f, 13, *13f*, 14–15f, 20nn1–2, *20n3*"]
  expect html_lines(index) == [
    "valve, 12<i>f</i>, 13, <strong>13<i>f</i></strong>, 14–15<i>f</i>, 20nn1–2, "
      + "<strong>20n3</strong>",
  ]
}

test "a space comes between a Roman numeral and its mark" {
  var builder = Builder()
  builder.add_figure(["map"], :front_span(9, 10))
  builder.add_figure(["map"], :page(11))
  builder.add(["map"], :front_page(10))
  builder.add_note(["map"], :front_page(12), 3)
  expect text_lines(builder.build(word_by_word)) == ["map, ix–x f, x, xii n3, 11f"]

  builder.add_note(["map"], :front_page(12), is_main: true)
  for number in [4, 5] { builder.add_note(["map"], :front_page(12), number) }
  expect html_lines(builder.build(word_by_word))
    == ["map, ix–x <i>f</i>, x, <strong>xii n</strong>, xii nn3–5, 11<i>f</i>"]
}

test "a figure, a table or a note counts as pages for pointers and stops" {
  var builder = Builder()
  builder.add_figure(["gasket"], :page(8))
  builder.add_table(["gasket", "cork"], :page(9))
  builder.add_note(["Help!"], :page(3), 1)
  builder.refer(["washer"], ["seal"])
  builder.refer(["seal"], ["gasket"])
  builder.refer(["gasket"], ["Help!"])
  builder.refer(["Help!"], ["gasket"])
  expect builder.build(word_by_word).text() == """
    G
    gasket, 8f. See also Help!
      cork, 9t

    H
    Help!, 3n1. See also gasket

    S
    seal. See gasket

    W
    washer. See gasket

    """
}

test "a bad note, figure or table is refused, and leaves nothing behind" {
  var builder = Builder()
  expect builder.add_note(["pump"], :page(5), 0) fails NoteError.number_below_one(0)
  expect builder.add_figure(["pump"], :page(0)) fails PageError.below_one(0)
  expect builder.add_table(["pump"], :span(9, 7)) fails PageError.backwards(9, 7)
  expect builder.add_note(["pump"], :front_page(4000), 1) fails PageError.no_roman_numeral(4000)
  expect builder.add_note(["pump"], :page(0)) fails PageError.below_one(0)
  expect builder.add_note([], :page(5), 1) fails TermError.no_heading
  expect builder.build(word_by_word).entries.is_empty()
  expect "{NoteError.number_below_one(-2)}" == "there's no note -2, since notes start at 1"
}

test "the entries give each kind and note number" {
  var builder = Builder()
  for number in [3, 4, 7] { builder.add_note(["pump"], :page(5), number) }
  builder.add_note(["pump"], :page(5), is_main: true)
  builder.add_table(["pump"], :page(5))
  builder.add_figure(["pump"], :page(5))
  builder.add(["pump"], :page(5))
  text = Range { part: :body, first: 5, last: 5, is_main: false }
  expect builder.build(word_by_word).entries[0].ranges == [
    text,
    Range { ..text, kind: :figure },
    Range { ..text, kind: :table },
    Range { ..text, kind: :unnumbered_note, is_main: true },
    Range { ..text, kind: :notes(3, 4) },
    Range { ..text, kind: :notes(7, 7) },
  ]
}

test "a note's page and number can be the largest number" {
  top = Int.max_value()
  var builder = Builder()
  for number in [top, top - 1] { builder.add_note(["pump"], :page(top), number) }
  expect text_lines(builder.build(word_by_word)) == ["pump, {top}nn{top - 1}–{top}"]
}

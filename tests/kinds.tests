// Checks how figures, tables and notes are recorded and printed.

import bookindex { Builder, Style, word_by_word }

// The line of an index that has one entry.
fn line(builder: Builder, style: Style = Style {}) -> Text {
  builder.build(word_by_word).text(style).lines()[1]
}

fn html_line(builder: Builder) -> Text {
  source = builder.build(word_by_word).html().into_text()
  source.lines()[4].trim_prefix(`<li id="index-0">`).trim_suffix("</li>")
}

test "text, figures and tables merge with their own kind, and are listed by first page" {
  var builder = Builder()
  builder.add_table(["pump"], :span(12, 13))
  builder.add_table(["pump"], :page(14), is_main: true)
  builder.add_figure(["pump"], :span(13, 16))
  builder.add_figure(["pump"], :page(12))
  builder.add(["pump"], :span(12, 14))
  builder.add_table(["pump"], :front_span(9, 10))
  builder.add_figure(["pump"], :front_page(11), is_main: true)
  expect line(builder) == "pump, ix–x t, *xi f*, 12–14, 12–16f, 12–13t, *14t*"
  expect html_line(builder)
    == "pump, ix–x <i>t</i>, <strong>xi <i>f</i></strong>, 12–14, 12–16<i>f</i>, 12–13<i>t</i>, "
      + "<strong>14<i>t</i></strong>"
}

// Checks that right-to-left text can't turn round the pages beside it.

import bookindex { Builder, Index, Marks, Style, word_by_word }

// What's in each entry's <li>, up to any subentries.
fn html_lines(index: Index, style: Style = Style {}) -> List<Text> {
  source = index.html(style).into_text()
  items = source.lines().filter(line => line.starts_with("<li"))
  items.map(item => Text((item.cut('>').1 else panic("an open tag")).trim_suffix("</li>")))
}

test "a Hebrew heading is isolated in HTML, and so is its name in a cross-reference" {
  var builder = Builder()
  builder.add(["peace", "שלום"], :span(12, 15))
  builder.add_figure(["peace", "שלום"], :page(20))
  builder.refer(["calm"], ["peace"])
  index = builder.build(word_by_word)
  expect html_lines(index) == [
    `calm. <em>See</em> <a href="#index-1"><bdi>peace, שלום</bdi></a>`,
    "<bdi>peace, שלום</bdi>, 12–15, 20<i>f</i>",
  ]

  expect index.text() == "C\ncalm. See peace, שלום\n\nP\npeace, שלום, 12–15, 20f\n"
}

test "so are a Hebrew mark and a heading with a direction control" {
  var builder = Builder()
  builder.add_figure(["pump"], :page(12))
  for page in [14, 20] { builder.add(["pump"], :page(page)) }
  builder.add_table(["pump"], :page(21))
  builder.add(["valve\u{202e}"], :page(12))
  expect html_lines(builder.build(word_by_word), Style { marks: Marks(figures: "איור") })
    == ["pump, 12<i><bdi>איור</bdi></i>, 14, 20, 21<i>t</i>", "<bdi>valve\u{202e}</bdi>, 12"]
}

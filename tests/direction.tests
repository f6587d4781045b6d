// Checks that right-to-left text can't turn round the pages beside it.

import bookindex { Builder, Index, Marks, Style, word_by_word }

// What's in each entry's <li>, up to any subentries.
fn html_lines(index: Index, style: Style = Style {}) -> List<Text> {
  source = index.html(style).into_text()
  items = source.lines().filter(line => line.starts_with("<li"))
  items.map(item => Text((item.cut('>').1 else panic("an open tag")).trim_suffix("</li>")))
}

test "a Hebrew heading is isolated in HTML, and so is its name in a cross-reference" {
  var builder = Builder()
  builder.add(["peace", "שלום"], :span(12, 15))
  builder.add_figure(["peace", "שלום"], :page(20))
  builder.refer(["calm"], ["peace"])
  index = builder.build(word_by_word)
  expect html_lines(index) == [
    `calm. <em>See</em> <a href="#index-1"><bdi>peace, שלום</bdi></a>`,
    "<bdi>peace, שלום</bdi>, 12–15, 20<i>f</i>",
  ]

  expect index.text() == "C\ncalm. See peace, שלום\n\nP\npeace, שלום, 12–15, 20f\n"
}

test "so are a Hebrew mark and a heading with a direction control" {
  var builder = Builder()
  builder.add_figure(["pump"], :page(12))
  for page in [14, 20] { builder.add(["pump"], :page(page)) }
  builder.add_table(["pump"], :page(21))
  builder.add(["valve\u{202e}"], :page(12))
  expect html_lines(builder.build(word_by_word), Style { marks: Marks(figures: "איור") })
    == ["pump, 12<i><bdi>איור</bdi></i>, 14, 20, 21<i>t</i>", "<bdi>valve\u{202e}</bdi>, 12"]
}

test "so is a heading whose only right-to-left character is a sign or a digit" {
  // The rial sign, a Hebrew hyphen, and 11 in N'Ko digits.
  heading = each("\u{fdfc}", "1914\u{5be}18", "\u{7c1}\u{7c1}")
  var builder = Builder()
  builder.add([heading], :span(12, 15))
  expect html_lines(builder.build(word_by_word)) == ["<bdi>{heading}</bdi>, 12–15"]
}

test "half of an isolate in a heading gets its other half, so that it can't pair with the <bdi>" {
  var builder = Builder()
  builder.add(["a\u{2069}שלום"], :span(12, 15))
  builder.add(["b\u{2067}שלום\u{2069}"], :span(12, 15))
  builder.add(["שלום\u{2068}"], :span(12, 15))
  expect html_lines(builder.build(word_by_word)) == [
    "<bdi>a\u{2068}\u{2069}שלום</bdi>, 12–15",
    "<bdi>b\u{2067}שלום\u{2069}</bdi>, 12–15",
    "<bdi>שלום\u{2068}\u{2069}</bdi>, 12–15",
  ]
}

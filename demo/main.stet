// Prints the index of a small baking book as text, or as HTML if it's given --html.

import bookindex { Builder, Index, Style, word_by_word }

fn baking_index() -> Index {
  var builder = Builder()
  builder.add(["bread"], :front_span(9, 10))
  builder.add(["bread"], :page(11))
  builder.add(["bread"], :page(12))
  builder.add_main(["bread"], :span(121, 128))
  builder.add(["bread", "rye"], :span(101, 108))
  builder.add_table(["bread", "rye"], :span(103, 104))
  builder.add(["bread", "sourdough"], :page(64))
  builder.add_figure(["bread", "sourdough"], :page(65), is_main: true)
  builder.add(["butter", "clarifying"], :page(40))
  builder.add_note(["butter", "clarifying"], :page(41), 3)
  builder.add_note(["butter", "clarifying"], :page(41), 4)
  builder.add_main(["leavening"], :span(30, 35))
  builder.add_note(["leavening"], :front_page(12))
  builder.refer(["bread"], ["leavening"])
  builder.refer(["loaves"], ["bread"])

  // This chain is followed, so that the reader is sent straight to the pages.
  builder.refer(["barm"], ["levain"])
  builder.refer(["levain"], ["bread", "sourdough"])
  builder.build(word_by_word)
}

fn main() {
  index = baking_index()
  style = Style { shortening: :chicago }
  printed = if Env.args().has("--html") { index.html(style).into_text() } else { index.text(style) }
  Console.print(printed.trim_end())
}

import bookindex { Builder, SortKey, Style, word_by_word }
import html

test "an index with nothing in it is an empty element" {
  expect Builder().build(word_by_word).html().text() == "<div class=\"index\">\n</div>\n"
}

test "lists nest, main discussions are strong, and references are links" {
  var builder = Builder()
  builder.add_main(["bread"], :span(121, 125))
  builder.add(["bread", "rye"], :front_page(4))
  builder.add(["bread", "rye", "dark"], :page(2))
  builder.add(["buns"], :page(3))
  builder.refer(["loaves"], ["buns"])
  builder.refer(["loaves"], ["bread", "rye"])
  expect builder.build(word_by_word).html(Style { shortening: :oxford }).text() == """
    <div class="index">
    <section>
    <h2>B</h2>
    <ul>
    <li id="index-0">bread, <strong>121–5</strong>
    <ul>
    <li id="index-1">rye, iv
    <ul>
    <li id="index-2">dark, 2</li>
    </ul>
    </li>
    </ul>
    </li>
    <li id="index-3">buns, 3</li>
    </ul>
    </section>
    <section>
    <h2>L</h2>
    <ul>
    <li id="index-4">loaves. <em>See</em> <a href="#index-1">bread: rye</a>; <a href="#index-3">buns</a></li>
    </ul>
    </section>
    </div>

    """
}

test "the style reaches every id, link and range, and a full stop isn't doubled" {
  var builder = Builder()
  builder.refer(["Acme Inc."], ["firms", "tools", "anvils"])
  builder.add(["firms"], :span(121, 125))
  builder.add(["firms", "tools"], :page(2))
  builder.add(["firms", "tools", "anvils"], :page(3))
  style = Style { shortening: :oxford, see: "Voir", id_prefix: "names" }
  printed = builder.build(word_by_word).html(style).into_text()
  expect printed.lines().filter(line => line.starts_with("<li")) == [
    `<li id="names-0">Acme Inc. <em>Voir</em> <a href="#names-3">firms: tools: anvils</a></li>`,
    `<li id="names-1">firms, 121–5`,
    `<li id="names-2">tools, 2`,
    `<li id="names-3">anvils, 3</li>`,
  ]
}

test "nothing that the caller gives can add a tag" {
  attack = "\"><script>&amp;"
  var builder = Builder()
  builder.add([attack], :page(1))
  builder.refer(["z"], [attack])
  index = builder.build(heading => SortKey { letter: attack, key: heading })
  var tags = List<Text>(), shown = ""
  for token in html.tokens(index.html(Style { see: attack, id_prefix: attack }).text()) {
    if token is :start(tag) { tags.push(tag.name) }
    if token is :text(text) { shown.add(text) }
  }

  expect tags == ["div", "section", "h2", "ul", "li", "li", "em", "a"]
  expect shown.count(attack) == 4
}

// Takes a printed index apart, into a line for each entry. The letter headings are left out.

import bookindex { Index, Style }
import html

// The lines of the text, with their indents.
pub fn text_lines(index: Index, style: Style = Style {}) -> List<Text> {
  parts = index.text(style).split_text("\n\n").map(part => Text(part))
  parts.flat_map(part => part.lines()[1..].map(line => Text(line)))
}

// The markup in each entry's <li>, up to any subentries.
pub fn html_lines(index: Index, style: Style = Style {}) -> List<Text> {
  source = index.html(style).into_text()
  var lines = List<Text>()
  for at, item in source.lines().filter(line => line.starts_with("<li")) {
    inside = item.strip_prefix("<li id=\"{style.id_prefix}-{at}\">") else panic("the wrong id")
    lines.push(inside.trim_suffix("</li>"))
  }

  lines
}

// The words that a browser shows for each entry of the HTML.
pub fn shown_lines(index: Index) -> List<Text> {
  var shown = List<Text>(), is_in_entry = false
  for token in html.tokens(index.html().text()) {
    if token is :start(tag) and tag.name == "h2" { is_in_entry = false }
    if token is :start(tag) and tag.name == "li" {
      is_in_entry = true
      shown.push("")
    }

    if is_in_entry and token is :text(text) { shown[shown.size - 1].add(text.replace("\n", "")) }
  }

  shown
}

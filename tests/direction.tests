// Checks that right-to-left text can't turn round the pages beside it.

import bookindex { Builder, Marks, SortKey, Style, word_by_word }
import html
import unicode
import ./chars { all_in }
import ./printed { html_lines }

test "a Hebrew heading is isolated in HTML, and so is its name in a cross-reference" {
  var builder = Builder()
  builder.add(["peace", "שלום"], :span(12, 15))
  builder.add_figure(["peace", "שלום"], :page(20))
  builder.refer(["calm"], ["peace"])
  index = builder.build(word_by_word)
  expect html_lines(index) == [
    `calm. <em>See</em> <a href="#index-1"><bdi>peace, שלום</bdi></a>`,
    "<bdi>peace, שלום</bdi>, 12–15, 20<i>f</i>",
  ]

  expect index.text() == "C\ncalm. See peace, שלום\n\nP\npeace, שלום, 12–15, 20f\n"
}

test "a Hebrew mark and a heading with a direction control are isolated in HTML" {
  var builder = Builder()
  builder.add_figure(["pump"], :page(12))
  for page in [14, 20] { builder.add(["pump"], :page(page)) }
  builder.add_table(["pump"], :page(21))
  builder.add(["valve\u{202e}"], :page(12))
  expect html_lines(builder.build(word_by_word), Style { marks: Marks(figures: "איור") })
    == ["pump, 12<i><bdi>איור</bdi></i>, 14, 20, 21<i>t</i>", "<bdi>valve\u{202e}</bdi>, 12"]
}

test "a heading whose only right-to-left character is a sign or a digit is isolated in HTML" {
  // The rial sign, a Hebrew hyphen, and 11 in N'Ko digits.
  heading = each("\u{fdfc}", "1914\u{5be}18", "\u{7c1}\u{7c1}")
  var builder = Builder()
  builder.add([heading], :span(12, 15))
  expect html_lines(builder.build(word_by_word)) == ["<bdi>{heading}</bdi>, 12–15"]
}

test "half of an isolate in a heading gets its other half, so that it can't pair with the <bdi>" {
  var builder = Builder()
  builder.add(["a\u{2069}שלום"], :span(12, 15))
  builder.add(["b\u{2067}שלום\u{2069}"], :span(12, 15))
  builder.add(["שלום\u{2068}"], :span(12, 15))
  expect html_lines(builder.build(word_by_word)) == [
    "<bdi>a\u{2068}\u{2069}שלום</bdi>, 12–15",
    "<bdi>b\u{2067}שלום\u{2069}</bdi>, 12–15",
    "<bdi>שלום\u{2068}\u{2069}</bdi>, 12–15",
  ]
}

test "a letter heading and the word for See aren't isolated, even in Hebrew" {
  var builder = Builder()
  builder.add(["שלום"], :page(3))
  builder.refer(["calm"], ["שלום"])
  index = builder.build(word_by_word)
  style = Style { see: "ראה" }
  expect index.html(style).text().contains("<h2>ש</h2>")
  expect html_lines(index, style)
    == [`calm. <em>ראה</em> <a href="#index-1"><bdi>שלום</bdi></a>`, "<bdi>שלום</bdi>, 3"]
}

const right_to_left_scripts = """
  Adlm Arab Armi Avst Chrs Cprt Elym Gara Hatr Hebr Hung Khar Lydi Mand Mani Mend Merc Mero Narb
  Nbat Nkoo Orkh Ougr Palm Phli Phlp Phnx Prti Rohg Samr Sarb Sidt Sogd Sogo Syrc Thaa Yezi
  """

// The letters of those scripts, and the one that several of them share to stretch a word.
const right_to_left_letters: List<Char> = right_to_left_scripts.words()
    .list()
    .flat_map(script => all_in(script))
    .filter(c => unicode.is_letter(c))
  + ['\u{640}']

// Whether it's one of the other characters to which Unicode gives the direction R or AL.
fn is_right_to_left_sign(c: Char) -> Bool {
  match Int(c) {
    0x5be | 0x5c0 | 0x5c3 | 0x5c6 | 0x5f3 | 0x5f4 | 0x608 | 0x60b | 0x60d | 0x61b..=0x61f => true
    0x66d | 0x6d4 | 0x6fd | 0x6fe | 0x700..=0x70f | 0x7c0..=0x7c9 | 0x7fe | 0x7ff => true
    0x830..=0x83e | 0x85e | 0x888 | 0xfbb2..=0xfbc2 | 0xfdfc => true
    0x10800..=0x1091e | 0x1093f..=0x10b35 | 0x10b58..=0x10cff | 0x10d8e | 0x10d8f | 0x10ead
        | 0x10f00..=0x10fff | 0x1e800..=0x1edff => {
      not unicode.is_letter(c) and unicode.category(c) != :nonspacing_mark
    }
    else => false
  }
}

// Every character that can turn round what follows it.
const turners: Set<Char> = Set.of(
  right_to_left_letters
    + all_in("Bidi_Control")
    + all_in("Assigned").filter(c => is_right_to_left_sign(c))
)

test "a heading is isolated exactly if one of its characters could turn the pages round" {
  set_time_limit(120s)
  var builder = Builder()
  for c in all_in("Assigned") {
    if unicode.category(c) is not (:control | :private_use) { builder.add(["a{c}"], :page(1)) }
  }

  index = builder.build(_ => SortKey { letter: "All", key: "" })
  for at, line in html_lines(index) {
    expect line.contains("<bdi>") == index.entries[at].heading.chars.any(c => turners.has(c))
  }
}

test "a mark is isolated exactly if it has a right-to-left letter" {
  var builder = Builder()
  builder.add_figure(["pump"], :front_page(9), is_main: true)
  builder.add_table(["pump"], :page(12))
  index = builder.build(word_by_word)
  for c in right_to_left_letters + "aéя表कℵ".char_list() {
    (open, close) = if turners.has(c) { ("<bdi>", "</bdi>") } else { ("", "") }
    expect html_lines(index, Style { marks: Marks("{c}", "x{c}") })
      == ["pump, <strong>ix <i>{open}{c}{close}</i></strong>, 12<i>{open}x{c}{close}</i>"]
  }
}

// Returns what a browser lays out in the direction of the page, with a _ for each isolate. It takes
// a <bdi> for the controls U+2068 and U+2069.
fn outside_isolates(line: Str) -> Text {
  var laid_out = ""
  for token in html.tokens(line) {
    if token is :start(tag) and tag.name == "bdi" { laid_out.add("\u{2068}") }
    if token is :end(name) and name == "bdi" { laid_out.add("\u{2069}") }
    if token is :text(text) { laid_out.add(text) }
  }

  var outside = "", depth = 0
  for c in laid_out.chars {
    opens = c is '\u{2066}' | '\u{2067}' | '\u{2068}'
    if depth == 0 {
      outside.push_char(if opens { '_' } else { c })
    }

    if opens { depth += 1 }
    if c == '\u{2069}' and depth > 0 { depth -= 1 }
  }

  outside
}

fn without_isolate_controls(text: Str) -> Text {
  unicode.split_where(text, c => c is '\u{2068}' | '\u{2069}').join("")
}

const pieces: List<Char> = "aשش1<\u{fdfc}".char_list() + all_in("Bidi_Control")

type Piece = Int where 0 <= it < pieces.size

test "whatever its headings, a line's pages are outside every isolate, with nothing to turn them" (
  first: List<Piece>,
  second: List<Piece>,
) {
  above = "{first.map(at => "{pieces[at]}").join("")}z"
  below = "y{second.map(at => "{pieces[at]}").join("")}"
  var builder = Builder()
  builder.add([above], :span(12, 15))
  builder.add_figure([above, below, below], :page(20), is_main: true)
  builder.add_note([above, below, below], :page(45), 3)
  builder.refer([above], [above, below])
  builder.refer([above, below, below], [above])
  lines = html_lines(builder.build(word_by_word), Style { marks: Marks(figures: "شكل") })

  for (line, heading, rest, name) in [
    (lines[0], above, ", 12–15. See also ", "{above}: {below}, {below}"),
    (lines[1], "{below}, {below}", ", 20_, 45n3. See also ", above),
  ] {
    expect outside_isolates(line) == "{hidden_if_turning(heading)}{rest}{hidden_if_turning(name)}"

    // The heading and the name are all there, and only halves of isolates may have been added.
    for whole in [heading, name] {
      expect without_isolate_controls(line)
        .contains(without_isolate_controls(whole).replace("<", "&lt;"))
    }
  }
}

fn hidden_if_turning(text: Str) -> Str {
  if text.chars.any(c => turners.has(c)) { "_" } else { text }
}

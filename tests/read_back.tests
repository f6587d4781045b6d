// Reads a printed line as a reader would, knowing nothing of how it was put together.

import bookindex { Builder, Locator, Marks, Page, Shortening, Style, word_by_word }
import unicode
import ./chars { all_in, commas, dashes }

type FirstPage = Int where 1 <= it <= 3900
type Length = Int where 0 <= it <= 99
type FirstNote = Int where 1 <= it <= 200

type Place = in_text | in_figure | in_table | in_note | in_notes(FirstNote)

// Notes are on the first page, and there `length` counts those after the first.
data Pages {
  is_front: Bool,
  first: FirstPage,
  length: Length,
  is_main: Bool,
  place: Place = :in_text,
}

// Many of these could be confused with a note, a Roman numeral or each other.
const mark_pairs: List<(Text, Text)> = [
  ("t", "f"),
  ("fig", "tab"),
  ("f", "ff"),
  ("nn", "N"),
  ("x", "i"),
  ("Anno", "nt"),
  ("ábra", "表"),
]

type MarkChoice = Int where 0 <= it < mark_pairs.size

// The usual marks, and a pair that's chosen.
fn styles(shortening: Shortening, choice: MarkChoice) -> List<Style> {
  (figures, tables) = mark_pairs[choice]
  [Style { shortening }, Style { shortening, marks: Marks(figures, tables) }]
}

fn record(edit builder: Builder, term: [Str], pages: Pages) {
  last = pages.first + pages.length
  locator: Locator = if pages.is_front {
    :front_span(pages.first, last)
  } else {
    :span(pages.first, last)
  }

  page: Page = if pages.is_front { :front_page(pages.first) } else { :page(pages.first) }
  match pages.place {
    :in_text if pages.is_main => builder.add_main(term, locator)
    :in_text => builder.add(term, locator)
    :in_figure => builder.add_figure(term, locator, pages.is_main)
    :in_table => builder.add_table(term, locator, pages.is_main)
    :in_note => builder.add_note(term, page, is_main: pages.is_main)
    :in_notes(first) => {
      for number in first..=first + pages.length {
        builder.add_note(term, page, number, pages.is_main)
      }
    }
  }
}

// The line of an index that has just this term.
fn line_of(term: [Str], pages: Pages, style: Style = Style {}) -> Text {
  var builder = Builder()
  record(edit builder, term, pages)
  builder.build(word_by_word).text(style).lines()[1]
}

// Whatever follows a comma, and is a page or a range of them, with any marks, is taken for pages.
fn pages_read(line: Str, marks: Marks) -> List<Str> {
  line.split_text(", ").list()[1..].filter(item => is_range(plainly(item.trim_chars("*")), marks))
}

// A reader takes no notice of which dash a range has, or of the spaces around it.
fn plainly(item: Str) -> Text {
  var plain = ""
  for c in item.chars {
    plain.push_char(if dashes.has(c) { '-' } else { c })
  }

  plain.replace(" -", "-").replace("- ", "-")
}

fn from_to(first: Int, last: Int) -> List<Int> {
  List.filled_by(last + 1 - first, at => first + at)
}

fn is_range(text: Str, marks: Marks) -> Bool {
  is_page(text, marks) or from_to(0, text.size - 1).any(at => {
    text[at] == '-' and is_page(text[..at], marks) and is_range(text[at + 1..], marks)
  })
}

fn is_page(text: Str, marks: Marks) -> Bool {
  (numeral, spaced) = text.cut(' ')
  if is_numeral(numeral) {
    return if spaced is some(mark) { is_mark(mark, marks) } else { true }
  }

  at = text.skip(0, ascii_set("0123456789,"))
  is_number(text[..at]) and (at == text.size or is_mark(text[at..], marks))
}

// Only the standard forms are pages, so "xxxx" and "civil" aren't.
fn is_numeral(word: Str) -> Bool {
  places: List<Str> = [
    "mmm mm m",
    "cm dccc dcc dc d cd ccc cc c",
    "xc lxxx lxx lx l xl xxx xx x",
    "ix viii vii vi v iv iii ii i",
  ]
  var rest = word
  for digits in places {
    if digits.words().first_where(digit => rest.starts_with(digit)) is some(found) {
      rest = rest[found.size..]
    }
  }

  word != "" and rest == ""
}

fn is_mark(text: Str, marks: Marks) -> Bool {
  if text == marks.figures or text == marks.tables { return true }
  if text.strip_prefix("nn") is some(numbers) {
    (first, rest) = numbers.cut('-')
    return is_number(first) and rest is some(last) and is_number(last)
  }

  text is "f" | "t" | "n" or (text.starts_with("n") and is_number(text[1..]))
}

fn is_number(word: Str) -> Bool {
  word.replace(",", "").to_u64() is not none and word.trim_chars(",") == word
}

test "a line shows its own pages and no others, even if a subheading looks like pages" (
  pages: Pages,
  decoy: Pages,
  shortening: Shortening,
  choice: MarkChoice,
) {
  for style in styles(shortening, choice) { expect_own_pages(pages, decoy, style) }
}

fn expect_own_pages(pages: Pages, decoy: Pages, style: Style) {
  recorded = line_of(["war"], pages, style).trim_prefix("war, ")
  lookalike = line_of(["war"], decoy, style).trim_prefix("war, ")
  for subheading in [
    Text(lookalike),
    lookalike.replace("–", "-"),
    lookalike.replace("–", " — "),
    "{lookalike}, causes of",
  ] {
    terms: List<List<Str>> = [
      ["war", subheading],
      ["war", "at sea", subheading],
      ["war", subheading, "at sea"],
      ["war", subheading, subheading],
    ]

    for term in terms {
      line = line_of(term, pages, style)
      expect pages_read(line, style.marks) == [recorded]
      expect line.replace(": ", ", ") == "{term.join(", ")}, {recorded}"
    }
  }
}

// Every string of these pieces, from one piece up to `most` of them.
fn strings_of(pieces: [Str], most: Size) -> List<Text> {
  if most == 0 { return [] }
  rests = [Text("")] + strings_of(pieces, most - 1)
  pieces.flat_map(piece => rests.map(rest => "{piece}{rest}"))
}

fn expect_colons_where_needed(subheadings: [Text], marks: Marks) {
  pages = Pages { is_front: false, first: 7, length: 0, is_main: false }

  // One with a space to spare is tidied into another of them.
  for subheading in subheadings.filter(each => each.words().list().join(" ") == each) {
    with_comma = "war, {subheading}, 7"
    expect line_of(["war", subheading], pages, Style { marks })
      == if pages_read(with_comma, marks) == ["7"] { with_comma } else { "war: {subheading}, 7" }
  }
}

test "a fold has a colon exactly if a comma would make its subheading read as pages" {
  plain = strings_of(["1", "200", ",", "–", "-", "D"], 5)
  marked = strings_of(["4", "x", "f", "t", "n", "n3", "–", "–x ", "4 ", "F"], 4)
    + strings_of(["4", "n", "nn3", "-5", "f", "x n"], 5)
  expect_colons_where_needed(plain + marked, Marks())
}

test "with chosen marks, a fold has a colon exactly if a comma would make it read as pages" {
  (figures, tables) = mark_pairs[each(0..mark_pairs.size)]
  subheadings = strings_of(["4", "x ", "f", "nn3", "-5", "–", figures, tables], 4)
  expect_colons_where_needed(subheadings, Marks(figures, tables))
}

test "with spaced dashes, a fold has a colon exactly if a comma would make it read as pages" {
  subheadings = strings_of(["4", "x", "4nn3", "f", "fig", " ", "—", " − "], 5)
  expect_colons_where_needed(subheadings, each(Marks(), Marks(figures: "fig")))
}

fn has_colon(subheading: Str) -> Bool {
  pages = Pages { is_front: false, first: 7, length: 0, is_main: false }
  line_of(["war", subheading], pages).starts_with("war: ")
}

test "subheadings that print alike are folded alike" {
  plain =
    each("11", "xii", "1,200-1,500", "4, origin", "4 July", "2,4-D", "ix-x t", "45nn3-5", "4 t")
  for dash in dashes {
    for spaced in ["{dash}", " {dash}", "{dash} ", "\u{2009}{dash}\u{a0}", " \u{200e} {dash}"] {
      expect has_colon(plain.replace("-", spaced)) == has_colon(plain)
    }
  }

  for code in 0..0x10000 {
    if Char.of(u32(code)) is some(c) and unicode.is_default_ignorable(c) {
      expect has_colon("{c} {plain}") == has_colon(plain)
      expect has_colon("{plain} {c}") == has_colon(plain)
      expect has_colon(plain.replace(" ", " {c} ")) == has_colon(plain)
      for at in 0..=plain.size {
        expect has_colon("{plain[..at]}{c}{plain[at..]}") == has_colon(plain)
      }
    }
  }
}

test "a subheading is folded alike in the digits of any script, and with their commas" {
  style = Style { marks: Marks(figures: "fig") }
  pages = Pages { is_front: false, first: 7, length: 0, is_main: false }
  plain = each(
    "4",
    "44",
    "4,444",
    "4–4",
    "x – 4",
    "4f",
    "4fig",
    "4n4",
    "x nn4–4",
    "*4t*",
    "4, origin",
    "4D",
    "4 t",
    "4nn4",
    "4,4-D",
    "4.4",
    ",4",
  )

  joint = line_of(["war", plain], pages, style)[3..5]
  for digit in all_in("Nd") {
    for comma in commas {
      subheading = plain.replace(",4", "{comma}4").replace("4", "{digit}")
      expect line_of(["war", subheading], pages, style) == "war{joint}{subheading}, 7"
    }
  }
}

// Names one text page, figure, table or note, in words that the index doesn't use.
fn spot(is_front: Bool, page: Int, what: Str) -> Text {
  "{what} on {if is_front { "front" } else { "main" }} page {page}"
}

fn spots_given(pages: Pages) -> List<Text> {
  over = from_to(pages.first, pages.first + pages.length)
  match pages.place {
    :in_text => over.map(page => spot(pages.is_front, page, "text"))
    :in_figure => over.map(page => spot(pages.is_front, page, "figure"))
    :in_table => over.map(page => spot(pages.is_front, page, "table"))
    :in_note => [spot(pages.is_front, pages.first, "note")]
    :in_notes(first) => {
      List.filled_by(pages.length + 1, at => spot(pages.is_front, pages.first, "note {first + at}"))
    }
  }
}

fn value(number: Str) -> Int {
  if number.to_int() is some(arabic) { return arabic }
  values = number.bytes.map(c => [1, 5, 10, 50, 100, 500, 1000]["ivxlcdm".find(c) else 7])
  from_to(0, values.size - 1).sum(at => {
    if values.get(at + 1) is some(next) and next > values[at] { -values[at] } else { values[at] }
  })
}

fn spots_read(locator: Str, marks: Marks) -> List<Text> {
  is_front = not locator[0].is_digit()
  (pages, after) = unicode.split_prefix_where(locator, c => {
    if is_front { c != ' ' } else { c.is_digit() or c == '–' }
  })

  (start, rest) = pages.cut_text("–")
  end = rest else start
  first = value(start)
  last = if is_front { value(end) } else { value(start[..max(start.size - end.size, 0)] + end) }
  mark = after.trim_start()
  whats: List<Text> = match mark {
    "" => ["text"]
    "n" => ["note"]
    _ if mark == marks.figures => ["figure"]
    _ if mark == marks.tables => ["table"]
    else => {
      numbers = mark.trim_chars("n").split_text("–").map(number => value(number))
      from_to(numbers[0], numbers[numbers.size - 1]).map(number => "note {number}")
    }
  }

  from_to(first, last).flat_map(page => whats.map(what => spot(is_front, page, what)))
}

test "a line gives each recorded page, figure, table and note once, as main if it ever was" (
  drawn: List<Pages>,
  shortening: Shortening,
  choice: MarkChoice,
) {
  // Each is also tried in a crowd around page 100, where most of them meet.
  crowded =
    drawn.map(pages => Pages { ..pages, first: 97 + pages.first % 6, length: pages.length % 4 })
  for all in [drawn, crowded] {
    var builder = Builder(), given = Map<Text, Bool>()
    for pages in all {
      record(edit builder, ["war"], pages)
      for name in spots_given(pages) { given[name] = pages.is_main or given.get(name) == true }
    }

    index = builder.build(word_by_word)
    for style in styles(shortening, choice) {
      var found = Map<Text, Bool>()
      for item in index.text(style).trim_end().split_text(", ").list()[1..] {
        for name in spots_read(item.trim_chars("*"), style.marks) {
          expect not found.has(name)
          found[name] = item.starts_with("*") and item.ends_with("*")
        }
      }

      expect found == given
    }
  }
}

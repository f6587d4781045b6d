// Reads a printed line as a reader would, knowing nothing of how it was put together.

import bookindex { Builder, Locator, Shortening, Style, word_by_word }
import unicode

type FirstPage = Int where 1 <= it <= 3900
type Length = Int where 0 <= it <= 99

data Pages { is_front: Bool, first: FirstPage, length: Length, is_main: Bool }

// The line of an index that has just this term.
fn line_of(term: [Str], pages: Pages, shortening: Shortening) -> Text {
  last = pages.first + pages.length
  locator: Locator = if pages.is_front {
    :front_span(pages.first, last)
  } else {
    :span(pages.first, last)
  }

  var builder = Builder()
  if pages.is_main { builder.add_main(term, locator) } else { builder.add(term, locator) }
  builder.build(word_by_word).text(Style { shortening }).lines()[1]
}

// Whatever follows a comma, and is a number or a range of them, is taken for pages.
fn pages_read(line: Str) -> List<Str> {
  line.split_text(", ").list()[1..].filter(item => {
    item.trim_chars("*").replace("–", "-").split('-').all(end => is_number(end))
  })
}

fn is_number(word: Str) -> Bool {
  is_arabic = word.replace(",", "").to_u64() is not none and word.trim_chars(",") == word
  is_arabic or (word != "" and word.bytes.all(c => "ivxlcdm".has(c)))
}

test "a line shows its own pages and no others, even if a subheading looks like pages" (
  pages: Pages,
  decoy: Pages,
  shortening: Shortening,
) {
  recorded = line_of(["war"], pages, shortening).trim_prefix("war, ")
  lookalike = line_of(["war"], decoy, shortening).trim_prefix("war, ")
  for subheading in [Text(lookalike), lookalike.replace("–", "-"), "{lookalike}, causes of"] {
    terms: List<List<Str>> = [
      ["war", subheading],
      ["war", "at sea", subheading],
      ["war", subheading, "at sea"],
      ["war", subheading, subheading],
    ]

    for term in terms {
      line = line_of(term, pages, shortening)
      expect pages_read(line) == [recorded]
      expect line.replace(": ", ", ") == "{term.join(", ")}, {recorded}"
    }
  }
}

// Every string of these pieces, from one piece up to `most` of them.
fn strings_of(pieces: [Str], most: Size) -> List<Text> {
  if most == 0 { return [] }
  rests = [Text("")] + strings_of(pieces, most - 1)
  pieces.flat_map(piece => rests.map(rest => "{piece}{rest}"))
}

test "a fold has a colon exactly if a comma would make its subheading read as pages" {
  pages = Pages { is_front: false, first: 7, length: 0, is_main: false }
  for subheading in strings_of(["1", "200", ",", "–", "-", "D"], 5) {
    with_comma = "war, {subheading}, 7"
    expect line_of(["war", subheading], pages, :full)
      == if pages_read(with_comma) == ["7"] { with_comma } else { "war: {subheading}, 7" }
  }
}

fn has_colon(subheading: Str) -> Bool {
  pages = Pages { is_front: false, first: 7, length: 0, is_main: false }
  line_of(["war", subheading], pages, :full).starts_with("war: ")
}

test "subheadings that print alike are folded alike" {
  plain =
    each("11", "xii", "1,200-1,500", "4, origin", "4 July", "2,4-D", "ix-x t", "45nn3-5", "4 t")
  for hyphen in ["\u{2010}", "\u{2011}", "\u{2012}"] {
    expect has_colon(plain.replace("-", hyphen)) == has_colon(plain)
  }

  for code in 0..0x10000 {
    if Char.of(u32(code)) is some(c) and unicode.is_default_ignorable(c) {
      expect has_colon("{c} {plain}") == has_colon(plain)
      expect has_colon("{plain} {c}") == has_colon(plain)
      expect has_colon(plain.replace(" ", " {c} ")) == has_colon(plain)
      for at in 0..=plain.size {
        expect has_colon("{plain[..at]}{c}{plain[at..]}") == has_colon(plain)
      }
    }
  }
}

test "spellings that print alike are one term" {
  expect normalize([" rye \n\t bread ", "cafe\u{301}"]) == ["rye bread", "caf\u{e9}"]
  expect normalize(["rye{each("\u{85}", "\u{a0}", "\u{2028}")}bread"]) == ["rye bread"]
}

test "case is kept, since Turkey isn't turkey" {
  expect normalize(["Turkey", "turkey"]) == ["Turkey", "turkey"]
}

test "a term that couldn't be read is refused" {
  expect normalize([]) fails :no_heading
  expect normalize([
    "bread",
    each("", " \n", "\u{200b}", "\u{a0}", "\u{200b} \u{200b}"),
  ]) fails :blank_heading(_)
  expect normalize(["bread\u{1b}[2J"]) fails :control_character(_)
  expect normalize(["bread", each("rye\u{7f}", "rye\u{9b}2J")]) fails :control_character(_)
}

// The claims judge a heading once it's tidied, and this judges it as it was given.
test "tidying doesn't change whether a heading is accepted" (heading: Text) {
  visible = heading.chars.filter(c => not c.is_space() and not unicode.is_default_ignorable(c))
  if visible.is_empty() {
    expect normalize([heading]) fails :blank_heading(_)
  } else if visible.any(c => Int(c) is 0..=0x1f | 0x7f..=0x9f) {
    expect normalize([heading]) fails :control_character(_)
  } else {
    term = normalize([heading])
    expect normalize([term[0]]) == term
  }
}

fn spelling(heading: Str) -> Text? {
  normalize([heading])[0] catch _ { none }
}

test "a hint about where a line may break never changes a term" (before: Text, after: Text) {
  for hint in ["\u{ad}", "\u{200b}", "\u{2060}", "\u{feff}"] {
    for (left, right) in [("", ""), ("a ", " b"), ("e", "\u{301}")] {
      expect spelling("{before}{left}{hint}{right}{after}")
        == spelling("{before}{left}{right}{after}")
    }
  }
}

// What a text shows: its words, with each character taken apart into those that Unicode says look
// the same. Only hints about line breaks are left out. Joiners, variation selectors and direction
// marks are invisible too, but they change how others are drawn.
fn look(text: Str) -> Text {
  var shown = "", is_after_space = false
  for c in text.chars {
    if c.is_space() {
      is_after_space = true
    } else if Int(c) is not (0xad | 0x200b | 0x2060 | 0xfeff) {
      if is_after_space and shown != "" { shown.add(" ") }
      shown.push_char(c)
      is_after_space = false
    }
  }

  unicode.nfd(shown)
}

// Another test checks which headings are refused.
fn expect_the_same_look(heading: Str) {
  if spelling(heading) is some(tidied) { expect look(tidied) == look(heading) }
}

test "tidying loses nothing that shows, or that changes what shows" (heading: Text) {
  shapers = ['\u{200c}', '\u{200d}', '\u{200e}', '\u{200f}', '\u{fe0f}']
  expect_the_same_look(heading)
  expect_the_same_look("a{heading}{shapers.map(c => "{c}b").join("")}")
}

test "no character looks different once it's tidied, at either end of a heading or inside it" {
  set_time_limit(120s)
  for code in 0..=0x10ffff {
    if Char.of(u32(code)) is some(c) and unicode.category(c) != :control {
      heading = "{c}a{c}{c}1 {c}"
      expect look(normalize([heading])[0]) == look(heading)
    }
  }
}

// A typesetter might make a dash of "--", an ellipsis of "...", or a ligature of "ffi".
test "no three ASCII characters look different together once they're tidied" {
  set_time_limit(120s)
  printable = List.filled_by(95, at => Char(u8(32 + at)))
  for a in printable {
    heading = printable.flat_map(b => printable.map(c => "{a}{b}{c}")).join(" ")
    expect look(normalize([heading])[0]) == look(heading)
  }
}

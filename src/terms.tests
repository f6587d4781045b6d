test "spellings that print alike are one term" {
  expect normalize([" rye \n\t bread ", "cafe\u{301}"]) == ["rye bread", "caf\u{e9}"]
  expect normalize(["rye{each("\u{85}", "\u{a0}", "\u{2028}")}bread"]) == ["rye bread"]
}

test "case is kept, since Turkey isn't turkey" {
  expect normalize(["Turkey", "turkey"]) == ["Turkey", "turkey"]
}

test "a term that couldn't be read is refused" {
  expect normalize([]) fails :no_heading
  expect normalize([
    "bread",
    each("", " \n", "\u{200b}", "\u{a0}", "\u{200b} \u{200b}"),
  ]) fails :blank_heading(_)
  expect normalize(["bread\u{1b}[2J"]) fails :control_character(_)
  expect normalize(["bread", each("rye\u{7f}", "rye\u{9b}2J")]) fails :control_character(_)
}

// The claims judge a heading once it's tidied, and this judges it as it was given.
test "tidying doesn't change whether a heading is accepted" (heading: Text) {
  visible = heading.chars.filter(c => not c.is_space() and not unicode.is_default_ignorable(c))
  if visible.is_empty() {
    expect normalize([heading]) fails :blank_heading(_)
  } else if visible.any(c => Int(c) is 0..=0x1f | 0x7f..=0x9f) {
    expect normalize([heading]) fails :control_character(_)
  } else {
    term = normalize([heading])
    expect normalize([term[0]]) == term
  }
}

fn spelling(heading: Str) -> Text? {
  normalize([heading])[0] catch _ { none }
}

test "a hint about where a line may break never changes a term" (before: Text, after: Text) {
  for hint in ["\u{ad}", "\u{200b}", "\u{2060}", "\u{feff}"] {
    for (left, right) in [("", ""), ("a ", " b"), ("e", "\u{301}")] {
      expect spelling("{before}{left}{hint}{right}{after}")
        == spelling("{before}{left}{right}{after}")
    }
  }
}

// Joiners, variation selectors and direction marks are invisible, but change how others are drawn.
test "tidying loses nothing that shows, or that changes what shows" (heading: Text) {
  shapers = ['\u{200c}', '\u{200d}', '\u{200e}', '\u{200f}', '\u{fe0f}']
  given = "a{heading}{shapers.map(c => "{c}b").join("")}"
  if spelling(given) is some(tidied) {
    shown = [given, tidied].map(text => {
      unicode.nfd(text).chars
        .filter(c => shapers.has(c) or not (c.is_space() or unicode.is_default_ignorable(c)))
        .sorted()
    })

    expect shown[0] == shown[1]
  }
}

import ./ordering { sort_in }
import ./terms { Term }
import /tests/chars { all_in }

// Sorts the headings from the opposite order, and says whether they came back as they were.
fn is_in_order(headings: [Str], order: fn(Str) -> SortKey) -> Bool {
  terms: List<Term> = headings.map(heading => [Text(heading)])
  sort_in(terms.reversed(), order).map(filed => filed.term) == terms
}

test "word by word, a space comes before any letter" {
  expect is_in_order(
    ["New", "new (adjective)", "New, Arthur", "New Deal", "new-fangled", "New York", "Newark"],
    word_by_word,
  )
}

test "letter by letter, spaces don't count, but commas do" {
  expect is_in_order(["New, Zoe", "Newark", "New Deal", "news", "New York"], letter_by_letter)
}

test "case, accents and punctuation only break ties" {
  expect is_in_order(["eagle", "Éclair", "edge", ".NET", "Oboe", "O'Brien", "Odd"], word_by_word)
  expect is_in_order(["C", "C#", "C++", "c", "cab"], word_by_word)
}

test "transliterated names, and rarer letters and digits, sort like any others" {
  expect is_in_order(["Aaron", "ʿAbbasids", "Abel", "Qurʾan", "Qurtuba"], word_by_word)
  expect is_in_order(["Italy", "I\u{fe20}u\u{fe21}rii", "Ivan"], word_by_word)
  expect is_in_order(["ⲁⲛⲟⲕ", "Ⲃⲏⲥⲁ"], word_by_word)
  expect is_in_order(["૯", "૧૦"], word_by_word)
}

test "numbers go by their values" {
  expect is_in_order(["$", "0", "9", "10", "M3", "M007", "M12", "v2.9", "v2.10"], word_by_word)
}

test "a heading is under its first letter in upper case, or else under 0–9 or Symbols" {
  headings = ["éclair", "“Ode”", "3D", "&", "ωμέγα"]
  expect headings.map(heading => word_by_word(heading).letter) == ["E", "O", "0–9", "Symbols", "Ω"]
}

// The heading's place in both built-in orders.
fn places(heading: Str) -> (SortKey, SortKey) { (word_by_word(heading), letter_by_letter(heading)) }

test "a slash, a hyphen or a dash counts as a space" {
  divider = each("/", "-", "–", "—", " / ", "\u{a0}")
  expect places("input{divider}output") == places("input output")
  expect is_in_order(["input lag", "input{divider}output", "input port", "inputs"], word_by_word)
}

test "a comma or a parenthesis comes before a space, whatever is beside it" {
  qualified = each("New,Zoe", "New, Zoe", "New , Zoe", "New (Zoe)", "New(-Zoe)")
  expect is_in_order(["New", qualified, "New Age"], word_by_word)
  expect is_in_order(["New", qualified, "New Age"], letter_by_letter)
}

test "punctuation is ignored if it doesn't divide words, or is at either end" {
  expect places("ab{each(".", "'", "’", ")", ":", ";", "&", "+", "_")}c") == places("abc")
  expect places(each("(abc)", "/abc/", "-abc,")) == places("abc")
}

test "an invisible character is ignored, even inside a number" {
  invisible = each("\u{ad}", "\u{200b}", "\u{200d}", "\u{200e}", "\u{2060}", "\u{3164}", "\u{feff}")
  heading = each("M102, a bolt", "1,200", "1,2000")
  at = each(0..=heading.size)
  expect places("{heading[..at]}{invisible}{heading[at..]}") == places(heading)
}

test "no letter's case matters" {
  for c in all_in("Cased_Letter") {
    expect places("{unicode.upper_char(c)}") == places("{unicode.lower_char(c)}")
  }
}

test "no accent matters, whether it's on a letter or beside one" {
  // An iota subscript is left out, since Unicode takes one that's not composed for an iota.
  on = all_in("Inherited").filter(c => c != '\u{345}')
  for c in on + "ʹ\u{02ba}ʻʼʽʾʿˈˌː".char_list() { expect places("{c}ab{c}c") == places("abc") }
}

fn is_styled_a_to_z(c: Char) -> Bool { unicode.nfkd("{c}").bytes is [only] and only.is_letter() }

test "every styled form of A to Z counts as that letter, anywhere in a heading" {
  for c in all_in("L").filter(c => is_styled_a_to_z(c)) {
    for shape in ["_", "_ b", "a_c", "a _", "1_2", "(__)", "_\u{301}", "é_²"] {
      expect places(shape.replace("_", "{c}")) == places(shape.replace("_", unicode.nfkd("{c}")))
    }
  }
}

test "a styled character that isn't a letter from A to Z keeps its place" {
  for c in all_in(each("N", "S")).filter(c => is_styled_a_to_z(c)) {
    expect word_by_word("{c}").letter == "Symbols"
  }

  for c in "ℏℵ𝛼ᵊ𝚤ｶ".chars {
    expect word_by_word("{c}") == SortKey { letter: "{c}", key: "{c}" }
  }
}

test "a digit of any script has its value" {
  for c in all_in("Nd") {
    value = unicode.digit_value(c) else panic("not a digit")
    expect places("{c}{c} a{c}") == places("{value}{value} a{value}")
    expect places("{c},{c}{c}{c}") == places("{value}".repeat(4))
  }
}

test "any two numbers go by their values" (a: u64, b: u64) {
  expect (word_by_word("M{a} bolt").key < word_by_word("M{b} bolt").key) == (a < b)
  expect (letter_by_letter("M{a} 9").key < letter_by_letter("M00{b} 9").key) == (a < b)
}

test "any two numbers go by their values, with or without commas" (a: Size, b: Size) {
  for (before, after) in [("", ""), ("M", "x"), ("$", ", net"), ("1914, ", ".5"), ("2–", ",4-D")] {
    for first in ["{a}", a.with_commas()] {
      for second in ["{b}", b.with_commas()] {
        left = places("{before}{first}{after}")
        right = places("{before}{second}{after}")
        expect (left.0.key < right.0.key, left.1.key < right.1.key) == (a < b, a < b)
        expect (left == right) == (a == b)
      }
    }
  }
}

// In sorting order.
const digit_sets: List<Text> = ["⁰¹²³⁴⁵⁶⁷⁸⁹", "₀₁₂₃₄₅₆₇₈₉", "0123456789"]

fn written_in(set: Size, digits: Str) -> Text {
  digits.bytes.map(digit => "{digit_sets[set].char_list()[digit - '0']}").join("")
}

test "any two numbers go by whether they're raised or lowered, and then by value" (a: u64, b: u64) {
  for (before, after) in [("", ""), ("C", "H₂"), ("x ", " 9"), ("½", "½"), ("7.", ", ⁷")] {
    for first in 0..3 {
      for second in 0..3 {
        left = places("{before}{written_in(first, "{a}")}{after}")
        right = places("{before}{written_in(second, "0{b}")}{after}")
        is_less = (first, a) < (second, b)
        expect (left.0.key < right.0.key, left.1.key < right.1.key) == (is_less, is_less)
        expect (left == right) == (first == second and a == b)
      }
    }
  }
}

test "a raised or lowered number comes after a gap, and before any other sign, digit or letter" {
  number = written_in(each(0, 1), each("0", "1", "99999"))
  expect word_by_word("{number}a").letter == "Symbols"
  expect is_in_order(["x", "x, z", "x z", "x{number}"], word_by_word)
  key = word_by_word("x{number}z").key
  for c in all_in("N") + ['a', '\u{e000}'] {
    if not digit_sets[..2].any(set => set.contains("{c}")) { expect key < word_by_word("x{c}").key }
  }
}

test "a thousands comma is part of a number only if the digits around it are of one kind" {
  first = each(0..3)
  second = each(0..3)
  digits = "05678"[..each(1..=5)]
  (before, after) = (written_in(first, "12"), written_in(second, digits))
  is_joined = first == second and digits.size == 3
  expect places("x{before},{after}") == places("x{before}{if is_joined { "" } else { "(" }}{after}")
}

test "a number ends where its digits are raised or lowered, or at a gap, a comma or a point" {
  headings = ["x¹", "x¹,⁰⁰", "x¹ ⁹", "x¹.⁸", "x¹₂", "x¹0", "x²", "x₁²", "x₂", "x1²", "x1₂", "x2"]
  expect is_in_order(headings, word_by_word)
  expect is_in_order(["x¹ ⁹", "x²"], letter_by_letter)
  expect places("x¹\u{200e}²") == places("x¹²")
}

// A parenthesis divides just as a comma does, and is never part of a number.
test "a comma divides unless it has a digit before it and exactly three after it" {
  before = each("", "a", "1", "12", "123", "1234", "1 ", "1.", "1,", "1,234", "1,23", "½")
  digits = "05678"[..each(0..=5)]
  after = each("", "th", " 9", ",9", ",999", ".9", "²")
  is_joined = before.bytes.last() is some(last) and last.is_digit() and digits.size == 3
  expect places("{before},{digits}{after}")
    == places("{before.replace("1,234", "1234")}{if is_joined { "" } else { "(" }}{digits}{after}")
}

test "symbols come first, and then digits" {
  symbol = each("&", "→", "🍞", "½", "\u{e000}", "#\u{fe0f}\u{20e3}")
  filed = sort_in([["a"], ["7"], [symbol]], word_by_word)
  expect filed.map(each => each.letter) == ["Symbols", "0–9", "A"]
}

test "a fraction, or a raised or lowered digit, doesn't sort after Z" {
  filed = sort_in([["zinc"], ["1 inch"], ["½ inch"], ["¹⁴C dating"]], word_by_word)
  expect filed.map(each => each.letter) == ["Symbols", "Symbols", "0–9", "Z"]
  expect is_in_order(["CO", "CO poisoning", "CO₂", "coal"], word_by_word)
  expect is_in_order(["1 inch", "1¼ inch", "1½ inch", "2 inch"], word_by_word)
}

fn expect_a_proper_letter(heading: Str) {
  for place in [word_by_word(heading), letter_by_letter(heading)] {
    match place.letter {
      "Symbols" => expect place.key < word_by_word("0").key
      "0–9" => expect word_by_word("0").key <= place.key < word_by_word("a").key
      else => expect place.letter.char_list() is [letter] and unicode.is_letter(letter)
    }
  }
}

test "any heading is under Symbols, 0–9 or a letter" (heading: Text) {
  expect_a_proper_letter(heading)
}

test "no character that isn't a letter becomes a letter heading" {
  for c in all_in(each("M", "N", "P", "S", "Z", "Cf")) + ['\u{e000}', '\u{10ffff}'] {
    expect_a_proper_letter("{c} inch")
  }
}

test "a vowel sign sorts as part of its word" {
  expect is_in_order(["कम", "काम", "किला", "कुल"], word_by_word)
}

// Checks that a heading's characters are printed as they were given.

import bookindex { Builder, SortKey, word_by_word }
import unicode
import ./printed { shown_lines, text_lines }

test "a fraction, or a raised or lowered digit, prints as it was given" {
  var builder = Builder()
  builder.add(["CO₂"], :page(1))
  builder.add(["CO2"], :page(3))
  builder.add(["m²"], :page(5))
  builder.add(["m2"], :page(7))
  builder.add(["½ inch"], :page(9))
  expect text_lines(builder.build(word_by_word))
    == ["½ inch, 9", "CO₂, 1", "CO2, 3", "m², 5", "m2, 7"]
}

// src/terms.tests checks the tidying, and this checks the rest of the way into print.
fn expect_to_print(heading: Str) {
  var builder = Builder()
  builder.add(["a", heading], :page(1))
  builder.add(["a", heading, "b", heading], :page(2))
  builder.refer(["c"], ["a", heading, "b", heading])
  index = builder.build(_ => SortKey { letter: "All", key: "" })
  tidied = index.entries[0].term[1]
  printed = ["a, {tidied}, 1", "  b, {tidied}, 2", "c. See a, {tidied}: b, {tidied}"]
  expect text_lines(index) == printed
  expect shown_lines(index) == printed.map(line => Text(line.trim_start()))
}

test "every character of a heading is printed, in text and in HTML" {
  set_time_limit(120s)
  for block in 0..0x1100 {
    chars = List.filled_by(256, at => Char.of(u32(block * 256 + at))).filter_map(c => c)
    if chars.any(c => unicode.is_printable(c)) {
      shown = chars.filter(c => unicode.category(c) != :control)

      // One block opens three isolates and closes one. direction.tests tries those left open.
      closing = if shown.has('\u{2066}') { "\u{2069}\u{2069}" } else { "" }
      expect_to_print("a{shown.map(c => "{c}").join("")}{closing}")
    }
  }
}

test "no two ASCII characters are changed together as they're printed" {
  printable = List.filled_by(95, at => Char(u8(32 + at)))
  expect_to_print(printable.flat_map(a => printable.map(b => "{a}{b}{b}")).join(""))
}

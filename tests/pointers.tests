import bookindex { Builder, Index, Pointer, Style, word_by_word }
import ./printed { text_lines }

// Each term is written with slashes, as in "bread/rye", and gets page 1.
fn builder_with(paged: [Str], pointers: [(Str, Str)]) -> Builder {
  var builder = Builder()
  for term in paged { builder.add(term.split('/').list(), :page(1)) }
  for (from, to) in pointers { builder.refer(from.split('/').list(), to.split('/').list()) }
  builder
}

fn index_of(paged: [Str], pointers: [(Str, Str)]) -> Index {
  builder_with(paged, pointers).build(word_by_word)
}

test "an entry says See if it has nothing else, and otherwise See also" {
  expect text_lines(index_of(["a", "c/x", "c/y"], [("b", "a"), ("a", "c"), ("c", "a")]))
    == ["a, 1. See also c", "b. See a", "c. See also a", "  x, 1", "  y, 1"]
}

test "targets are listed once each, in the index's order" {
  expect text_lines(index_of(["a", "b"], [("z", "b"), ("z", "a"), ("z", "b")])).last()
    == "z. See a; b"
}

test "a chain is followed as far as the first entry with pages" {
  expect text_lines(index_of(["c", "d"], [("a", "b"), ("b", "c"), ("c", "d")]))
    == ["a. See c", "b. See c", "c, 1. See also d", "d, 1"]
}

test "a chain is followed through subentries that only point onward" {
  expect text_lines(index_of(["x", "y"], [("a", "b"), ("b/p", "x"), ("b/q", "y")]))
    == ["a. See x; y", "b", "  p. See x", "  q. See y", "x, 1", "y, 1"]
}

test "a target is named as it's printed" {
  expect text_lines(index_of(["b/x", "c/x", "c/y"], [("a", "b"), ("a", "b/x"), ("a", "c/y")]))[0]
    == "a. See b: x; c: y"
  expect text_lines(index_of(["b/p", "c/p", "c/q"], [("a", "b"), ("a", "b/p"), ("a", "c/q")]))[0]
    == "a. See b, p; c: q"
}

test "a heading with a pointer of its own keeps its lone subentry apart" {
  expect text_lines(index_of(["a/x", "b"], [("a", "b")])) == ["a. See also b", "  x, 1", "b, 1"]
}

test "pointers to terms that aren't there are all reported" {
  expect index_of(["a"], [("b", "z"), ("c", "a"), ("c", "a/z")]) fails :missing_target([
    Pointer { from: ["b"], to: ["z"] },
    Pointer { from: ["c"], to: ["a", "z"] },
  ])
}

test "pointers that only lead to one another are refused" {
  expect index_of([], [("a", "a")]) fails :circular(_)
  expect index_of([], [("a", "b"), ("b/x", "a"), ("b/y", "a")]) fails :circular(_)
  expect index_of(["z"], [("a", "b"), ("c", "z"), ("b", "a")]) fails :circular([
    Pointer { from: ["a"], to: ["b"] },
    Pointer { from: ["b"], to: ["a"] },
  ])
}

test "a pointer that only leads back to its own entry is refused" {
  expect index_of(["a"], [("a", "a")]) fails :circular(_)
  expect index_of(["a/x"], [("a/x", "a")]) fails :circular(_)
  expect index_of(["a"], [("a", "b"), ("b", "a")]) fails :circular([
    Pointer { from: ["a"], to: ["b"] },
  ])
}

test "a loop with a way out is followed to it" {
  expect text_lines(index_of(["c"], [("a", "b"), ("b", "a"), ("b", "c")]))
    == ["a. See c", "b. See c", "c, 1"]
}

fn refusal(builder: Builder) -> Text {
  _ = builder.build(word_by_word) catch e { return "{e}" }
  "accepted"
}

test "a refusal names the pointers" {
  expect refusal(builder_with([], [("a/x", "b"), ("b", "a")]))
    == "these pointers only lead round in a circle: a: x → b; b → a"
}

test "missing targets are reported before circles, and the same builder can be mended" {
  var builder =
    builder_with([], [("loaves/white", "bread/wheat"), ("cobs", "rolls"), ("rolls", "cobs")])
  expect refusal(builder)
    == "these point to terms that aren't indexed: loaves: white → bread: wheat"

  builder.add(["bread", "wheat"], :page(4))
  expect refusal(builder)
    == "these pointers only lead round in a circle: cobs → rolls; rolls → cobs"

  builder.add(["rolls"], :page(9))
  builder.add(["cobs"], :page(7))
  expect text_lines(builder.build(word_by_word)) == [
    "bread, wheat, 4",
    "cobs, 7. See also rolls",
    "loaves, white. See bread, wheat",
    "rolls, 9. See also cobs",
  ]
}

test "the caller can choose the words, and a full stop isn't doubled" {
  builder = builder_with(["a.", "ab"], [("a.", "ab"), ("ac.", "ab")])
  expect builder.build(word_by_word).text(Style { see: "Voir", see_also: "Voir aussi" })
    == "A\na., 1. Voir aussi ab\nab, 1\nac. Voir ab\n"
}

// Sorts the headings from the opposite order, and says whether they came back as they were.
fn is_in_order(headings: [Str], order: fn(Str) -> SortKey) -> Bool {
  terms: List<Term> = headings.map(heading => [Text(heading)])
  sort(terms.reversed(), order).map(filed => filed.term) == terms
}

test "word by word, a space comes before any letter" {
  expect is_in_order(
    ["New", "new (adjective)", "New, Arthur", "New Deal", "new-fangled", "New York", "Newark"],
    word_by_word,
  )
}

test "letter by letter, spaces don't count, but commas do" {
  expect is_in_order(["New, Zoe", "Newark", "New Deal", "news", "New York"], letter_by_letter)
}

test "case, accents and punctuation only break ties" {
  expect is_in_order(["eagle", "Éclair", "edge", ".NET", "Oboe", "O'Brien", "Odd"], word_by_word)
  expect is_in_order(["C", "C#", "C++", "c", "cab"], word_by_word)
}

test "numbers go by their values" {
  expect is_in_order(["$", "0", "9", "10", "M3", "M007", "M12", "v2.9", "v2.10"], word_by_word)
}

test "letter headings" {
  headings = ["éclair", "“Ode”", "3D", "&", "ωμέγα"]
  expect headings.map(heading => word_by_word(heading).letter) == ["E", "O", "0–9", "Symbols", "Ω"]
}

test "subentries stay with their heading, even if another heading has the same key" {
  terms: List<Term> = [["Turkey"], ["Turkey", "west"], ["turkey"], ["turkey", "roast"]]
  expect sort(terms.reversed(), word_by_word).map(filed => filed.term) == terms
}

test "a letter is listed once, even if the order scatters its keys" {
  filed =
    sort([["a"], ["bb"], ["c"]], heading => SortKey { letter: "{heading.size}", key: heading })
  expect filed.map(each => "{each.letter}:{each.term[0]}") == ["1:a", "1:c", "2:bb"]
}

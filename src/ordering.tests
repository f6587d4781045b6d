import ./alphabet { word_by_word }

pub fn sort_in(terms: [Term], order: fn(Str) -> SortKey) -> List<FiledTerm> {
  sort(terms, keys_of(terms, order))
}

test "subentries stay with their heading, even if another heading has the same key" {
  terms: List<Term> = [["Turkey"], ["Turkey", "west"], ["turkey"], ["turkey", "roast"]]
  expect sort_in(terms.reversed(), word_by_word).map(filed => filed.term) == terms
}

test "a letter is listed once, even if the order scatters its keys" {
  filed =
    sort_in([["a"], ["bb"], ["c"]], heading => SortKey { letter: "{heading.size}", key: heading })
  expect filed.map(each => "{each.letter}:{each.term[0]}") == ["1:a", "1:c", "2:bb"]
}

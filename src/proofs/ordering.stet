// The terms and lemmas that the proofs in ordering.stet use.

part of ordering

spec fn filed_terms(filings: [Filing]) -> [Term] { filings.map(filing => filing.term) }

spec fn has_its_levels(filing: Filing, keys: Keys) -> Bool {
  filing.levels.size == filing.term.size and every level, heading in filing.term {
    keys.get(heading) is some(found)
      and filing.levels[level].0 == found.key
      and filing.levels[level].1 == heading
  }
}

spec fn has_sorted_levels(filings: [Filing]) -> Bool {
  every j in 0..filings.size {
    every i in 0..j { not filings[j].levels < filings[i].levels }
  }
}

spec fn is_ascending(terms: [Term], keys: Keys) -> Bool {
  every j in 0..terms.size {
    every i in 0..j { precedes(terms[i], terms[j], keys) }
  }
}

// Whether this has the first position of each letter among the first `count` terms.
spec fn are_firsts(firsts: Map<Text, Int>, filed: [FiledTerm], count: Int) -> Bool {
  (every letter, first in firsts { 0 <= first < filed.size and filed[first].letter == letter })
    and every at in 0..min(count, filed.size) {
      firsts.get(filed[at].letter) is some(first) and first <= at
    }
}

// The prover can do without this, but then each user's release has a long search.
proof fn levels_are_ordered(filings: [Filing]) {
  claim is_strict_weak_order(filings, (a, b) => a.levels < b.levels)

  // This is the step that's slow to find.
  prove every a in filings {
    every b in filings {
      every c in filings { are_ordered(a, b, c) }
    }
  }
}

spec fn are_ordered(a: Filing, b: Filing, c: Filing) -> Bool {
  not (a.levels < b.levels and b.levels < a.levels)
    and (not a.levels < c.levels or a.levels < b.levels or b.levels < c.levels)
}

proof fn lower_levels_precede(a: Filing, b: Filing, keys: Keys, level: Int) {
  require has_its_levels(a, keys),
    has_its_levels(b, keys),
    a.term != b.term,
    not b.levels[..] < a.levels[..]
  require 0 <= level <= min(a.term.size, b.term.size), a.term[..level] == b.term[..level]
  decreases a.term.size - level

  claim precedes(a.term, b.term, keys)

  if level < min(a.term.size, b.term.size) and a.term[level] == b.term[level] {
    lower_levels_precede(a, b, keys, level + 1)
  }
}

proof fn sorted_levels_ascend(filings: [Filing], keys: Keys) {
  require is_distinct(filed_terms(filings)),
    every filing in filings { has_its_levels(filing, keys) }
  require has_sorted_levels(filings)

  claim is_ascending(filed_terms(filings), keys)

  prove every j in 0..filings.size {
    every i in 0..j { precedes(filings[i].term, filings[j].term, keys) }
  } by {
    lower_levels_precede(filings[i], filings[j], keys, 0)
  }
}

proof fn gathered_is_in_order(
  filed: [FiledTerm],
  scattered: [FiledTerm],
  firsts: Map<Text, Int>,
  keys: Keys,
) {
  require is_ascending(terms_of(scattered), keys), are_firsts(firsts, scattered, scattered.size)
  require is_permutation(filed, scattered)
  require every each in filed {
    each.letter == letter_of(each.term, keys) and firsts.has(each.letter)
  }

  require every j in 0..filed.size {
    every i in 0..j { firsts[filed[i].letter] <= firsts[filed[j].letter] }
  }

  require every j in 0..filed.size {
    every i in 0..j {
      if filed[i].letter == filed[j].letter { appears_before(scattered, filed[i], filed[j]) }
    }
  }

  claim is_in_order(terms_of(filed), keys)

  spec terms = terms_of(filed)
  prove every j in 0..filed.size {
    every i in 0..j {
      if filed[i].letter == filed[j].letter { precedes(filed[i].term, filed[j].term, keys) }
    }
  }

  prove every j in 0..filed.size {
    every i in 0..j {
      if filed[i].letter == filed[j].letter { filed[j - 1].letter == filed[j].letter }
    }
  }

  prove every j in 0..filed.size {
    every i in 0..j {
      if i == 0 or filed[i - 1].letter != filed[i].letter {
        precedes(filed[i].term, filed[j].term, keys)
      }
    }
  } by {
    if filed[i].letter != filed[j].letter {
      spec first = firsts[filed[i].letter]
      prove scattered.has(filed[j])
      prove first < firsts[filed[j].letter]
      prove precedes(scattered[first].term, filed[j].term, keys)
      precedes_is_transitive(filed[i].term, scattered[first].term, filed[j].term, keys)
    }
  }
}

proof fn precedes_is_transitive(a: [Text], b: [Text], c: [Text], keys: Keys) {
  claim if precedes(a, b, keys) and precedes(b, c, keys) { precedes(a, c, keys) }
}

proof fn ordered_is_grouped(terms: [Term], keys: Keys) {
  require is_in_order(terms, keys), every term in terms { term.size > 0 }

  claim is_grouped(terms)
}

// Sorts terms by any order. The built-in orders are in alphabet.stet.

part proofs/ordering

import ./terms { Term }

// Where a heading goes. Keys are compared by their code points, and `letter` is the letter heading
// that it's listed under, if it's a main heading.
pub data SortKey { letter: Text, key: Text }

pub data FiledTerm { letter: Text, term: Term }

// What an order says of each heading.
pub type Keys = Map<Text, SortKey>

pub spec fn has_keys(keys: Keys, term: [Text]) -> Bool {
  every heading in term { keys.has(heading) }
}

pub spec fn letter_of(term: Term, keys: Keys) -> [u8] {
  if term.size > 0 and keys.get(term[0]) is some(found) { found.letter } else { [] }
}

// Whether one heading has a lower key than another, or the same key and a lower spelling.
pub spec fn is_lower(a: Text, b: Text, keys: Keys) -> Bool {
  keys.get(a) is some(first)
    and keys.get(b) is some(second)
    and (first.key < second.key or (first.key == second.key and a < b))
}

// Whether b is a subentry of a, or else a has the lower heading where they first differ.
pub spec fn precedes(a: [Text], b: [Text], keys: Keys) -> Bool {
  any level in 0..b.size {
    level <= a.size
      and a[..level] == b[..level]
      and (level == a.size or is_lower(a[level], b[level], keys))
  }
}

// Whether each letter's terms are together and in order, and the letters go by their first terms.
pub spec fn is_in_order(terms: [Term], keys: Keys) -> Bool {
  every j in 0..terms.size {
    every i in 0..j {
      if letter_of(terms[i], keys) == letter_of(terms[j], keys) {
        precedes(terms[i], terms[j], keys) and not starts_letter(terms, j, keys)
      } else {
        precedes(terms[i], terms[j], keys) or not starts_letter(terms, i, keys)
      }
    }
  }
}

spec fn starts_letter(terms: [Term], at: Int, keys: Keys) -> Bool {
  not (0 < at < terms.size and letter_of(terms[at - 1], keys) == letter_of(terms[at], keys))
}

// Whether no term is there twice, and each is directly followed by all of its subentries.
pub spec fn is_grouped(terms: [Term]) -> Bool {
  every i in 0..terms.size {
    every j in 0..terms.size {
      if i != j and terms[i].is_prefix_of(terms[j]) {
        i < j and terms[i].is_prefix_of(terms[j - 1])
      }
    }
  }
}

pub spec fn is_distinct(terms: [Term]) -> Bool { terms.all_distinct(term => term) }

pub spec fn terms_of(filed: [FiledTerm]) -> [Term] { filed.map(each => each.term) }

// Asks the order about each heading just once.
pub fn keys_of(terms: [Term], order: fn(Str) -> SortKey) -> Keys {
  claim every term in terms { has_keys(result, term) }
  claim every heading, key in result { key == order(heading) }

  var keys = Keys()
  for done, term in terms {
    invariant every earlier in terms[..done] { has_keys(keys, earlier) }

    for level, heading in term {
      invariant has_keys(keys, term[..level])

      _ = keys.get_or_insert_by(heading, () => order(heading))
    }
  }

  keys
}

// Sorts terms level by level, so that each is followed by its subentries. Headings whose keys tie
// go by their spelling, so the order in which they were recorded never matters.
pub fn sort(terms: [Term], keys: Keys) -> List<FiledTerm> {
  proved require every term in terms { has_keys(keys, term) }

  claim is_permutation(terms_of(result), terms)
  claim every filed in result { filed.letter == letter_of(filed.term, keys) }
  claim if is_distinct(terms) {
    is_in_order(terms_of(result), keys) and is_grouped(terms_of(result))
  }

  var filings = terms.map(term => file(term, keys))
  prove filed_terms(filings) == terms
  sort_by_levels(edit filings)
  prove if is_distinct(terms) { is_ascending(filed_terms(filings), keys) } by {
    permutation_distinct(filed_terms(filings), terms, term => term)
    sorted_levels_ascend(filings, keys)
  }

  var filed =
    filings.map(filing => FiledTerm { letter: keys[filing.term[0]].letter, term: filing.term })
  prove terms_of(filed) == filed_terms(filings)
  prove is_permutation(terms_of(filed), terms)
  spec scattered = filed

  // An order may scatter a letter's keys. They're gathered where its first one falls, since a
  // reader would miss those under a second heading.
  firsts = first_positions(filed)
  filed.sort_by(each => firsts[each.letter])
  proof permutation_map(filed, scattered, each => each.term)
  proof permutation_transitive(terms_of(filed), terms_of(scattered), terms)
  prove if is_distinct(terms) {
    is_in_order(terms_of(filed), keys) and is_grouped(terms_of(filed))
  } by {
    gathered_is_in_order(filed, scattered, firsts, keys)
    ordered_is_grouped(terms_of(filed), keys)
  }

  filed
}

// A term while it's being sorted. Each level has a heading's key, and then its spelling.
type Filing { term: read Term, levels: List<(Str, Str)> }

fn file(term: Term, keys: Keys) -> Filing {
  proved require has_keys(keys, term)

  claim result.term == term and has_its_levels(result, keys)

  Filing { term, levels: term.map(heading => (keys[heading].key[..], heading[..])) }
}

fn sort_by_levels(edit filings: List<Filing>) {
  claim is_permutation(filings, old filings)
  claim is_permutation(filed_terms(filings), filed_terms(old filings))
  claim has_sorted_levels(filings)

  proof levels_are_ordered(filings)
  filings.sort_with((a, b) => a.levels < b.levels)
}

// Says where each letter first appears.
fn first_positions(filed: [FiledTerm]) -> Map<Text, Int> {
  claim are_firsts(result, filed, filed.size)

  var firsts = Map<Text, Int>()
  for at, each in filed {
    invariant every _, first in firsts { first < at }

    _ = firsts.get_or_insert(each.letter, at)
  }

  firsts
}

// Compares the package with a slow, plain indexer. Here a term is a word such as "ab", in which
// each letter is the heading of one level.

import bookindex { Builder, Locator, Pointer, word_by_word }
import html
import random

data Occurrence { term: Text, is_front: Bool, first: Int, last: Int, is_main: Bool }
data Book { occurrences: List<Occurrence>, pointers: List<(Text, Text)> }

const last_page = 8
const numerals: List<Text> = ["i", "ii", "iii", "iv", "v", "vi", "vii", "viii"]

fn random_term(edit rng: random.Rng) -> Text {
  var term = ""
  for level in 0..=rng.below(3) {
    term.push("abc"[rng.below(if level == 0 { 3 } else { 2 })])
  }

  term
}

fn random_book(edit rng: random.Rng) -> Book {
  var book = Book { occurrences: [], pointers: [] }
  for _ in 0..rng.below(12) {
    first = 1 + rng.below(last_page)
    book.occurrences.push(Occurrence {
      term: random_term(edit rng),
      is_front: rng.below(4) == 0,
      first,
      last: first + rng.below(last_page - first + 1),
      is_main: rng.below(3) == 0,
    })
  }

  // Most targets are chosen from the terms that exist, or few books would get past that check.
  sources = List.filled_by(rng.below(6), _ => random_term(edit rng))
  known = sources + book.occurrences.map(each => each.term)
  for from in sources {
    to = if rng.below(20) == 0 { random_term(edit rng) } else { known[rng.below(known.size)] }
    book.pointers.push((from, to[..1 + rng.below(to.size)]))
  }

  book
}

fn Book.terms(self) -> List<Text> {
  @occurrences.map(each => each.term) + @pointers.map(p => p.0)
}

fn Book.exists(self, term: Str) -> Bool { @terms().any(each => each.starts_with(term)) }

fn Book.children(self, term: Str) -> List<Text> {
  ["a", "b", "c"].map(letter => "{term}{letter}").filter(child => @exists(child))
}

// The term on whose line this one is printed.
fn Book.line_of(self, term: Str) -> Text {
  if not @terms().has(term) and @children(term) is [only] { @line_of(only) } else { term }
}

fn Book.name(self, term: Str) -> Text {
  var name = Text(term[..1])
  for size in 1..term.size {
    name.add(if @line_of(term[..size]) == term[..size] { ": " } else { ", " })
    name.add(term[size..size + 1])
  }

  name
}

// The lines at which a reader who is sent to the term first finds pages.
fn Book.follow(self, term: Str, edit seen: Set<Text>) -> List<Text> {
  if not seen.add(term) { return [] }
  if @occurrences.any(each => each.term.starts_with(term)) { return [@line_of(term)] }
  @pointers.filter(p => p.0.starts_with(term)).flat_map(p => @follow(p.1, edit seen))
}

fn Book.targets(self, pointer: (Text, Text)) -> List<Text> {
  var seen = Set<Text>()
  @follow(pointer.1, edit seen).filter(target => target != pointer.0)
}

fn Book.pages(self, term: Str) -> Text {
  var printed = ""
  for is_front in [true, false] {
    own = @occurrences.filter(each => each.term == term and each.is_front == is_front)
    pages = List.filled_by(last_page, at => {
      here = own.filter(each => each.first <= at + 1 <= each.last)
      mark = if here.is_empty() {
        "absent"
      } else if here.any(each => each.is_main) {
        "*"
      } else {
        ""
      }

      (mark, if is_front { numerals[at] } else { "{at + 1}" })
    })

    for run in pages.chunks_by(page => page.0) {
      (mark, first) = run[0]
      end = if run.size > 1 { "–{run[run.size - 1].1}" } else { "" }
      if mark != "absent" { printed.add(", {mark}{first}{end}{mark}") }
    }
  }

  printed
}

fn Book.lines(self, unfolded: Str, indent: Str) -> Text {
  term = @line_of(unfolded)
  var printed = "{indent}{headings(term[unfolded.size - 1..]).join(", ")}{@pages(term)}"
  targets = Set.of(@pointers.filter(p => p.0 == term).flat_map(p => @targets(p))).keys().sorted()
  if not targets.is_empty() {
    see = if @pages(term) == "" and @children(term).is_empty() { "See" } else { "See also" }
    printed.add(". {see} {targets.map(target => @name(target)).join("; ")}")
  }

  "{printed}\n{@children(term).map(child => @lines(child, "{indent}  ")).join("")}"
}

fn Book.text(self) -> Text {
  @children("").map(term => "{term.upper_ascii()}\n{@lines(term, "")}").join("\n")
}

fn headings(term: Str) -> List<Str> { List.filled_by(term.size, at => term[at..at + 1]) }

fn as_pointers(pairs: [(Text, Text)]) -> List<Pointer> {
  pairs.map(((from, to)) => {
    Pointer {
      from: headings(from).map(each => Text(each)),
      to: headings(to).map(each => Text(each)),
    }
  })
}

fn Book.builder(self) -> Builder {
  var builder = Builder()
  for (from, to) in @pointers { builder.refer(headings(from), headings(to)) }
  for each in @occurrences {
    locator: Locator = if each.is_front {
      :front_span(each.first, each.last)
    } else {
      :span(each.first, each.last)
    }

    if each.is_main {
      builder.add_main(headings(each.term), locator)
    } else {
      builder.add(headings(each.term), locator)
    }
  }

  builder
}

// Reads the HTML as a browser would show it, and checks that each link leads to an id.
fn shown_as_text(source: Str) -> Text {
  var shown = "", open = List<Text>(), ids = Set<Text>(), links = List<Text>()
  for token in html.tokens(source) {
    match token {
      :start(tag) => {
        if tag.name == "h2" and shown != "" { shown.add("\n\n") }
        if tag.name == "li" {
          shown.add("\n{"  ".repeat(open.count(name => name == "li"))}")
        }

        if tag.name == "strong" { shown.add("*") }
        if tag.get("id") is some(id) { expect ids.add("#{id}") }
        if tag.get("href") is some(link) { links.push(link) }
        open.push(tag.name)
      }
      :end(name) => {
        expect open.pop() == name
        if name == "strong" { shown.add("*") }
      }
      :text(text) => shown.add(text.replace("\n", ""))
      :comment(_) => {}
    }
  }

  expect open.is_empty() and links.all(link => ids.has(link))
  if shown == "" { "" } else { "{shown}\n" }
}

test "an index, or its refusal, is the plain indexer's" (seed: u32) {
  var rng = random.new(seed)
  for _ in 0..20 {
    book = random_book(edit rng)
    builder = book.builder()
    missing = book.pointers.filter(p => not book.exists(p.1))
    circular = book.pointers.filter(p => book.targets(p).is_empty())
    if not missing.is_empty() {
      expect builder.build(word_by_word) fails :missing_target(found)
        and found == as_pointers(missing)
    } else if not circular.is_empty() {
      expect builder.build(word_by_word) fails :circular(found) and found == as_pointers(circular)
    } else {
      index = builder.build(word_by_word)
      expect index.text() == book.text()
      expect shown_as_text(index.html().text()) == book.text()
    }
  }
}

test "whatever the headings, the order of recording doesn't matter" (terms: List<(Text, Text?)>) {
  var forward = Builder(), backward = Builder()
  for at, (heading, below) in terms {
    term: List<Str> = if below is some(subheading) { [heading, subheading] } else { [heading] }
    forward.add(term, :page(at + 1)) catch _ {}  // Both refuse the same terms.
  }

  for at, (heading, below) in reverse terms {
    term: List<Str> = if below is some(subheading) { [heading, subheading] } else { [heading] }
    backward.add(term, :page(at + 1)) catch _ {}
  }

  expect forward.build(word_by_word).text() == backward.build(word_by_word).text()
}

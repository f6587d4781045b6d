// Compares the package with a slow, plain indexer. Here a term is a word such as "ab", in which
// each letter stands for the heading of one level.

import bookindex {
  Builder, Locator, Marks, Page, Pointer, Shortening, SortKey, Style, letter_by_letter,
  word_by_word,
}
import html
import random

type Place = in_text | in_figure | in_table | in_note(Int?)

// A note is on its first page.
data Occurrence { term: Text, place: Place, is_front: Bool, first: Int, last: Int, is_main: Bool }

data Book {
  occurrences: List<Occurrence> = [],
  pointers: List<(Text, Text)> = [],
  spellings: List<Text>,  // the headings that a, b and c stand for
  first_page: Int,        // of the few main pages that the occurrences are on
  order: Order,
  style: Style,
}

type Order = word_by_word | letter_by_letter | longest_first | scattered_letters | all_tied

fn Order.place(self, heading: Str) -> SortKey {
  match self {
    :word_by_word => word_by_word(heading)
    :letter_by_letter => letter_by_letter(heading)
    :longest_first => SortKey { letter: "{heading.size} bytes", key: "{99 - heading.size}" }
    :scattered_letters => SortKey { letter: ["Even", "Odd"][heading.size % 2], key: heading }
    :all_tied => SortKey { letter: "All", key: "" }
  }
}

// With so few pages in each part, ranges often meet.
const page_count = 8
const numerals: List<Text> = ["i", "ii", "iii", "iv", "v", "vi", "vii", "viii"]

// Notes often meet too. These would be shortened if they were pages, or missorted as text.
const note_numbers = [9, 10, 11, 12]

// The conventions differ just after each of these.
const first_pages = [1, 6, 16, 96, 100, 106, 116, 321, 996, 1096, 12_996]

const all_spellings: List<Text> = [
  "a", "b", "Acme Inc.", "etc.", "New", "new", "New York", "Newark", "New, Arthur", "éclair", "M3",
  "M12", "3D", "<&>", "11", "1,200", "950–1,200", "2,4-D", "Help!", "“‘Why?’”", "“Ode”", "(adj.)",
  "4f", "4 t", "xii nn3–5", "4fig", "ix–x Tab", "1914 — 18", "4 – 6 mm", "１１", "३D", "שלום",
]

// Those that a reader could take for pages.
const page_like: List<Text> = ["11", "1,200", "950–1,200", "4f", "xii nn3–5", "1914 — 18", "１１"]

// Those that a reader could take for pages only if the style has this mark.
const marked: List<(Text, Text)> = [("4fig", "fig"), ("ix–x Tab", "Tab")]

const all_marks: List<Text> = ["f", "t", "fig", "Tab", "nn", "a\u{301}bra", "表", "شكل"]

// Those that end a sentence.
const sentences: List<Text> = ["Acme Inc.", "etc.", "Help!", "“‘Why?’”"]

fn random_term(edit rng: random.Rng) -> Text {
  var term = ""
  for level in 0..=rng.below(3) {
    term.push("abc"[rng.below(if level == 0 { 3 } else { 2 })])
  }

  term
}

fn random_style(edit rng: random.Rng) -> Style {
  if rng.below(6) == 0 { return Style {} }
  var marks = copy all_marks
  rng.shuffle(edit marks)
  Style {
    shortening: Shortening.all[rng.below(Shortening.all.size)],
    see: "Voir",
    see_also: "Voir aussi",
    id_prefix: ["names", "part-2", "índice & 100%"][rng.below(3)],
    marks: if rng.below(4) == 0 { Marks() } else { Marks(marks[0], marks[1]) },
  }
}

fn random_places(edit rng: random.Rng) -> List<Place> {
  match rng.below(7) {
    0 => [:in_figure]
    1 => [:in_table]
    2 => [:in_note(none)]
    3 => List.filled_by(1 + rng.below(4), _ => :in_note(note_numbers[rng.below(note_numbers.size)]))
    else => [:in_text]
  }
}

fn random_book(edit rng: random.Rng) -> Book {
  var spellings = copy all_spellings
  rng.shuffle(edit spellings)
  var book = Book {
    spellings: spellings[..3],
    first_page: first_pages[rng.below(first_pages.size)],
    order: Order.all[rng.below(Order.all.size)],
    style: random_style(edit rng),
  }

  for _ in 0..rng.below(if rng.below(2) == 0 { 12 } else { 40 }) {
    term = random_term(edit rng)
    is_front = rng.below(4) == 0
    skipped = rng.below(page_count)
    first = book.start(is_front) + skipped
    for place in random_places(edit rng) {
      last = if place is :in_note(_) { first } else { first + rng.below(page_count - skipped) }
      book.occurrences.push(Occurrence {
        term,
        place,
        is_front,
        first,
        last,
        is_main: rng.below(3) == 0,
      })
    }
  }

  // Most targets are chosen from the terms that exist, or few books would get past that check.
  sources = List.filled_by(rng.below(6), _ => random_term(edit rng))
  known = sources + book.occurrences.map(each => each.term)
  for from in sources {
    to = if rng.below(20) == 0 { random_term(edit rng) } else { known[rng.below(known.size)] }
    book.pointers.push((from, to[..1 + rng.below(to.size)]))
  }

  book
}

fn Book.start(self, is_front: Bool) -> Int {
  if is_front { 1 } else { @first_page }
}

fn Book.headings(self, term: Str) -> List<Str> { term.bytes.map(c => @spellings[c - 'a'][..]) }

fn Book.last_heading(self, term: Str) -> Text { @headings(term)[term.size - 1] }

fn Book.letter(self, term: Str) -> Text { @order.place(@headings(term)[0]).letter }

fn Book.terms(self) -> List<Text> {
  @occurrences.map(each => each.term) + @pointers.map(p => p.0)
}

fn Book.exists(self, term: Str) -> Bool { @terms().any(each => each.starts_with(term)) }

fn Book.children(self, term: Str) -> List<Text> {
  ["a", "b", "c"]
    .map(letter => "{term}{letter}")
    .filter(child => @exists(child))
    .sorted_by(child => (@order.place(@last_heading(child)).key, @last_heading(child)))
}

fn Book.letters(self) -> List<Text> { Set.of(@children("").map(term => @letter(term))).keys() }

fn Book.under(self, letter: Str) -> List<Text> {
  @children("").filter(term => @letter(term) == letter)
}

// The term on whose line this one is printed.
fn Book.line_of(self, term: Str) -> Text {
  if not @terms().has(term) and @children(term) is [only] { @line_of(only) } else { term }
}

// The terms of the lines that are printed for these terms and their subentries, in order.
fn Book.flattened(self, terms: [Text]) -> List<Text> {
  terms.flat_map(term => [@line_of(term)] + @flattened(@children(@line_of(term))))
}

fn Book.listed(self) -> List<Text> { @flattened(@letters().flat_map(letter => @under(letter))) }

fn Book.is_page_like(self, heading: Text) -> Bool {
  page_like.has(heading)
    or marked.has((heading, @style.marks.figures))
    or marked.has((heading, @style.marks.tables))
}

// What's printed for a term, and for any lone subentries that are folded into it.
fn Book.folded(self, unfolded: Str) -> Text {
  headings = @headings(@line_of(unfolded)[unfolded.size - 1..])
  headings.join(if headings[1..].any(each => @is_page_like(each)) { ": " } else { ", " })
}

fn Book.name(self, term: Str) -> Text {
  var name = @folded(term[..1])
  for size in 1..term.size {
    if @line_of(term[..size]) == term[..size] { name.add(": {@folded(term[..size + 1])}") }
  }

  name
}

// The lines at which a reader who is sent to the term first finds pages.
fn Book.follow(self, term: Str, edit seen: Set<Text>) -> List<Text> {
  if not seen.add(term) { return [] }
  if @occurrences.any(each => each.term.starts_with(term)) { return [@line_of(term)] }
  @pointers.filter(p => p.0.starts_with(term)).flat_map(p => @follow(p.1, edit seen))
}

fn Book.targets(self, pointer: (Text, Text)) -> List<Text> {
  var seen = Set<Text>()
  @follow(pointer.1, edit seen).filter(target => target != pointer.0)
}

fn Book.references(self, term: Str) -> List<Text> {
  targets = @pointers.filter(p => p.0 == term).flat_map(p => @targets(p))
  if targets.is_empty() { [] } else { @listed().filter(line => targets.has(line)) }
}

// Works out a range's second number by arithmetic, where the package compares digits.
fn shortened(first: Int, last: Int, shortening: Shortening) -> Text {
  var digits = match shortening {
    :full => return "{last}"
    :chicago if first <= 100 or first % 100 == 0 => return "{last}"
    :chicago => if first / 10 % 10 == 0 { 1 } else { 2 }
    :two_digits => 2
    :oxford => if last / 10 % 10 == 1 { 2 } else { 1 }
    :minimal => 1
  }

  while first / 10.pow(digits) != last / 10.pow(digits) { digits += 1 }
  if last < 10.pow(digits) { "{last}" } else { (last % 10.pow(digits)).zero_pad(digits) }
}

// Returns the stars for a place on one page, or none if the term isn't there.
fn stars(own: [Occurrence], place: Place, page: Int) -> Text? {
  here = own.filter(each => each.place == place and each.first <= page <= each.last)
  if here.is_empty() { none } else if here.any(each => each.is_main) { "*" } else { "" }
}

// Goes through the book a page at a time, and lists whatever starts on each.
fn Book.pages(self, term: Str) -> Text {
  var printed = ""
  for is_front in [true, false] {
    own = @occurrences.filter(each => each.term == term and each.is_front == is_front)
    space = if is_front { " " } else { "" }
    for page in @start(is_front)..@start(is_front) + page_count {
      for (place, mark) in [
        (Place.in_text, Text("")),
        (:in_figure, "{space}{@style.marks.figures}"),
        (:in_table, "{space}{@style.marks.tables}"),
      ] {
        star = stars(own, place, page) else continue
        if stars(own, place, page - 1) == star { continue }
        var last = page
        while stars(own, place, last + 1) == star { last += 1 }
        printed.add(", {star}{@label(page, last, is_front)}{mark}{star}")
      }

      start = "{@label(page, page, is_front)}{space}"
      if stars(own, :in_note(none), page) is some(star) { printed.add(", {star}{start}n{star}") }
      for number in note_numbers {
        star = stars(own, :in_note(number), page) else continue
        if stars(own, :in_note(number - 1), page) == star { continue }
        var last = number
        while stars(own, :in_note(last + 1), page) == star { last += 1 }
        mark = if last == number { "n{number}" } else { "nn{number}–{last}" }
        printed.add(", {star}{start}{mark}{star}")
      }
    }
  }

  printed
}

fn Book.label(self, first: Int, last: Int, is_front: Bool) -> Text {
  start = if is_front { numerals[first - 1] } else { "{first}" }
  end = if is_front { numerals[last - 1] } else { shortened(first, last, @style.shortening) }
  if first == last { start } else { "{start}–{end}" }
}

fn Book.lines(self, unfolded: Str, indent: Str) -> Text {
  term = @line_of(unfolded)
  var printed = "{indent}{@folded(unfolded)}{@pages(term)}"
  targets = @references(term)
  if not targets.is_empty() {
    see = if @pages(term) == "" and @children(term).is_empty() {
      @style.see
    } else {
      @style.see_also
    }

    if not sentences.any(each => printed.ends_with(each)) { printed.add(".") }
    printed.add(" {see} {targets.map(target => @name(target)).join("; ")}")
  }

  "{printed}\n{@children(term).map(child => @lines(child, "{indent}  ")).join("")}"
}

fn Book.text(self) -> Text {
  @letters()
    .map(letter => "{letter}\n{@under(letter).map(term => @lines(term, "")).join("")}")
    .join("\n")
}

// For each cross-reference in turn, the position of the entry that it names.
fn Book.links(self) -> List<Int?> {
  listed = @listed()
  listed.flat_map(term => @references(term)).map(target => listed.find(target))
}

fn Book.as_pointers(self, pairs: [(Text, Text)]) -> List<Pointer> {
  pairs.map(((from, to)) => {
    Pointer {
      from: @headings(from).map(each => Text(each)),
      to: @headings(to).map(each => Text(each)),
    }
  })
}

fn Book.builder(self) -> Builder {
  var builder = Builder()
  for (from, to) in @pointers { builder.refer(@headings(from), @headings(to)) }
  for each in @occurrences {
    locator: Locator = if each.is_front {
      :front_span(each.first, each.last)
    } else {
      :span(each.first, each.last)
    }

    page: Page = if each.is_front { :front_page(each.first) } else { :page(each.first) }
    term = @headings(each.term)
    match each.place {
      :in_text if each.is_main => builder.add_main(term, locator)
      :in_text => builder.add(term, locator)
      :in_figure => builder.add_figure(term, locator, each.is_main)
      :in_table => builder.add_table(term, locator, each.is_main)
      :in_note(number) => builder.add_note(term, page, number, each.is_main)
    }
  }

  builder
}

// Reads the HTML as a browser would. Returns the text that it shows, and for each link, the
// position of the item that it leads to.
fn browse(source: Str, id_prefix: Str) -> (Text, List<Int?>) {
  var shown = "", open = List<Text>(), ids = List<Text>(), links = List<Text>()
  for token in html.tokens(source) {
    match token {
      :start(tag) => {
        if tag.name == "h2" and shown != "" { shown.add("\n\n") }
        if tag.name == "li" {
          shown.add("\n{"  ".repeat(open.count(name => name == "li"))}")
          id = tag.get("id") else ""
          expect id.starts_with(id_prefix) and not ids.has(id)
          ids.push(id)
        }

        if tag.name == "strong" { shown.add("*") }
        if tag.get("href") is some(link) { links.push(link) }
        open.push(tag.name)
      }
      :end(name) => {
        expect open.pop() == name
        if name == "strong" { shown.add("*") }
      }
      :text(text) => shown.add(text.replace("\n", ""))
      :comment(_) => {}
    }
  }

  expect open.is_empty()
  if shown != "" { shown.add("\n") }
  (shown, links.map(link => ids.find_where(id => link.percent_decode() == "#{id}")))
}

fn Book.build(self) -> bookindex.Index { @builder().build(heading => @order.place(heading)) }

test "an index, or its refusal, is the plain indexer's" (seed: u32) {
  var rng = random.new(seed)
  for _ in 0..20 {
    book = random_book(edit rng)
    missing = book.pointers.filter(p => not book.exists(p.1))
    circular = book.pointers.filter(p => book.targets(p).is_empty())
    if not missing.is_empty() {
      expect book.build() fails :missing_target(found) and found == book.as_pointers(missing)
    } else if not circular.is_empty() {
      expect book.build() fails :circular(found) and found == book.as_pointers(circular)
    } else {
      index = book.build()
      text = book.text()
      expect index.text(book.style) == text
      expect browse(index.html(book.style).text(), book.style.id_prefix) == (text, book.links())
    }
  }
}

test "whatever the headings, the order of recording doesn't matter" (terms: List<(Text, Text?)>) {
  var forward = Builder(), backward = Builder()
  for at, (heading, below) in terms {
    term: List<Str> = if below is some(subheading) { [heading, subheading] } else { [heading] }
    forward.add(term, :page(at + 1)) catch _ {}  // Both refuse the same terms.
  }

  for at, (heading, below) in reverse terms {
    term: List<Str> = if below is some(subheading) { [heading, subheading] } else { [heading] }
    backward.add(term, :page(at + 1)) catch _ {}
  }

  expect forward.build(word_by_word).text() == backward.build(word_by_word).text()
}

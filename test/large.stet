// Indexes far more than any book has, in shapes that would stall or overflow a careless indexer.

import bookindex { Builder, Marks, Style, word_by_word }
import random

fn many_entries() {
  var builder = Builder(), rng = random.new(1)
  for count in 0..500_000 {
    term = ["part {count % 10_000}", "size {count / 10_000 % 5}"]
    builder.add([term[0], term[1]], :page(1 + rng.below(5000)))
  }

  index = builder.build(word_by_word)
  if index.text().lines().size != 60_001 { panic("the text has the wrong number of lines") }
  if index.html().text().count("<li ") != 60_000 { panic("the HTML has the wrong number of items") }
}

fn many_notes() {
  var builder = Builder()
  for count in reverse 1..=100_000 {
    builder.add_note(["one page"], :page(1), count)
    builder.add_note(["each page"], :page(count), count)
    builder.add_note(["each page"], :page(count))
    builder.add_figure(["each page"], :page(count), is_main: count % 2 == 0)
    builder.add_table(["each page"], :span(count, Int.max_value()))
  }

  index = builder.build(word_by_word)
  if index.entries[0].ranges.size != 300_001 or not index.text().ends_with(", 1nn1–100000\n") {
    panic("figures, tables or notes were merged wrongly")
  }

  if index.html().text().count("<i>") != 100_001 { panic("the HTML has the wrong number of marks") }
}

fn chosen_marks() {
  var builder = Builder()
  for count in 1..=50_000 {
    builder.add_figure(["part {count}", "{count}рис"], :page(count))
    builder.refer(["see {count}"], ["part {count}"])
  }

  long_mark = "a\u{301}".repeat(250_000)
  builder.add_table(["long", "4{long_mark}"], :page(1))
  index = builder.build(word_by_word)
  style = Style { marks: Marks(figures: "рис", tables: long_mark) }
  if index.text(style).count(": ") != 100_001 or index.html(style).text().count(": ") != 100_001 {
    panic("a subheading with a chosen mark was folded wrongly")
  }
}

fn long_chain() {
  var builder = Builder()
  for step in 0..50_000 { builder.refer(["step {step}"], ["step {step + 1}"]) }
  builder.add(["step 50000"], :span(1, Int.max_value()))
  if builder.build(word_by_word).text().count("See step 50000\n") != 50_000 {
    panic("the chain wasn't followed to its end")
  }
}

fn deep_term() {
  var builder = Builder()
  builder.add(List.filled(1000, "a"), :page(1))
  if builder.build(word_by_word).text() != "A\n{"a, ".repeat(1000)}1\n" {
    panic("the levels weren't folded")
  }
}

fn long_headings() {
  var builder = Builder()
  number = "1{",000".repeat(250_000)}"
  question = "Why?{"”".repeat(250_000)}"
  builder.add(["drill", number], :page(7))
  builder.refer([question], ["drill"])
  if builder.build(word_by_word).text()
      != "D\ndrill: {number}, 7\n\nW\n{question} See drill: {number}\n" {
    panic("a long number or a long quotation was misprinted")
  }
}

fn other_scripts() {
  var builder = Builder()
  for count in 1..=50_000 {
    builder.add_figure(["ℝ{count} שלום x²₁", "１ − {count}"], :page(count))
    builder.refer(["see {count}"], ["ℝ{count} שלום x²₁"])
  }

  long_range = "{"१ — ".repeat(250_000)}१"
  builder.add(["{"ℓ²".repeat(100_000)}{"₉\u{2067}".repeat(250_000)}", long_range], :page(1))
  printed = builder.build(word_by_word).html(Style { marks: Marks(figures: "איור") }).into_text()
  if printed.count(": ") != 100_001 { panic("a range in other digits was folded wrongly") }
  if printed.count("<bdi>") != 150_001 or printed.count("\u{2069}") != 250_000 {
    panic("right-to-left text was isolated wrongly")
  }
}

fn main() {
  many_entries()
  many_notes()
  chosen_marks()
  long_chain()
  deep_term()
  long_headings()
  other_scripts()
}

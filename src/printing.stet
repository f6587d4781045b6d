// Prints an index's entries.

import ./numbering { Shortening }
import ./outline { Entry }

pub data Style { shortening: Shortening = :full, see: Text = "See", see_also: Text = "See also" }

pub fn text(entries: [Entry], style: Style) -> Text {
  var output = ""
  for at, entry in entries {
    if starts_letter(entries, at) {
      if at > 0 { output.add("\n") }
      output.add("{entry.letter}\n")
    }

    output.add("{text_line(entries, at, style)}\n")
  }

  output
}

fn text_line(entries: [Entry], at: Size, style: Style) -> Text {
  entry = entries[at]
  var line = "  ".repeat(entry.depth) + entry.heading
  for range in entry.ranges {
    label = numbering.label(range, style.shortening)
    line.add(if range.is_main { ", *{label}*" } else { ", {label}" })
  }

  if entry.references.is_empty() { return line }
  targets = entry.references.map(target => full_name(entries, target))
  "{line}{full_stop(entry)} {see_words(entries, at, style)} {targets.join("; ")}"
}

fn starts_letter(entries: [Entry], at: Size) -> Bool {
  at == 0 or entries[at].letter != entries[at - 1].letter
}

// What goes before an entry's cross-references. A heading such as "Acme Inc." has its own.
fn full_stop(entry: Entry) -> Str {
  if entry.ranges.is_empty() and entry.heading.ends_with(".") { "" } else { "." }
}

fn see_words(entries: [Entry], at: Size, style: Style) -> Text {
  has_subentries = entries.get(at + 1) is some(next) and next.parent == at
  if has_subentries or not entries[at].ranges.is_empty() { style.see_also } else { style.see }
}

// Names an entry by the headings that a reader passes on the way to it, as in "bread: rye".
fn full_name(entries: [Entry], at: Size) -> Text {
  var headings = List<Str>(), next: Size? = at
  while next is some(position) {
    headings.push(entries[position].heading)
    next = entries[position].parent
  }

  headings.reversed().join(": ")
}

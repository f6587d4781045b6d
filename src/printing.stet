// Prints an index's entries.

import markup
import unicode
import ./direction { isolate }
import ./marks { Marks, usual_marks }
import ./numbering { Shortening }
import ./outline { Entry, is_linked }
import ./ranges { Range }

pub data Style {
  shortening: Shortening = :full,
  see: Text = "See",
  see_also: Text = "See also",
  id_prefix: Text = "index",  // starts each id in the HTML, so that two indexes can share a page
  marks: Marks = usual_marks,
}

pub fn text(entries: [Entry], style: Style) -> Text {
  proved require is_linked(entries)

  var output = ""
  for at, entry in entries {
    if starts_letter(entries, at) {
      if at > 0 { output.add("\n") }
      output.add("{entry.letter}\n")
    }

    output.add("{text_line(entries, at, style)}\n")
  }

  output
}

fn text_line(entries: [Entry], at: Size, style: Style) -> Text {
  require at < entries.size
  proved require is_linked(entries)

  entry = entries[at]
  var line = "  ".repeat(entry.depth) + entry.heading
  for range in entry.ranges { line.add(text_locator(range, style)) }

  if entry.references.is_empty() { return line }
  targets = entry.references.map(target => full_name(entries, target))
  "{line}{full_stop(entry)} {see_words(entries, at, style)} {targets.join("; ")}"
}

// A package's Html has to close each tag in the string that opens it. So this works from the last
// entry to the first, which has an entry's subentries ready before the entry itself.
pub fn html(entries: [Entry], style: Style) -> Html {
  proved require is_linked(entries)

  var subentries = entries.map(_ => List<Html>())
  var main_entries = List<Html>(), sections = List<Html>()
  for at, entry in reverse entries {
    nested: Html = if has_subentries(entries, at) {
      "\n{drain_into_list(edit subentries[at])}"
    } else {
      ""
    }

    item: Html = "<li id=\"{style.id_prefix}-{at}\">{html_line(entries, at, style)}{nested}</li>\n"
    if entry.parent is some(parent) {
      subentries[parent].push(item)
    } else {
      main_entries.push(item)
    }

    if starts_letter(entries, at) {
      list = drain_into_list(edit main_entries)
      sections.push("<section>\n<h2>{entry.letter}</h2>\n{list}</section>\n")
    }
  }

  sections.reverse()
  "<div class=\"index\">\n{sections}</div>\n"
}

fn drain_into_list(edit last_first: List<Html>) -> Html {
  var items = replace(edit last_first, [])
  items.reverse()
  "<ul>\n{items}</ul>\n"
}

fn html_line(entries: [Entry], at: Size, style: Style) -> Html {
  require at < entries.size
  proved require is_linked(entries)

  entry = entries[at]
  var parts: List<Html> = [isolate(entry.heading)]
  for range in entry.ranges { parts.push(html_locator(range, style)) }

  for count, target in entry.references {
    parts.push(
      if count > 0 {
        "; "
      } else {
        "{full_stop(entry)} <em>{see_words(entries, at, style)}</em> "
      }
    )
    parts.push("<a href=\"#{style.id_prefix}-{target}\">{isolate(full_name(entries, target))}</a>")
  }

  "{parts}"
}

// Returns a comma and a range, with a main discussion between asterisks.
fn text_locator(range: Range, style: Style) -> Text {
  var (locator, italic) = spell_out(range, style)
  if italic is some(mark) { locator.add(mark) }
  if range.is_main { ", *{locator}*" } else { ", {locator}" }
}

// Returns a comma and a range, with a main discussion in <strong>. Each shape is a single template,
// since putting it together from smaller pieces of Html takes at least a tenth longer.
fn html_locator(range: Range, style: Style) -> Html {
  (upright, italic) = spell_out(range, style)
  match (italic, range.is_main) {
    (none, false) => ", {upright}"
    (none, true) => ", <strong>{upright}</strong>"
    (some(mark), false) => ", {upright}<i>{isolate(mark)}</i>"
    (some(mark), true) => ", <strong>{upright}<i>{isolate(mark)}</i></strong>"
  }
}

// Puts a range's pages, gap and mark together. A figure's or a table's mark is returned apart from
// the rest, since it's italic in HTML.
inline fn spell_out(range: Range, style: Style) -> (Text, Text?) {
  var upright = numbering.label(range, style.shortening)
  if range.kind == :text { return (upright, none) }

  upright.add(numbering.gap(range))
  mark = numbering.mark(range.kind, style.marks)
  if range.kind is :figure | :table { return (upright, mark) }
  upright.add(mark)
  (upright, none)
}

fn has_subentries(entries: [Entry], at: Size) -> Bool {
  entries.get(at + 1) is some(next) and next.parent == at
}

fn starts_letter(entries: [Entry], at: Size) -> Bool {
  require at < entries.size

  at == 0 or entries[at].letter != entries[at - 1].letter
}

// What goes before an entry's cross-references. A heading such as "Oklahoma!" has its own.
fn full_stop(entry: Entry) -> Str {
  if entry.ranges.is_empty() and ends_sentence(entry.heading) { "" } else { "." }
}

fn ends_sentence(heading: Str) -> Bool {
  (unquoted, _) = unicode.split_suffix_where(heading, c => c is '”' | '’' | '»' | '"' | '\'')
  unquoted.bytes.last() is some('.' | '?' | '!')
}

fn see_words(entries: [Entry], at: Size, style: Style) -> Text {
  require at < entries.size

  has_more = has_subentries(entries, at) or not entries[at].ranges.is_empty()
  if has_more { style.see_also } else { style.see }
}

// Names an entry by the headings that a reader passes on the way to it, as in "bread: rye".
fn full_name(entries: [Entry], at: Size) -> Text {
  require at < entries.size
  proved require is_linked(entries)

  var headings: List<Str> = [entries[at].heading], position = at
  for climbed in 0..entries[at].depth {
    invariant 0 <= position < entries.size
      and entries[position].depth + climbed == entries[at].depth

    position = entries[position].parent else never
    headings.push(entries[position].heading)
  }

  headings.reversed().join(": ")
}

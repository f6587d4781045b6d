// Prints an index's entries.

import ./numbering { Shortening }
import ./outline { Entry }

pub data Style { shortening: Shortening = :full }

pub fn text(entries: [Entry], style: Style) -> Text {
  var output = ""
  for section in entries.chunks_by(entry => entry.letter[..]) {
    if not output.is_empty() { output.add("\n") }
    output.add("{section[0].letter}\n")
    for entry in section { output.add("{text_line(entry, style)}\n") }
  }

  output
}

fn text_line(entry: Entry, style: Style) -> Text {
  var line = "  ".repeat(entry.depth) + entry.heading
  for range in entry.ranges {
    label = numbering.label(range, style.shortening)
    line.add(if range.is_main { ", *{label}*" } else { ", {label}" })
  }

  line
}

// Keeps right-to-left text in HTML from turning round the pages beside it.

import markup
import unicode

// Returns the text as HTML, in a <bdi> if it could change the order of what's around it.
pub fn isolate(text: Str) -> Html {
  if text.is_ascii() or not text.chars.any(c => is_direction_control(c) or is_right_to_left(c)) {
    return "{text}"
  }

  "<bdi>{with_paired_isolates(text)}</bdi>"
}

const first_strong_isolate = '\u{2068}'
const end_of_isolate = '\u{2069}'

// A browser takes a <bdi> for the two controls above, so half of an isolate inside it would end it
// early or keep it open. The halves that this adds are invisible.
fn with_paired_isolates(text: Str) -> Text {
  var paired = "", open = 0
  for c in text.chars {
    if c is '\u{2066}'..='\u{2068}' {
      open += 1
    } else if c == end_of_isolate {
      if open > 0 { open -= 1 } else { paired.push_char(first_strong_isolate) }
    }

    paired.push_char(c)
  }

  for _ in 0..open { paired.push_char(end_of_isolate) }
  paired
}

// Whether it has Unicode's property Bidi_Control.
fn is_direction_control(c: Char) -> Bool {
  Int(c) is 0x61c | 0x200e | 0x200f | 0x202a..=0x202e | 0x2066..=0x2069
}

// Whether Unicode gives it the direction R or AL. The unicode package doesn't say, so this goes by
// the areas that are set aside for right-to-left scripts.
fn is_right_to_left(c: Char) -> Bool {
  Int(c) is 0x590..=0x8ff | 0xfb1d..=0xfdff | 0xfe70..=0xfefe | 0x10800..=0x10fff
      | 0x1e800..=0x1efff
    and unicode.category(c) != :nonspacing_mark
    and not is_weak_sign(c)
}

// The digits and signs in those areas that leave the pages after them as they are, such as Arabic
// digits and the Arabic comma.
fn is_weak_sign(c: Char) -> Bool {
  match Int(c) {
    0x600..=0x607 | 0x609 | 0x60a | 0x60c | 0x60e | 0x60f | 0x660..=0x66c | 0x6dd | 0x6de => true
    0x6e9 | 0x6f0..=0x6f9 | 0x7f6..=0x7f9 | 0x890 | 0x891 | 0x8e2 | 0xfb29 => true
    0xfbc3..=0xfbd2 | 0xfd3e..=0xfd4f | 0xfd90 | 0xfd91 | 0xfdc8..=0xfdef | 0xfdfd..=0xfdff => true
    0x1091f | 0x10b39..=0x10b3f | 0x10d30..=0x10d49 | 0x10d6e | 0x10e60..=0x10e7e => true
    0x10ed0..=0x10ed8 | 0x1eef0 | 0x1eef1 => true
    else => false
  }
}

import ./ranges { PageNumber }
import /tests/chars { all_in, commas, dashes }

fn body(first: PageNumber, last: PageNumber, shortening: Shortening) -> Text {
  label(Range { part: :body, first, last, is_main: false }, shortening)
}

// The rows for Chicago are the examples that its Manual of Style gives.
test body {
  7, 7, :minimal         => "7"
  321, 328, :full        => "321–328"
  3, 10, :chicago        => "3–10"
  71, 72, :chicago       => "71–72"
  96, 117, :chicago      => "96–117"
  100, 104, :chicago     => "100–104"
  1100, 1113, :chicago   => "1100–1113"
  101, 108, :chicago     => "101–8"
  808, 833, :chicago     => "808–33"
  1103, 1104, :chicago   => "1103–4"
  321, 328, :chicago     => "321–28"
  498, 532, :chicago     => "498–532"
  1087, 1089, :chicago   => "1087–89"
  1496, 1500, :chicago   => "1496–500"
  11564, 11615, :chicago => "11564–615"
  12991, 13001, :chicago => "12991–3001"
  109, 110, :chicago     => "109–10"
  110, 111, :chicago     => "110–11"
  2, 3, :two_digits      => "2–3"
  42, 45, :two_digits    => "42–45"
  101, 108, :two_digits  => "101–08"
  100, 104, :two_digits  => "100–04"
  395, 401, :two_digits  => "395–401"
  10, 12, :oxford        => "10–12"
  42, 45, :oxford        => "42–5"
  100, 104, :oxford      => "100–4"
  118, 119, :oxford      => "118–19"
  120, 121, :oxford      => "120–1"
  132, 146, :oxford      => "132–46"
  112, 115, :minimal     => "112–5"
  99, 100, :minimal      => "99–100"
  11, 111, :minimal      => "11–111"
}

// Reads a range by arithmetic, where the code compares digits.
fn last_page(printed: Str) -> Int? {
  (first, rest) = printed.cut_text("–")
  second = try rest
  if second.size >= first.size { return second.to_int() }
  start = try first.to_int()
  start - start % 10.pow(second.size) + (try second.to_int())
}

test "a shortened range reads back" (a: PageNumber, b: PageNumber, shortening: Shortening) {
  if a != b {
    expect last_page(body(min(a, b), max(a, b), shortening)) == max(a, b)
  }
}

test "every short range in a book of 1,200 pages reads back" {
  shortening = each(Shortening.all)
  for first in 1..=1200 {
    for length in [1, 2, 9, 10, 11, 99, 100] {
      expect last_page(body(first, first + length, shortening)) == first + length
    }
  }
}

test roman {
  1    => "i"
  4    => "iv"
  9    => "ix"
  14   => "xiv"
  49   => "xlix"
  94   => "xciv"
  444  => "cdxliv"
  1988 => "mcmlxxxviii"
  3999 => "mmmcmxcix"
}

test "every Roman numeral reads back" {
  for page in 1..=3999 {
    values = roman(page).bytes.map(c => [1, 5, 10, 50, 100, 500, 1000]["ivxlcdm".find(c) else 7])
    var total = 0
    for at, value in values {
      total += if values.get(at + 1) is some(next) and next > value { -value } else { value }
    }

    expect total == page
  }
}

test "front matter is never shortened" {
  range = Range { part: :front, first: 21, last: 23, is_main: false }
  expect label(range, each(Shortening.all)) == "xxi–xxiii"
}

test looks_like_pages {
  "1992"           => true
  "1914-18"        => true
  "xiv"            => true
  "4, origin"      => true
  "1,200, or more" => true
  "xii–1,200"      => true
  "4 July"         => false
  "1990s"          => false
  "3-D"            => false
  "civil"          => false
  "XIV"            => false
  "-"              => false
  "45n"            => true
  "45n3"           => true
  "xii n3"         => true
  "xii nn3-5"      => true
  "12–14t"         => true
  "ix–x f"         => true
  "4f–6"           => true
  "ix t–x"         => true
  "4f–6t"          => true
  "45n3–46n1"      => true
  "45nn3–5–46"     => true
  "44–45nn3–5"     => true
  "1,200f"         => true
  "45n1,200"       => true
  "*13f*"          => true
  "4f, shape of"   => true
  "f"              => false
  "n3"             => false
  "xf"             => false
  "x -5"           => true
  "civil t"        => false
  "4 n3"           => false
  "4ff"            => false
  "4f3"            => false
  "4fn"            => false
  "45nn"           => false
  "45nn3"          => false
  "45nn3–"         => false
  "45nn3–x"        => false
  "45nn3–5f"       => false
  "45nnn3–5"       => false
  "2nd"            => false
  "4f orbitals"    => false
}

test "every dash or minus sign makes a range, and no other character does" {
  for c in all_in("Assigned") { expect looks_like_pages("4{c}x") == dashes.has(c) }
}

test "a number has digits of any script and commas between them, but no other characters" {
  digits = Set.of(all_in("Nd"))
  for c in all_in("Assigned").filter(c => not unicode.is_default_ignorable(c)) {
    expect looks_like_pages("{c}n4") == digits.has(c)
    expect looks_like_pages("4n4{c}4") == (digits.has(c) or commas.has(c) or dashes.has(c))
  }
}

fn looks_like_pages_with(figures: Str, text: Str) -> Bool {
  looks_like_pages(text, Marks(figures, tables: "Tab"))
}

test looks_like_pages_with {
  "fig", "4fig"                  => true
  "fig", "4Tab"                  => true
  "fig", "ix–x fig"              => true
  "fig", "4fig–6Tab"             => true
  "fig", "*1,200fig*, shape of"  => true
  "fig", "4f\u{200e}ig"          => true
  "fig", "4f"                    => true
  "fig", "45nn3–5"               => true
  "fig", "45nn3–5fig"            => false
  "fig", "fig"                   => false
  "fig", "4 fig"                 => false
  "fig", "xfig"                  => false
  "fig", "4figs"                 => false
  "fig", "4tab"                  => false
  "Anno", "4Anno"                => true
  "nn", "4nn"                    => true
  "nn", "45nn3"                  => false
  "v", "x v"                     => true
  "a\u{301}bra", "4ábra"         => true
  "ábra", "4a\u{200e}\u{301}bra" => true
  "ábra", "4abra"                => false
  "\u{fa19}", "4神"              => true
}

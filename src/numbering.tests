import ./ranges { PageNumber }

fn body(first: PageNumber, last: PageNumber, shortening: Shortening) -> Text {
  label(Range { part: :body, first, last, is_main: false }, shortening)
}

// The rows for Chicago are the examples that its Manual of Style gives.
test body {
  7, 7, :minimal         => "7"
  321, 328, :full        => "321–328"
  3, 10, :chicago        => "3–10"
  71, 72, :chicago       => "71–72"
  96, 117, :chicago      => "96–117"
  100, 104, :chicago     => "100–104"
  1100, 1113, :chicago   => "1100–1113"
  101, 108, :chicago     => "101–8"
  808, 833, :chicago     => "808–33"
  1103, 1104, :chicago   => "1103–4"
  321, 328, :chicago     => "321–28"
  498, 532, :chicago     => "498–532"
  1087, 1089, :chicago   => "1087–89"
  1496, 1500, :chicago   => "1496–500"
  11564, 11615, :chicago => "11564–615"
  12991, 13001, :chicago => "12991–3001"
  109, 110, :chicago     => "109–10"
  110, 111, :chicago     => "110–11"
  2, 3, :two_digits      => "2–3"
  42, 45, :two_digits    => "42–45"
  101, 108, :two_digits  => "101–08"
  100, 104, :two_digits  => "100–04"
  395, 401, :two_digits  => "395–401"
  10, 12, :oxford        => "10–12"
  42, 45, :oxford        => "42–5"
  100, 104, :oxford      => "100–4"
  118, 119, :oxford      => "118–19"
  120, 121, :oxford      => "120–1"
  132, 146, :oxford      => "132–46"
  112, 115, :minimal     => "112–5"
  99, 100, :minimal      => "99–100"
  11, 111, :minimal      => "11–111"
}

// Reads a range by arithmetic, where the code compares digits.
fn last_page(printed: Str) -> Int? {
  (first, rest) = printed.cut_text("–")
  second = try rest
  if second.size >= first.size { return second.to_int() }
  start = try first.to_int()
  start - start % 10.pow(second.size) + (try second.to_int())
}

test "a shortened range reads back" (a: PageNumber, b: PageNumber, shortening: Shortening) {
  if a != b {
    expect last_page(body(min(a, b), max(a, b), shortening)) == max(a, b)
  }
}

test "every short range in a book of 1,200 pages reads back" {
  shortening = each(Shortening.all)
  for first in 1..=1200 {
    for length in [1, 2, 9, 10, 11, 99, 100] {
      expect last_page(body(first, first + length, shortening)) == first + length
    }
  }
}

test roman {
  1    => "i"
  4    => "iv"
  9    => "ix"
  14   => "xiv"
  49   => "xlix"
  94   => "xciv"
  444  => "cdxliv"
  1988 => "mcmlxxxviii"
  3999 => "mmmcmxcix"
}

test "every Roman numeral reads back" {
  for page in 1..=3999 {
    values = roman(page).bytes.map(c => [1, 5, 10, 50, 100, 500, 1000]["ivxlcdm".find(c) else 7])
    var total = 0
    for at, value in values {
      total += if values.get(at + 1) is some(next) and next > value { -value } else { value }
    }

    expect total == page
  }
}

test "front matter is never shortened" {
  range = Range { part: :front, first: 21, last: 23, is_main: false }
  expect label(range, each(Shortening.all)) == "xxi–xxiii"
}

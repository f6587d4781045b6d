fn refusal(figures: Str, tables: Str) -> Text {
  _ = Marks(figures, tables) catch e { return "{e}" }
  "accepted"
}

test refusal {
  "", "t"        => `the mark "" must be one or more letters`
  "f", "tab."    => "the mark tab. must be one or more letters"
  "рис.", "t"    => `the mark "рис." must be one or more letters`
  "f\u{1b}", "t" => `the mark "f\x1b" must be one or more letters`
  "f", "n"       => "the mark n is kept for notes"
  "ill", "ill"   => "the mark ill can't be for both figures and tables"
}

test "a mark that isn't chosen stays as it was" {
  expect Marks() == usual_marks
  expect Marks(figures: "fig") == Marks { figures: "fig", tables: "t" }
  expect Marks(tables: "tab") == Marks { figures: "f", tables: "tab" }
}

test "letters of any script and case, with their accents, are kept as they were given" {
  mark = each(
    "Abb",
    "F",
    "T",
    "N",
    "nn",
    "ñ",
    "рис",
    "ábra",
    "a\u{301}bra",
    "ba\u{306}\u{309}ng",
    "表",
    "\u{fa19}",
    "グラフ",
    "テーブル",
    "चित्र",
    "ตาราง",
    "شَكْل",
    "그림",
    "𐐷",
  )
  expect Marks(figures: mark).figures == mark
  expect Marks(tables: mark).tables == mark
}

test "a mark that's empty, or has anything but letters and their accents, is refused" {
  mark = each(
    "",
    "fig.",
    "see fig",
    "2",
    "<b>",
    " fig",
    "fig\n",
    "f2",
    "f*",
    "f-g",
    "Ⅻ",
    "٢",
    "´",
    "\u{301}",
    "\u{301}a",
    "a\u{20dd}",
    "f\u{ad}ig",
    "f\u{200d}",
    "t\u{fe0f}",
    "n\u{34f}",
    "\u{3164}",
  )
  expect Marks(figures: mark) fails :not_letters(named) and named == mark
  expect Marks(tables: mark) fails :not_letters(named) and named == mark
}

test "every character is accepted or refused by its Unicode category" {
  for code in 0..0x110000 {
    c = Char.of(u32(code)) else continue
    label = if unicode.is_default_ignorable(c) { "invisible" } else { unicode.category(c).label }
    expect is_letters("{c}") == label.starts_with("L")
    expect is_letters("a{c}") == (label.starts_with("L") or label is "Mn" | "Mc")
  }
}

test "a mark can't be taken from another kind" {
  expect Marks(figures: "n") fails :used_for_notes("n")
  expect Marks(tables: "n") fails :used_for_notes("n")
  expect Marks(figures: "t") fails :used_for_both("t")
  expect Marks(tables: "f") fails :used_for_both("f")
  expect Marks("ill", "ill") fails :used_for_both("ill")
  expect Marks("ábra", "a\u{301}bra") fails :used_for_both("ábra")
  expect Marks("神", "\u{fa19}") fails :used_for_both("神")
  expect refusal("t", "f") == "accepted"
}

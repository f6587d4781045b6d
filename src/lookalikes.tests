import /tests/chars { all_in, commas, dashes }

test looks_like_pages {
  "1992"           => true
  "1914-18"        => true
  "xiv"            => true
  "4, origin"      => true
  "1,200, or more" => true
  "xii–1,200"      => true
  "4 July"         => false
  "1990s"          => false
  "3-D"            => false
  "civil"          => false
  "XIV"            => false
  "-"              => false
  "45n"            => true
  "45n3"           => true
  "xii n3"         => true
  "xii nn3-5"      => true
  "12–14t"         => true
  "ix–x f"         => true
  "4f–6"           => true
  "ix t–x"         => true
  "4f–6t"          => true
  "45n3–46n1"      => true
  "45nn3–5–46"     => true
  "44–45nn3–5"     => true
  "1,200f"         => true
  "45n1,200"       => true
  "*13f*"          => true
  "4f, shape of"   => true
  "f"              => false
  "n3"             => false
  "xf"             => false
  "x  f"           => true
  "x , shape of"   => false
  "4,f"            => false
  "x -5"           => true
  "civil t"        => false
  "4 n3"           => false
  "4ff"            => false
  "4f3"            => false
  "4fn"            => false
  "45nn"           => false
  "45nn3"          => false
  "45nn3–"         => false
  "45nn3–x"        => false
  "45nn3–5f"       => false
  "45nnn3–5"       => false
  "2nd"            => false
  "4f orbitals"    => false
}

test "every dash or minus sign makes a range, and no other character does" {
  for c in all_in("Assigned") { expect looks_like_pages("4{c}x") == dashes.has(c) }
}

test "a number has digits of any script and commas between them, but no other characters" {
  digits = Set.of(all_in("Nd"))
  for c in all_in("Assigned").filter(c => not unicode.is_default_ignorable(c)) {
    expect looks_like_pages("{c}n4") == digits.has(c)
    expect looks_like_pages("4n4{c}4") == (digits.has(c) or commas.has(c) or dashes.has(c))
  }
}

fn looks_like_pages_with(figures: Str, text: Str) -> Bool {
  looks_like_pages(text, Marks(figures, tables: "Tab"))
}

test looks_like_pages_with {
  "fig", "4fig"                  => true
  "fig", "4Tab"                  => true
  "fig", "ix–x fig"              => true
  "fig", "4fig–6Tab"             => true
  "fig", "*1,200fig*, shape of"  => true
  "fig", "4f\u{200e}ig"          => true
  "fig", "4f"                    => true
  "fig", "45nn3–5"               => true
  "fig", "45nn3–5fig"            => false
  "fig", "fig"                   => false
  "fig", "4 fig"                 => false
  "fig", "xfig"                  => false
  "fig", "4figs"                 => false
  "fig", "4tab"                  => false
  "Anno", "4Anno"                => true
  "Anno", "4Anno–x"              => true
  "nn", "4nn"                    => true
  "nn", "45nn3"                  => false
  "v", "x v"                     => true
  "a\u{301}bra", "4ábra"         => true
  "ábra", "4a\u{200e}\u{301}bra" => true
  "ábra", "4abra"                => false
  "\u{fa19}", "4神"              => true
}

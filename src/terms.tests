test "spellings that print alike are one term" {
  expect normalize([" rye \n\t bread ", "cafe\u{301}"]) == ["rye bread", "caf\u{e9}"]
}

test "case is kept, since Turkey isn't turkey" {
  expect normalize(["Turkey", "turkey"]) == ["Turkey", "turkey"]
}

test "a term that couldn't be read is refused" {
  expect normalize([]) fails :no_heading
  expect normalize(["bread", each("", " \n", "\u{200b}")]) fails :blank_heading(_)
  expect normalize(["bread\u{1b}[2J"]) fails :control_character(_)
}

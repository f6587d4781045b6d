// Checks when a lone subentry is folded into its heading, and whether a comma or a colon joins
// them. read_back.tests tries far more subheadings, against a reader of its own.

import bookindex { Builder, Marks, Style, word_by_word }
import ./printed { html_lines, text_lines }

test "a lone subentry is folded into its heading, at any level" {
  var builder = Builder()
  builder.add(["bread", "rye", "dark"], :page(2))
  builder.add(["bread crumbs"], :page(3))
  builder.add(["cake", "sponge", "baking"], :page(4))
  builder.add(["cake", "sponge", "icing", "pink"], :page(5))
  expect builder.build(word_by_word).text() == """
    B
    bread, rye, dark, 2
    bread crumbs, 3

    C
    cake, sponge
      baking, 4
      icing, pink, 5

    """
}

test "a heading with pages of its own keeps its lone subentry apart" {
  var builder = Builder()
  builder.add(["bread"], :page(1))
  builder.add(["bread", "rye"], :page(2))
  expect builder.build(word_by_word).text() == "B\nbread, 1\n  rye, 2\n"
}

test "a folded subentry isn't mistaken for a page" {
  var builder = Builder()
  builder.add(["Apollo", "11"], :page(42))
  builder.add(["axes", "x"], :page(7))
  builder.refer(["astronauts"], ["Apollo"])
  expect builder.build(word_by_word).text()
    == "A\nApollo: 11, 42\nastronauts. See Apollo: 11\naxes: x, 7\n"
}

test "a folded number with a comma isn't mistaken for pages" {
  var builder = Builder()
  builder.add(["drill", "1,200"], :page(7))
  builder.add(["lathe", "1,200–1,500"], :page(8))
  builder.add(["saw", "1,200 rpm"], :page(9))
  builder.add(["weeds", "2,4-D"], :page(10))
  builder.refer(["auger"], ["drill"])
  expect text_lines(builder.build(word_by_word)) == [
    "auger. See drill: 1,200",
    "drill: 1,200, 7",
    "lathe: 1,200–1,500, 8",
    "saw, 1,200 rpm, 9",
    "weeds, 2,4-D, 10",
  ]
}

test "a folded subheading isn't mistaken for a figure, a table or a note" {
  var builder = Builder()
  builder.add(["chromosomes", "2n"], :page(5))
  builder.add(["draft", "4F"], :page(5))
  builder.add(["orbitals", "4f"], :page(5))
  builder.add(["plot", "x t"], :page(5))
  builder.add(["shaft", "fit"], :page(5))
  builder.add(["sources", "45nn3–5"], :page(5))
  builder.add(["truck", "4 t"], :page(5))
  expect text_lines(builder.build(word_by_word)) == [
    "chromosomes: 2n, 5",
    "draft, 4F, 5",
    "orbitals: 4f, 5",
    "plot: x t, 5",
    "shaft, fit, 5",
    "sources: 45nn3–5, 5",
    "truck, 4 t, 5",
  ]
}

test "a direction mark or a no-break hyphen doesn't let a folded number read as pages" {
  var builder = Builder()
  builder.add(["Apollo", "11\u{200e}"], :page(42))
  builder.add(["war", "1914\u{2011}18"], :page(7))
  expect text_lines(builder.build(word_by_word))
    == ["Apollo: 11\u{200e}, 42", "war: 1914\u{2011}18, 7"]
}

test "a folded range isn't mistaken for pages, whatever its dash and spacing" {
  var builder = Builder()
  builder.add(["war", "1914 – 18"], :page(42))
  builder.add(["truce", "1918—19"], :page(43))
  builder.add(["siege", "1941−44"], :page(44))
  builder.add(["plates", "ix - x"], :page(45))
  builder.add(["range", "4 – 6 mm"], :page(46))
  expect text_lines(builder.build(word_by_word)) == [
    "plates: ix - x, 45",
    "range, 4 – 6 mm, 46",
    "siege: 1941−44, 44",
    "truce: 1918—19, 43",
    "war: 1914 – 18, 42",
  ]
}

test "a folded number in full-width or Devanagari digits isn't mistaken for pages" {
  var builder = Builder()
  builder.add(["Apollo", "１１"], :page(42))
  builder.add(["orbitals", "４f"], :page(5))
  builder.add(["verse", "११"], :page(6))
  builder.add(["war", "１９１４–１８"], :page(7))
  builder.add(["video", "３D"], :page(8))
  builder.refer(["moon"], ["Apollo"])
  expect text_lines(builder.build(word_by_word)) == [
    "Apollo: １１, 42",
    "moon. See Apollo: １１",
    "orbitals: ４f, 5",
    "verse: ११, 6",
    "video, ３D, 8",
    "war: １９１４–１８, 7",
  ]
}

test "a folded number with a full-width or Arabic thousands comma isn't mistaken for pages" {
  var builder = Builder()
  builder.add(["drill", "１，２００"], :page(7))
  builder.add(["lathe", "١٬٢٠٠"], :page(8))
  expect text_lines(builder.build(word_by_word)) == ["drill: １，２００, 7", "lathe: ١٬٢٠٠, 8"]
}

test "a subheading with a styled numeral or mark, a tilde or two hyphens folds with a comma" {
  var builder = Builder()
  builder.add(["axis", "\u{2179}"], :page(5))
  builder.add(["orbitals", "4\u{ff46}"], :page(5))
  builder.add(["truce", "1914\u{ff5e}18"], :page(5))
  builder.add(["war", "1914--18"], :page(5))
  expect text_lines(builder.build(word_by_word))
    == ["axis, ⅹ, 5", "orbitals, 4ｆ, 5", "truce, 1914～18, 5", "war, 1914--18, 5"]
}

test "a folded subheading isn't mistaken for a page with a chosen mark, in that style alone" {
  var builder = Builder()
  builder.refer(["atoms"], ["orbitals"])
  builder.add(["orbitals", "4fig"], :page(5))
  builder.add(["plots"], :page(6))
  builder.add(["plots", "axes", "x tab"], :page(7))
  builder.add(["plots", "axes", "x tab", "scale"], :page(8))
  builder.refer(["scales"], ["plots", "axes", "x tab", "scale"])
  builder.add(["shells", "4f"], :page(9))
  index = builder.build(word_by_word)
  style = Style { marks: Marks("fig", "tab") }
  expect text_lines(index, style) == [
    "atoms. See orbitals: 4fig",
    "orbitals: 4fig, 5",
    "plots, 6",
    "  axes: x tab, 7",
    "    scale, 8",
    "scales. See plots: axes: x tab: scale",
    "shells: 4f, 9",
  ]

  expect html_lines(index, style)[0] == `atoms. <em>See</em> <a href="#index-1">orbitals: 4fig</a>`
  expect index.html(style).text().contains(">orbitals: 4fig, 5<")
  expect text_lines(index) == [
    "atoms. See orbitals, 4fig",
    "orbitals, 4fig, 5",
    "plots, 6",
    "  axes, x tab, 7",
    "    scale, 8",
    "scales. See plots: axes, x tab: scale",
    "shells: 4f, 9",
  ]
}

test "printing with a chosen mark leaves the entries folded as for f and t" {
  var builder = Builder()
  builder.refer(["atoms"], ["orbitals"])
  builder.add(["orbitals"], :page(2))
  builder.add(["orbitals", "outer", "4fig"], :page(5))
  index = builder.build(word_by_word)
  expect text_lines(index, Style { marks: Marks(figures: "fig") })
    == ["atoms. See orbitals", "orbitals, 2", "  outer: 4fig, 5"]
  expect index.entries.map(entry => entry.heading) == ["atoms", "orbitals", "outer, 4fig"]
  expect index.entries.map(entry => entry.letter) == ["A", "O", "O"]
  expect index.entries.map(entry => entry.depth) == [0, 0, 1]
  expect index.entries.map(entry => entry.parent) == [none, none, 1]
  expect index.entries.map(entry => entry.references) == [[1], [], []]
}

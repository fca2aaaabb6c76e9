import ./tests/helpers { banner_of, small }

fn big() -> Font {
  var font = Font.new("big", 3, descent: 1, rules: classic_rules)
  font.add("H", [`|  |`, `|--|`, `|  |`, ""])
  font.add("L", [`|`, `|`, `|___`, ""])
  font.add("T", [`-----`, `  |`, `  |`, ""])
  font.add("j", [` .$`, ` |`, ` |`, `_/`])
  font
}

// Shows each cell's style, which in these tests is a letter, or a dot if it has none.
fn styles(banner: Banner<Char>) -> Text {
  banner.rows.map(row => row.map(cell => "{cell.style else '.'}").join("")).join("\n")
}

fn plain(text: Str, layout: Layout) -> Banner<()> {
  render([Span { text, style: () }], [big(), small()], layout)
}

test "each stroke keeps its letter's style through an overlap" {
  spans = [
    Span { text: "L", style: Char('r') },
    Span { text: "T", style: Char('g') },
    Span { text: "j", style: Char('b') },
  ]

  banner = render(spans, [big()], Layout { width: 80 })
  expect banner.text().lines() == ["|-----. ", "|  |  |", "|__|  |", "     _/"]
  expect styles(banner).lines() == ["rgggggbb", "r..g..b", "rrrg..b", ".....bb"]
  expect banner.width() == 8 and banner.missing.is_empty()
  expect banner.runs()[2] == [
    Run { text: "|__", style: 'r' },
    Run { text: "|", style: 'g' },
    Run { text: "  ", style: none },
    Run { text: "|", style: 'b' },
  ]
}

test "the first font that fits is used" {
  expect plain("HH HH", Layout { width: 15 }).rows.size == 4
  expect plain("HH HH", Layout { width: 7, height: 8 }).text()
    == "|  |  |\n|--|--|\n|  |  |\n\n|  |  |\n|--|--|\n|  |  |\n"

  for layout in [
    Layout { width: 6 },
    Layout { width: 7, height: 7 },
    Layout { width: 14, wrap: :nowhere },
  ] {
    banner = plain("HH HH", layout)
    expect banner.choice == 1 and banner.text() == "HH HH"
  }
}

test "it fails with the last font's reason if none fits" {
  expect plain("HH HH", Layout { width: 1 }) fails :too_wide
  expect plain("HH HH", Layout { width: 4, height: 1 }) fails :too_tall(2)
  expect render([Span { text: "H", style: () }], [], Layout { width: 9 }) fails :no_font
}

expect "{NoFit.no_font}" == "there's no font to draw the text in"
expect "{NoFit.too_wide}" == "no font fits: the text is too wide"
expect "{NoFit.too_tall(2)}" == "no font fits: the text needs 2 rows"

test "no text needs no room" {
  layout = Layout { width: 0, height: 0 }
  expect plain("", layout).rows.is_empty()
  expect render(List<Span<()>>(), [], layout).width() == 0
}

test "a span's own font sits on the baseline, and stays when the others step down" {
  own = [small()]
  spans = [Span { text: "j", style: () }, Span { text: "x", style: (), fonts: own }]
  fonts = [big(), small()]
  expect render(spans, fonts, Layout { width: 4 }).text() == " . \n |\n | x\n_/"
  expect render(spans, fonts, Layout { width: 3 }).text() == "jx"
}

test "the choice counts tries, so a span's own fonts can take it past the end of the banner's" {
  var widest = Font.new("widest", 1), wide = Font.new("wide", 1)
  widest.add("a", ["aaa"])
  wide.add("a", ["aa"])
  own = [widest, wide, small()]
  spans = [Span { text: "aa", style: (), fonts: own }, Span { text: "b", style: () }]
  banner = render(spans, [small()], Layout { width: 3 })
  expect banner.text() == "aab" and banner.choice == 2
}

test "each line is only as high as its own fonts" {
  own = [small()]
  spans = [Span { text: "H ", style: () }, Span { text: "xx", style: (), fonts: own }]
  expect render(spans, [big()], Layout { width: 4 }).text() == "|  |\n|--|\n|  |\n\nxx"
}

test "a line takes all the words that fit, even if an earlier break would save rows" {
  own = [small()]
  layout = Layout { width: 9, height: 5 }
  (first, words) = (Span { text: "x ", style: (), fonts: own }, Span { text: "H H", style: () })
  expect render([first, words], [big()], layout) fails :too_tall(8)
  expect render([Span { ..first, text: "x\n" }, words], [big()], layout).rows.size == 5
}

test "a letter doesn't continue into the next span" {
  spans = [Span { text: "x", style: 1 }, Span { text: "\u{301}", style: 2 }]
  expect render(spans, [small()], Layout { width: 9 }).text() == "x?"
}

test "CR LF is one line break, but a CR that ends a span is a space" {
  spans = [Span { text: "a\r", style: () }, Span { text: "\nb", style: () }]
  expect banner_of("a\r\nb").text() == "a\nb"
  expect render(spans, [small()], Layout { width: 80 }).text() == "a \nb"
}

test "a word isn't split where its style changes" {
  spans = [Span { text: "x H", style: 1 }, Span { text: "L", style: 2 }]
  expect render(spans, [small()], Layout { width: 3 }).text() == "x\nHL"
}

test "a missing letter is shown and reported, for the font that was used" {
  banner = plain("LxL", Layout { width: 80 })
  expect banner.text() == "|   ?|\n|   ?|\n|___?|___\n"
  expect banner.choice == 0 and banner.missing == [Missing { letter: "x", font: "big" }]
  expect plain("LxL", Layout { width: 3 }).missing.is_empty()
}

test "a missing letter doesn't make the next font be tried" {
  var digits = Font.new("digits", 2)
  digits.add("1", ["|", "|"])
  banner = render([Span { text: "DOWN", style: () }], [digits, small()], Layout { width: 80 })
  expect banner.text() == "????\n????" and banner.choice == 0
  expect banner.missing == ["D", "O", "W", "N"].map(letter => Missing { letter, font: "digits" })
}

test "no rule merges a substitute away" {
  var font = Font.new("wide", 1, rules: [:overwrite])
  font.add("a", ["aa"])
  font.add("?", ["??"])
  expect render([Span { text: "axa", style: () }], [font], Layout { width: 9 }).text() == "aa??aa"
}

test "no rule merges a visible space away" {
  var font = Font.new("wide", 1, rules: [:overwrite])
  font.add("a", ["aa"])
  space = each(" ", "\t", "\u{a0}")
  font.add(space, [".."])
  spans = [Span { text: "a{space}a", style: () }]
  expect render(spans, [font], Layout { width: 9 }).text() == "aa..aa"
}

// Returns the one row of a text, in a font whose narrow letters can merge at both edges.
fn narrow(text: Str, rules: [Rule]) -> Text {
  var font = Font.new("narrow", 1, rules: rules)
  for (letter, row) in [("H", "|-|"), ("_", "__"), ("I", "||"), ("l", "|$"), (".", "$.")] {
    font.add(letter, [row])
  }

  render([Span { text, style: () }], [font], Layout { width: 80 }).text()
}

test "a narrow letter isn't merged away" {
  expect narrow("H_H", classic_rules) == "|-|_|-|"
  expect narrow("HIH", classic_rules) == "|-|||-|"
  expect narrow("HlH", classic_rules) == "|-|| |-|"
  expect narrow("H.H", [:overwrite]) == "|-| .|-|"

  // It still merges on one side, if that leaves it a stroke.
  expect narrow("H_", classic_rules) == "|-|_" and narrow("_H", classic_rules) == "_|-|"
}

test "digits hold still if their blanks are protected and no rule merges their edges" {
  (rules, widths) = each((List<Rule>(), [6, 6]), (classic_rules, [5, 6]))
  var font = Font.new("clock", 1, rules: rules, protected_blank: ' ')
  font.add("0", ["|_|"])
  font.add("1", ["  |"])
  for at, text in ["00", "01"] {
    expect render([Span { text, style: () }], [font], Layout { width: 9 }).width() == widths[at]
  }
}

fn aligned(text: Str, width: Size, align: Align) -> Text {
  plain(text, Layout { width, align }).text()
}

test aligned {
  "HHH L", 3, :left   => "HHH\nL"
  "HHH L", 3, :center => "HHH\n L"
  "HHH L", 3, :right  => "HHH\n  L"
  "L", 7, :center     => " |\n |\n |___\n"
  "L", 7, :right      => "   |\n   |\n   |___\n"
}

// Returns "LT" in a Braille font, in which the blanks are the blank Braille pattern.
fn braille(protected_blank: Char) -> Banner<Char> {
  var font = Font.new("braille", 2, protected_blank: protected_blank)
  font.add("L", ["⡇\u{2800}\u{2800}", "⣇⣀⣀"])
  font.add("T", ["⠉⢹⠉", "\u{2800}⢸\u{2800}"])
  spans = [Span { text: "L", style: Char('r') }, Span { text: "T", style: Char('g') }]
  render(spans, [font], Layout { width: 80 })
}

test "a neighbor slides into a blank Braille pattern" {
  banner = braille('$')
  expect banner.text().lines() == ["⡇ ⠉⢹⠉", "⣇⣀⣀⢸"]
  expect styles(banner).lines() == ["r.ggg", "rrrg"]
}

test "the blank Braille pattern is protected if it or a space is the protected blank" {
  banner = braille(each('\u{2800}', ' '))
  expect banner.text().lines() == ["⡇  ⠉⢹⠉", "⣇⣀⣀ ⢸ "]
  expect styles(banner).lines() == ["rrrggg", "rrrggg"]
}

test "the blank Braille pattern wipes out no stroke, and hides no missing letter" {
  var font = Font.new("braille", 1, rules: [:overwrite])
  font.add("a", ["⣿⣿"])
  font.add("b", ["\u{2800}⡇"])
  font.add("?", ["\u{2800}"])
  expect render([Span { text: "ab", style: () }], [font], Layout { width: 80 }).text() == "⣿⣿⡇"

  banner = render([Span { text: "axa", style: () }], [font], Layout { width: 80 })
  expect banner.text() == "⣿⣿?⣿⣿" and banner.missing == [Missing { letter: "x", font: "braille" }]
}

// Renders at width 4, preferring a font of two rows if `has_large` is true.
fn in_four_columns(text: Str, wrap: Wrap, has_large: Bool = false) -> Banner<()> {
  var large = Font.new("large", 2), little = Font.new("little", 1)
  for (letter, row) in [("a", "AA"), ("b", "BB"), (" ", "  ")] { large.add(letter, [row, row]) }
  for letter in ["a", "b"] { little.add(letter, [letter]) }
  fonts: List<Font> = if has_large { [large, little] } else { [little] }
  render([Span { text, style: () }], fonts, Layout { width: 4, wrap })
}

test "a line of only spaces keeps them if they fit, and is otherwise empty" {
  wrap = each(Wrap.between_words, :anywhere)
  expect in_four_columns("ab\n      \nab", wrap).text() == "ab\n\nab"
  expect in_four_columns("ab\n  \nab", wrap).text() == "ab\n  \nab"
}

expect in_four_columns("ab\n      \nab", :nowhere) fails :too_wide
expect in_four_columns("ab\n  \nab", :nowhere).text() == "ab\n  \nab"

test "a line of only spaces doesn't make a smaller font be used" {
  banner = in_four_columns("ab\n   \nab", each(Wrap.between_words, :anywhere), has_large: true)
  expect banner.choice == 0 and banner.text().lines() == ["AABB", "AABB", "", "", "AABB", "AABB"]
}

test "a line of spaces that doesn't fit is as high as the font of its first space" {
  (first, later, height) = each(([big()], [small()], 4), ([small()], [big()], 1))
  spans = [Span { text: " ", style: (), fonts: first }, Span { text: "  \n", style: () }]
  expect render(spans, later, Layout { width: 2 }).rows == List.filled(height, List<Cell<()>>())
}

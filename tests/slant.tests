// Tries fonts whose spaces slant, as a caller would. In the expected rows, a dot is a space.
import lettering {
  Banner, BoardLayout, Column, Entry, Font, Layout, Missing, Span, render, render_board,
}
import random
import ./generators { random_design, with_sliding_space }
import ./helpers { banner_of, only_style, rows }
import ./inputs { font_of }
import ./model { Dot }

fn slant(space: [Str] = ["  $", " $ ", "$  "]) -> Font {
  var font = Font.new("slant", 3)
  font.add("l", ["  /", " / ", "/  "])
  font.add(" ", space)
  font
}

test "a slanted space slides, and so does the letter after it" {
  banner = banner_of("ll ll", slant(), each(80, 7))
  expect rows(banner) == ["..//.//", ".//.//", "//.//"]
  blanks = [banner.rows[0][4], banner.rows[1][3], banner.rows[2][2]]
  expect blanks.all(cell => cell.style == only_style)
}

expect rows(banner_of("ll ll", slant(), 6)) == ["..//", ".//", "//", "..//", ".//", "//"]
expect rows(banner_of("l  l", slant())) == ["../../", "./../", "/../"]
expect rows(banner_of("l{each("\t", "\u{a0}", " \u{fe0f}")}l", slant())) == [".././", "././", "/./"]

test "other white space slides if it's drawn so, but a blank letter doesn't" {
  (letter, top) = each(("\u{2003}", "../../"), ("\u{a0}", "../../"), ("_", "../....../"))
  var font = slant()
  font.add(letter, ["  $$", " $$ ", "$$  "])
  expect rows(banner_of("l{letter}l", font))[0] == top
}

test "a slanted space shares no column with a substitute" {
  banner = banner_of("l x", slant())
  expect rows(banner) == ["../.?", "./..?", "/...?"]
  expect banner.missing == [Missing { letter: "x", font: "slant" }]
}

test "a space doesn't slide if a row has no protected blank" {
  expect rows(banner_of("ll ll", slant(["  $", "   ", "$  "])))
    == ["..//.....//", ".//.....//", "//.....//"]
}

test "a space doesn't slide if it has a stroke" {
  expect rows(banner_of("l l", slant(["  $", " $,", "$  "])))
    == ["../...../", "./...,./", "/...../"]
}

test "a slanted space shares no column with a letter of a higher font" {
  var tall = Font.new("tall", 4)
  tall.add("T", ["TTT", " T ", " T ", " T "])
  talls = [tall]
  spans = [Span { text: "T", style: 0, fonts: talls }, Span { text: " l", style: 1 }]
  expect rows(render(spans, [slant()], Layout { width: 80 }))
    == ["TTT", ".T..../", ".T.../", ".T../"]
}

test "a slanted space shares no column with a letter of a deeper font" {
  var deep = Font.new("deep", 3, descent: 1)
  deep.add("j", ["  /", " / ", "/  ", "j"])
  deeps = [deep]
  spans = [Span { text: "l ", style: 0 }, Span { text: "j", style: 1, fonts: deeps }]
  expect rows(render(spans, [slant()], Layout { width: 80 }))
    == ["../.../", "./.../", "/.../", "....j"]
}

test "a board's column is only as wide as its slanted words" {
  entry: Entry<Int> = ["ll ll", "l"].map(text => [Span { text, style: only_style }])
  board = render_board([entry], [Column {}, Column {}], [slant()], BoardLayout { width: 12 })
  expect rows(board.banner) == ["..//.//..../", ".//.//..../", "//.//..../"]
}

// This looks only at the finished banner, and knows nothing of where letters belong.
test "a space keeps its protected blanks, and its neighbors never touch" (seed: u64) {
  var rng = random.new(seed)
  fonts = List.filled_by(3, _ => {
    design = random_design(edit rng, [Dot.blank, :protected, :bar, :bar])
    font_of("any", with_sliding_space(edit rng, design))
  })

  texts = ["a", " ", "a"]
  spans = List.filled_by(3, at => Span { text: texts[at], style: at, fonts: fonts[at..at + 1] })
  banner = render(spans, [], Layout { width: 80 })
  space = render(spans[1..2], [], Layout { width: 80 })
  expect blanks_of_space(banner) == blanks_of_space(space)
  for row in banner.rows {
    left = row.find_last_where(cell => cell.style == 0) else continue
    right = row.find_where(cell => cell.style == 2) else continue
    expect right > left + 1
  }
}

fn blanks_of_space(banner: Banner<Int>) -> Int {
  banner.rows.sum(row => row.count(cell => cell.char == ' ' and cell.style == 1))
}

// A "c" can merge with an "a" only if the "b" between them hasn't. This font's space holds back the
// first "b", and each "b" holds back the next, so every "abc" after a space is a column narrower.
fn tighter_after_a_space() -> Font {
  var font = Font.new("tight", 5, rules: [:overwrite])
  font.add("a", ["     a", "       a", "", "$", ""])
  font.add("b", ["    b", "", "$$$$", "", "       $"])
  font.add("c", ["", "    c$$$", "", "$", ""])
  font.add("x", ["x", "", "", "", ""])
  font.add(" ", ["$", "$", "  $", "$", "$"])
  font
}

test "a column holds a line that's narrower than one of its words would be alone" {
  font = tighter_after_a_space()
  word = "abc".repeat(10)
  text = "x {word}"
  line = banner_of(text, font)
  expect line.width() < banner_of(word, font).width()

  layout = BoardLayout { width: each(80, line.width()) }
  board = render_board([[[Span { text, style: only_style }]]], [Column {}], [font], layout)
  expect board.banner == line and board.columns[0].width == line.width()
}

test "a column stops narrowing at a word's own width, even if a banner could wrap in less" {
  font = tighter_after_a_space()
  word = "abc".repeat(10)
  alone = banner_of(word, font).width()
  text = "x {word} {"x".repeat(20)}"
  expect banner_of(text, font, alone - 1).rows.size == 2 * font.height()

  entry: Entry<()> = [[Span { text, style: () }]]
  expect render_board([entry], [Column {}], [font], BoardLayout {
    width: alone - 1,
  }) fails :too_wide

  expect render_board([entry], [Column {}], [font], BoardLayout { width: alone }) succeeds
}

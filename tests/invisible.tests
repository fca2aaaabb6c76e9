// Tries characters that can't be seen, as a caller would.
import lettering { Banner, BoardLayout, Column, Entry, Font, Layout, Span, render, render_board }

fn one_row() -> Font {
  var font = Font.new("one row", 1)
  for letter in ["O", "K", "1"] { font.add(letter, [letter]) }
  font
}

fn banner_of(text: Str, font: Font = one_row(), width: Size = 80) -> Banner<()> {
  render([Span { text, style: () }], [font], Layout { width })
}

// Returns a text's rows, and the letters that are reported as missing.
fn drawn_and_missing(text: Str, font: Font = one_row()) -> (Text, List<Text>) {
  banner = banner_of(text, font)
  (banner.text(), banner.missing.map(missing => missing.letter))
}

test "an invisible character is neither drawn nor reported" {
  text = each("\u{feff}OK", "O\u{200b}K", "\u{200e}O\u{2060}K\u{200f}")
  expect drawn_and_missing(text) == ("OK", [])
}

test "a line doesn't wrap at a zero-width space" {
  expect banner_of("O\u{200b}K", width: 1) fails :too_wide
}

test "an entry of only an invisible character takes no rows" {
  entries: List<Entry<()>> = ["OK", "\u{feff}", "1"].map(text => [[Span { text, style: () }]])
  board = render_board(entries, [Column {}], [one_row()], BoardLayout { width: 80 })
  expect board.banner.text() == "OK\n1" and board.banner.missing.is_empty()
}

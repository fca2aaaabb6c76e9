// The fonts and shorthands that several files of tests share.
import lettering { Banner, Font, Layout, Span, render }

// Has one row, and draws ASCII's letters and digits as themselves.
pub fn small() -> Font {
  var font = Font.new("small", 1)
  for byte in u8('0')..='z' {
    letter = "{Char(byte)}"
    if byte.is_letter() or byte.is_digit() { font.add(letter, [letter]) }
  }

  font
}

pub fn large() -> Font {
  var font = Font.new("large", 2)
  font.add("a", ["AA", "AA"])
  font.add("b", ["BB", "BB"])
  font
}

// The style of the one span in `banner_of`.
pub const only_style = 7

pub fn banner_of(text: Str, font: Font = small(), width: Size = 80) -> Banner<Int> {
  render([Span { text, style: only_style }], [font], Layout { width })
}

// Returns a text's rows, and the letters that are reported as missing.
pub fn drawn_and_missing(text: Str, font: Font = small()) -> (Text, List<Text>) {
  banner = banner_of(text, font)
  (banner.text(), banner.missing.map(missing => missing.letter))
}

// Returns a banner's rows, with a dot for each space.
pub fn rows<Style: Owned>(banner: Banner<Style>) -> List<Text> {
  banner.rows.map(row => row.map(cell => "{cell.char}").join("").replace(" ", "."))
}

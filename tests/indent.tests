// Tries indents as a caller would. In the expected rows, a dot is a space.
import lettering { Align, Banner, Font, Layout, Span, Wrap, render }
import ./board { large, small }

type Color = red

fn in_red(text: Str, layout: Layout, fonts: [Font] = [small()]) -> Banner<Color> {
  render([Span { text, style: Color.red }], fonts, layout)
}

fn rows(banner: Banner<Color>) -> List<Text> {
  banner.rows.map(row => row.map(cell => "{cell.char}").join("").replace(" ", "."))
}

test "each continued line is indented alike, by blanks with no style" {
  text = "mail queue is down again"
  banner = in_red(text, Layout { width: 10, indent: 2 })
  expect rows(banner) == ["mail.queue", "..is.down", "..again"]
  expect banner.rows.map(
    row => row.map(cell => if cell.style is none { "-" } else { "r" }).join("")
  ) == ["rrrrrrrrrr", "--rrrrrrr", "--rrrrr"]
  expect rows(in_red(text, Layout { width: 10 })) == ["mail.queue", "is.down", "again"]
}

test "a line after a line break isn't indented, and its spaces don't add to the indent" {
  expect rows(in_red("aaa bbb cc\n\n dd eee f", Layout { width: 7, indent: 3 }))
    == ["aaa.bbb", "...cc", "", ".dd.eee", "...f"]
}

test "the rest of a word that's split is indented" {
  layout = Layout { width: 6, indent: 2 }
  expect rows(in_red("abcdefgh", Layout { ..layout, wrap: :anywhere })) == ["abcdef", "..gh"]
  expect in_red("abcdefgh", layout) fails :too_wide
}

test "text that's centered or right-aligned isn't indented" {
  (align, second) = each((Align.center, "..cc"), (Align.right, ".....cc"))
  expect rows(in_red("aaa bbb cc", Layout { width: 7, align, indent: 3 })) == ["aaa.bbb", second]
}

test "an indent doesn't change the font" {
  fonts = [large(), small()]
  layout = Layout { width: 5, indent: 1 }
  first = in_red("ab a", layout, fonts)
  expect first.choice == 0 and rows(first) == ["AABB", "AABB", ".AA", ".AA"]
  second = in_red("ab a", Layout { ..layout, height: 3 }, fonts)
  expect second.choice == 1 and rows(second) == ["ab.a"]
}

fn tail() -> Font {
  var font = Font.new("tail", 1, descent: 1)
  font.add("g", ["g", "j"])
  font.add("a", ["a", " "])
  font
}

test "a row with no cells gets no indent" {
  expect rows(in_red("ggg a", Layout { width: 4, indent: 1 }, [tail()])) == ["ggg", "jjj", ".a", ""]
}

fn indented(text: Str, width: Size, wrap: Wrap, indent: Size) -> Text {
  rows(in_red(text, Layout { width, wrap, indent })).join("/")
}

// A line that has no room for the whole indent moves as far as it can.
test indented {
  "aaaa bbbb", 5, :between_words, 2          => "aaaa/.bbbb"
  "aaaa bbbbb ccc dd", 5, :between_words, 2  => "aaaa/bbbbb/..ccc/..dd"
  "aaaa bb cc", 5, :between_words, 2         => "aaaa/bb.cc"
  "aaaa bb  ", 5, :between_words, 2          => "aaaa/.bb.."
  "abcdefghij", 4, :anywhere, 2              => "abcd/efgh/..ij"
  "     a", 4, :anywhere, 1                  => "..../..a"
  "aaa b", 4, :between_words, Size.largest() => "aaa/...b"
}

test "all of a line's rows move together, even if some have room to move further" {
  expect rows(in_red("gggg gaa", Layout { width: 4, indent: 3 }, [tail()]))
    == ["gggg", "jjjj", ".gaa", ".j"]
}

// Renders texts of 150,000 letters, in the shapes that would stall a layout that isn't linear.
import lettering { Font, Layout, Span }
import ../demo/fonts

const letter_count = 150_000

fn check(
  name: Str,
  text: Str,
  layout: Layout,
  height: Int,
  width: Int,
  font: Font = fonts.outline(),
) {
  start = Clock.monotonic()
  banner = lettering.render([Span { text, style: () }], [font], layout)
  Console.print("{name}: {banner.rows.size} by {banner.width()} in {Clock.monotonic() - start}")
  if banner.rows.size != height or banner.width() != width { panic("{name} has the wrong size") }
}

fn main() {
  // A 0 is five rows high, and adds six columns to the wall that it shares. So a word takes 25.
  words = "0000 ".repeat(letter_count / 5)
  check("many lines", words.trim_end(), Layout { width: 80 }, letter_count / 15 * 5, 77)
  check("indented", words.trim_end(), Layout { width: 80, indent: 2 }, letter_count / 15 * 5, 79)
  check(
    "a huge indent",
    words.trim_end(),
    Layout { width: 80, indent: Size.largest() },
    letter_count / 15 * 5,
    80,
  )
  check("one line", words, Layout { width: Size.largest() }, 5, letter_count / 5 * 26)
  check(
    "one word",
    "0".repeat(letter_count),
    Layout { width: 61, wrap: :anywhere },
    letter_count / 10 * 5,
    61,
  )
  check("one gap", "0{" ".repeat(letter_count)}0", Layout { width: 80 }, 10, 7)
  check("only spaces", " ".repeat(letter_count), Layout { width: 80 }, 5, 0)
  check(
    "lines of spaces",
    "  \n".repeat(letter_count / 3),
    Layout { width: 1 },
    letter_count / 3 * 5,
    0,
  )
  check("empty lines", "\n".repeat(letter_count), Layout { width: 80 }, letter_count * 5, 0)

  pasted = "\u{feff}0\u{fe0f}0\u{200b}00\u{200e} ".repeat(letter_count / 5)
  check("invisible characters", pasted, Layout { width: 80 }, letter_count / 15 * 5, 78)

  // Each slanted letter or space adds one column to the first one's three.
  var slant = Font.new("slant", 3)
  slant.add("l", ["  /", " / ", "/  "])
  slant.add(" ", ["  $", " $ ", "$  "])
  slanted = "llll ".repeat(letter_count / 5)
  check("slanted lines", slanted.trim_end(), Layout { width: 76 }, letter_count / 75 * 3, 76, slant)
  check("one slanted line", slanted, Layout { width: Size.largest() }, 3, letter_count + 2, slant)
}

// Tries characters that can't be seen, as a caller would.
import lettering { BoardLayout, Column, Entry, Font, Layout, Span, Wrap, render, render_board }
import random
import ./helpers { banner_of, drawn_and_missing, small }

test "an invisible character is neither drawn nor reported" {
  text = each("\u{feff}OK", "O\u{200b}K", "\u{200e}O\u{2060}K\u{200f}")
  expect drawn_and_missing(text) == ("OK", [])
}

test "a line doesn't wrap at a zero-width space" {
  expect banner_of("O\u{200b}K", width: 1) fails :too_wide
}

test "an entry of only an invisible character takes no rows" {
  entries: List<Entry<()>> = ["OK", "\u{feff}", "1"].map(text => [[Span { text, style: () }]])
  board = render_board(entries, [Column {}], [small()], BoardLayout { width: 80 })
  expect board.banner.text() == "OK\n1" and board.banner.missing.is_empty()
}

const invisible: List<Text> = ["\u{200b}", "\u{200e}", "\u{200f}", "\u{2060}", "\u{feff}"]

// Most of these are letters of several characters, which an invisible one could cut in two.
const pieces: List<Text> = ["O", " ", " ", "\n", "\r\n", "e\u{301}", "👩‍👧", "🇳🇿", "1\u{fe0f}", "%"]

// Returns a font that has even the invisible characters, and then a smaller one that doesn't.
fn two_fonts() -> List<Font> {
  var large = Font.new("large", 2, rules: [:equal])
  for letter in invisible + ["O", "e", "é", "👩‍👧", "🇳🇿"] {
    large.add(letter, ["|{letter.size}|", "|_|"])
  }

  [large, small()]
}

fn sprinkled(edit rng: random.Rng, text: Str) -> Text {
  (text.char_list().map(char => "{char}") + [""])
    .map(char => List.filled_by(rng.below(3), _ => invisible[rng.below(5)]).join("") + char)
    .join("")
}

// Returns the banner of four spans and a board of them, or else why there's none.
fn outcomes(texts: [Text], width: Size, wrap: Wrap) -> (Text, Text) {
  fonts = two_fonts()
  spans = List.filled_by(4, at => Span { text: texts[at], style: at })
  entries: List<Entry<Int>> = [[spans[..2], spans[2..3]], [spans[3..]]]
  columns = [Column { wrap }, Column { wrap, align: :right }]
  banner = "{render(spans, fonts, Layout { width, wrap, indent: 1 })}" catch reason { "{reason}" }
  board = "{render_board(entries, columns, fonts, BoardLayout { width, entry_gap: 1 })}" catch reason {
    "{reason}"
  }

  (banner, board)
}

test "invisible characters change no banner or board, wherever they are" (seed: u64, wrap: Wrap) {
  var rng = random.new(seed)
  texts = List.filled_by(4, _ => {
    List.filled_by(rng.below(5), _ => pieces[rng.below(pieces.size)]).join("")
  })

  width = rng.below(20)
  expect outcomes(texts.map(text => sprinkled(edit rng, text)), width, wrap)
    == outcomes(texts, width, wrap)
}

test "every other character is a letter" {
  font = small()
  (first, end) = each((0, 0x3100), (0xfe00, 0x10000), (0xe0000, 0xe0200))
  for code in first..end {
    text = "{try Char.of(u32(code))}"
    expect banner_of(text, font).rows.is_empty() == invisible.has(text)
  }
}

test "a letter with a variation selector is drawn as it is without one" {
  expect drawn_and_missing(each("1\u{fe0f}", "1\u{fe0e}")) == ("1", [])
}

test "a letter that the font lacks either way is reported with its variation selector" {
  expect drawn_and_missing("%\u{fe0f}") == ("?", ["%\u{fe0f}"])
}

test "a font's own drawing of a letter with a variation selector comes first" {
  var font = small()
  font.add("1\u{fe0f}", ["#"])
  expect drawn_and_missing("11\u{fe0f}", font) == ("1#", [])
}

// A font has a letter by the name `composed`, and reports it by that too.
table Base   | text: Str  | composed: Str {
  digit      | "1"        | "1"
  question   | "?"        | "?"
  accented   | "\u{e9}"   | "\u{e9}"
  decomposed | "e\u{301}" | "\u{e9}"
  joined     | "👩‍👧"       | "👩‍👧"
}

table Suffix     | text: Str  | is_selector: Bool {
  text_style     | "\u{fe0e}" | true
  emoji_style    | "\u{fe0f}" | true
  other_selector | "\u{fe0d}" | false
  keycap         | "\u{20e3}" | false
  joiner         | "\u{200d}" | false
}

test "a letter has its own drawing, or else the one without its last U+FE0E or U+FE0F" {
  (base, first, second) = (each(Base.all), each(Suffix.all), each(Suffix.all))
  endings: List<Text> = ["", first.text, first.text + second.text]
  is_drawn = [each(false, true), each(false, true), each(false, true)]
  var font = Font.new("some", 1)
  font.add("\u{fffd}", ["#"])
  for at, ending in endings {
    if is_drawn[at] { font.add(base.composed + ending, ["{at}"]) }
  }

  for (at, last) in [(1, first), (2, second)] {
    letter = base.text + endings[at]
    expected: (Text, List<Text>) = if is_drawn[at] {
      ("{at}", [])
    } else if last.is_selector and is_drawn[at - 1] {
      ("{at - 1}", [])
    } else {
      ("#", [base.composed + endings[at]])
    }

    expect drawn_and_missing(letter, font) == expected and font.has(letter) == expected.1.is_empty()
  }
}

test "a variation selector with no letter before it is missing" {
  expect drawn_and_missing("\u{fe0f}O") == ("?O", ["\u{fe0f}"])
}

test "a space with a variation selector is drawn as a space, but a line doesn't wrap there" {
  text = "O{each(" ", "\u{a0}")}\u{fe0f}K"
  expect drawn_and_missing(text) == ("O K", [])
  expect banner_of(text, width: 2) fails :too_wide
}

// Tries indents as a caller would. In the expected rows, a dot is a space.
import lettering {
  Align, Banner, BoardLayout, Cell, Column, Entry, Font, Layout, Missing, NoFit, Place, Span, Wrap,
  render, render_board,
}
import random
import ./helpers { large, rows, small }

type Color = red

fn in_red(text: Str, layout: Layout, fonts: [Font] = [small()]) -> Banner<Color> {
  render([Span { text, style: Color.red }], fonts, layout)
}

test "each continued line is indented alike, by blanks with no style" {
  text = "mail queue is down again"
  banner = in_red(text, Layout { width: 10, indent: 2 })
  expect rows(banner) == ["mail.queue", "..is.down", "..again"]
  expect banner.rows.map(
    row => row.map(cell => if cell.style is none { "-" } else { "r" }).join("")
  ) == ["rrrrrrrrrr", "--rrrrrrr", "--rrrrr"]
  expect rows(in_red(text, Layout { width: 10 })) == ["mail.queue", "is.down", "again"]
}

test "a line after a line break isn't indented, and its spaces don't add to the indent" {
  expect rows(in_red("aaa bbb cc\n\n dd eee f", Layout { width: 7, indent: 3 }))
    == ["aaa.bbb", "...cc", "", ".dd.eee", "...f"]
}

test "the rest of a word that's split is indented" {
  layout = Layout { width: 6, indent: 2 }
  expect rows(in_red("abcdefgh", Layout { ..layout, wrap: :anywhere })) == ["abcdef", "..gh"]
  expect in_red("abcdefgh", layout) fails :too_wide
}

test "text that's centered or right-aligned isn't indented" {
  (align, second) = each((Align.center, "..cc"), (Align.right, ".....cc"))
  expect rows(in_red("aaa bbb cc", Layout { width: 7, align, indent: 3 })) == ["aaa.bbb", second]
}

test "an indent doesn't change the font" {
  fonts = [large(), small()]
  layout = Layout { width: 5, indent: 1 }
  first = in_red("ab a", layout, fonts)
  expect first.choice == 0 and rows(first) == ["AABB", "AABB", ".AA", ".AA"]
  second = in_red("ab a", Layout { ..layout, height: 3 }, fonts)
  expect second.choice == 1 and rows(second) == ["ab.a"]
}

fn tail() -> Font {
  var font = Font.new("tail", 1, descent: 1)
  font.add("g", ["g", "j"])
  font.add("a", ["a", " "])
  font
}

test "a row with no cells gets no indent" {
  expect rows(in_red("ggg a", Layout { width: 4, indent: 1 }, [tail()])) == ["ggg", "jjj", ".a", ""]
}

fn indented(text: Str, width: Size, wrap: Wrap, indent: Size) -> Text {
  rows(in_red(text, Layout { width, wrap, indent })).join("/")
}

// A line that has no room for the whole indent moves as far as it can.
test indented {
  "aaaa bbbb", 5, :between_words, 2          => "aaaa/.bbbb"
  "aaaa bbbbb ccc dd", 5, :between_words, 2  => "aaaa/bbbbb/..ccc/..dd"
  "aaaa bb cc", 5, :between_words, 2         => "aaaa/bb.cc"
  "aaaa bb  ", 5, :between_words, 2          => "aaaa/.bb.."
  "abcdefghij", 4, :anywhere, 2              => "abcd/efgh/..ij"
  "     a", 4, :anywhere, 1                  => "..../..a"
  "aaa b", 4, :between_words, Size.largest() => "aaa/...b"
}

test "all of a line's rows move together, even if some have room to move further" {
  expect rows(in_red("gggg gaa", Layout { width: 4, indent: 3 }, [tail()]))
    == ["gggg", "jjjj", ".gaa", ".j"]
}

// Returns a row's cells in a column, without the plain blanks on either side of them.
fn ink_in(row: [Cell<Color>], place: Place) -> List<Cell<Color>> {
  cells = row[min(place.start, row.size)..].first_items(place.width)
  first = cells.find_where(cell => cell.style is not none) else return []
  last = cells.find_last_where(cell => cell.style is not none) else return []
  copy cells[first..last + 1]
}

// Everything about a board but how far right its lines are.
type Outcome =
  | refused(NoFit)
  | drawn(Size, List<Missing>, List<Place>, List<List<List<Cell<Color>>>>)

fn outcome(texts: [List<Text>], columns: [Column], layout: BoardLayout) -> Outcome {
  entries: List<Entry<Color>> =
    texts.map(entry => entry.map(text => [Span { text, style: Color.red }]))
  board = render_board(entries, columns, [large(), small()], layout) catch NoFit(reason) {
    return :refused(reason)
  }

  ink = board.banner.rows.map(row => board.columns.map(place => ink_in(row, place)))
  :drawn(board.banner.choice, board.banner.missing, board.columns, ink)
}

test "indents only move a board's lines, and only within their columns" (seed: u64) {
  var rng = random.new(seed)
  keys = ["a", "a", "b", "!", " ", " ", " ", "\n"]
  columns = List.filled_by(1 + rng.below(3), _ => Column {
    wrap: Wrap.all[rng.below(3)],
    least_width: rng.below(4),
    indent: [1, 2, 5, Size.largest()][rng.below(4)],
  })

  texts = List.filled_by(1 + rng.below(3), _ => columns.map(_ => {
    List.filled_by(rng.below(12), _ => keys[rng.below(keys.size)]).join("")
  }))

  layout = BoardLayout {
    width: rng.below(14 * columns.size),
    height: rng.below(30),
    align: Align.all[rng.below(3)],
    column_gap: rng.below(3),
  }

  expect outcome(texts, columns, layout)
    == outcome(texts, columns.map(column => Column { ..column, indent: 0 }), layout)
}

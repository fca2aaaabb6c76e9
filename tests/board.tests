// Tries boards as a caller would. In the expected rows, a dot is a space.
import lettering {
  Board, BoardLayout, Column, Entry, Font, Missing, Span, TooManyFields, render_board,
}
import ./helpers { large, rows, small }

// Each field is one span, with no style.
fn plain(
  texts: [List<Text>],
  columns: [Column],
  layout: BoardLayout,
  fonts: [Font] = [small()],
) -> Board<()> {
  entries: List<Entry<()>> = texts.map(entry => entry.map(text => [Span { text, style: () }]))
  render_board(entries, columns, fonts, layout)
}

fn starts(board: Board<()>) -> List<Int> { board.columns.map(place => Int(place.start)) }
fn widths(board: Board<()>) -> List<Int> { board.columns.map(place => Int(place.width)) }

const services: List<List<Text>> = [["api", "up", "7"], ["mailer", "down", "120"]]
const aligned: List<Column> = [Column {}, Column { align: :center }, Column { align: :right }]
const two: List<Column> = [Column {}, Column {}]
const three: List<Column> = [Column {}, Column {}, Column {}]

test "each field is aligned in a column that's as wide as its widest" {
  board = plain(services, aligned, BoardLayout { width: 80 })
  expect rows(board.banner) == ["api......up.....7", "mailer..down..120"]
  expect starts(board) == [0, 8, 14] and widths(board) == [6, 4, 3]
}

test "a board is aligned as one block, and its gaps count toward its height" {
  columns = aligned[..2] + [Column { align: :right, least_width: 5 }]
  layout = BoardLayout { width: 24, align: :center, entry_gap: 1 }
  board = plain(services, columns, layout)
  expect rows(board.banner) == ["..api......up.......7", "", "..mailer..down....120"]
  expect starts(board) == [2, 10, 16]
  expect plain(services, columns, BoardLayout { ..layout, height: 3 }) == board
  expect plain(services, columns, BoardLayout { ..layout, height: 2 }) fails :too_tall(3)
}

const phrases: List<List<Text>> = [["aa bb cc", "dd ee ff"]]

test "the widest column narrows first, and the rightmost in a tie" {
  at_17 = plain(phrases, two, BoardLayout { width: 17 })
  expect widths(at_17) == [8, 7] and rows(at_17.banner) == ["aa.bb.cc..dd.ee", "..........ff"]
  at_16 = plain(phrases, two, BoardLayout { width: 16 })
  expect widths(at_16) == [7, 7] and rows(at_16.banner) == ["aa.bb....dd.ee", "cc.......ff"]
  expect plain(phrases, two, BoardLayout { width: 5 }) fails :too_wide
}

test "the height plays no part in the widths, so a board may be too tall though others would fit" {
  texts: List<List<Text>> = [["aa bb cc dd", "e\nf"], ["x", "long words"]]
  layout = BoardLayout { width: 17, height: 3 }
  expect plain(texts, two, layout) fails :too_tall(4)

  board = plain(texts, [Column {}, Column { least_width: 10 }], layout)
  expect widths(board) == [5, 10]
  expect rows(board.banner) == ["aa.bb..e", "cc.dd..f", "x......long.words"]
}

test "a column that doesn't wrap doesn't narrow" {
  columns = [Column { wrap: :nowhere }, Column {}]
  board = plain(phrases, columns, BoardLayout { width: 12 })
  expect widths(board) == [8, 2]
  expect rows(board.banner) == ["aa.bb.cc..dd", "..........ee", "..........ff"]
  expect plain(phrases, columns, BoardLayout { width: 11 }) fails :too_wide
}

test "the whole board steps down to the first font that fits" {
  texts: List<List<Text>> = [["a", "b"], ["ab", "ab"]]
  fonts = [large(), small()]
  first = plain(texts, two, BoardLayout { width: 10 }, fonts)
  expect first.banner.choice == 0
  expect rows(first.banner) == ["AA....BB", "AA....BB", "AABB..AABB", "AABB..AABB"]

  second =
    plain(texts, two, each(BoardLayout { width: 9 }, BoardLayout { width: 10, height: 3 }), fonts)
  expect second.banner.choice == 1 and rows(second.banner) == ["a...b", "ab..ab"]
}

test "an entry's lines share baselines, whatever their fonts" {
  var tail = Font.new("tail", 1, descent: 1)
  tail.add("g", ["g", "j"])
  (larges, tails) = ([large()], [tail])
  entry: Entry<()> = [
    [Span { text: "a\nb", style: (), fonts: larges }],
    [Span { text: "x\ny\nz", style: () }],
    [Span { text: "g", style: (), fonts: tails }],
  ]

  expect rows(render_board([entry], three, [small()], BoardLayout { width: 80 }).banner)
    == ["AA", "AA..x..g", ".......j", "BB", "BB..y", "....z"]
}

type Color = red | green

test "letters of different fields don't merge, even with no gap" {
  var font = Font.new("walls", 1, rules: [:equal])
  font.add("o", ["|o|"])
  entry: Entry<Color> = [[Span { text: "oo", style: :red }], [Span { text: "o", style: :green }]]
  board = render_board([entry], two, [font], BoardLayout { width: 80, column_gap: 0 })
  expect rows(board.banner) == ["|o|o||o|"]
  expect board.banner.rows[0].map(cell => cell.style)
    == List.filled(5, some(Color.red)) + List.filled(3, some(Color.green))
}

test "an empty column keeps its gaps, an empty entry has none, and missing letters are in order" {
  texts: List<List<Text>> = [["a", "", "b!"], [], ["#"]]
  layout = BoardLayout { width: 80, entry_gap: 1 }
  board = plain(texts, three, layout)
  expect rows(board.banner) == ["a....b?", "", "?"]
  expect starts(board) == [0, 3, 5] and widths(board) == [1, 0, 2]
  expect board.banner.missing
    == [Missing { letter: "!", font: "small" }, Missing { letter: "#", font: "small" }]
  expect plain(texts, two, layout) fails TooManyFields { entry: 0 }
}

test "too many fields are refused before anything else, even if they're empty" {
  texts: List<List<Text>> = [["a"], ["a", "b", ""], ["a", "b", "c", "d"]]
  expect plain(texts, two, BoardLayout { width: 0 }, []) fails TooManyFields { entry: 1 }
  expect plain(texts[..1], two, BoardLayout { width: 0 }, []) fails :no_font
}

expect "{TooManyFields { entry: 3 }}" == "entry 3 has more fields than the board has columns"

test "a board with no text has no rows, but needs room for its gaps" {
  expect plain([], [], BoardLayout { width: 0, height: 0 }).banner.rows.is_empty()
  expect starts(plain([], three, BoardLayout { width: 4, height: 0 })) == [0, 2, 4]
  expect plain([], three, BoardLayout { width: 3 }) fails :too_wide
}

test "a field of only spaces widens its column, but never makes the board too wide" {
  texts: List<List<Text>> = [["    ", "b"], ["a", "b"], ["    "]]
  expect rows(plain(texts, two, BoardLayout { width: 7 }).banner) == ["......b", "a.....b", "...."]
  expect rows(plain(texts, two, BoardLayout { width: 4 }).banner) == ["...b", "a..b", ""]
}

test "a column's continued lines are indented" {
  texts: List<List<Text>> = [["billing", "up", "42"], ["mail queue", "down", "120"]]
  board = plain(texts, [Column { indent: 2 }] + aligned[1..], BoardLayout { width: 19 })
  expect starts(board) == [0, 10, 16] and widths(board) == [8, 4, 3]
  expect rows(board.banner) == ["billing....up....42", "mail......down..120", "..queue"]
}

test "each column has its own indent, whatever the board's alignment" {
  texts: List<List<Text>> = [["aaa bbb ccc d", "eee fff g"]]
  columns = [Column { indent: 1 }, Column { indent: 2 }]
  at_20 = plain(texts, columns, BoardLayout { width: 20, align: :right })
  expect starts(at_20) == [0, 11] and widths(at_20) == [9, 9]
  expect rows(at_20.banner) == ["aaa.bbb....eee.fff.g", ".ccc.d"]
  at_16 = plain(texts, columns, BoardLayout { width: 16, align: :right })
  expect starts(at_16) == [0, 9] and widths(at_16) == [7, 7]
  expect rows(at_16.banner) == ["aaa.bbb..eee.fff", ".ccc.d.....g"]
}

test "a column that's centered or right-aligned isn't indented" {
  columns = [Column { align: :center, indent: 3 }, Column { align: :right, indent: 3 }]
  expect rows(plain([["aaaa bb", "cccc dd"]], columns, BoardLayout { width: 10 }).banner)
    == ["aaaa..cccc", ".bb.....dd"]
}

test "an indent stops at its column's edge, and doesn't widen it or take the gap" {
  texts: List<List<Text>> = [["aaaa bbb cccc", "dddd eee ffff"]]
  column = Column { indent: each(Size(2), Size.largest()) }
  board = plain(texts, [column, column], BoardLayout { width: 10 })
  expect starts(board) == [0, 6] and widths(board) == [4, 4]
  expect rows(board.banner) == ["aaaa..dddd", ".bbb...eee", "cccc..ffff"]
}

test "huge gaps between entries are too tall, however many there are" {
  layout = BoardLayout { width: 80, height: 24, entry_gap: Size.largest() }
  (count, height) = each((2, Size.largest() + 2), (1000, Int.max_value()))
  expect plain(List.filled(count, services[0]), three, layout) fails :too_tall(height)
}

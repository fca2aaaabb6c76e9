// Renders large boards, in the shapes that would stall a layout that isn't linear.
import lettering { Board, BoardLayout, Column, Entry, Span }
import ../demo/fonts

const count = 50_000

// Each field is one span, and each letter is one cell.
fn timed(name: Str, texts: [List<Text>], columns: [Column], width: Size) -> Board<()> {
  entries: List<Entry<()>> = texts.map(entry => entry.map(text => [Span { text, style: () }]))
  start = Clock.monotonic()
  board = lettering.render_board(entries, columns, [fonts.plain()], BoardLayout { width })
  time = Clock.monotonic() - start
  Console.print("{name}: {board.banner.rows.size} by {board.banner.width()} in {time}")
  if time > 10s { panic("{name} is too slow") }
  board
}

fn check(name: Str, texts: [List<Text>], columns: [Column], width: Size, size: (Int, Int)) {
  banner = timed(name, texts, columns, width).banner
  if banner.rows.size != size.0 or banner.width() != size.1 { panic("{name} has the wrong size") }
}

fn check_many_entries() {
  entry: List<Text> = ["mail queue", "down", "120"]
  columns = [Column {}, Column { align: :center }, Column { align: :right }]
  board = timed("many entries", List.filled(20_000, entry), columns, 16)
  if board.columns.map(place => place.width) != [5, 4, 3] { panic("the widths are wrong") }
  if board.banner.text() + "\n" != "mail...down..120\nqueue\n".replace(".", " ").repeat(20_000) {
    panic("the rows are wrong")
  }
}

fn main() {
  check_many_entries()

  columns = List.filled(count, Column {})
  narrowest = 3 * count - 2
  short: List<Text> = ["a"]
  others = List.filled(count - 1, short[0])
  long: List<Text> = ["a ".repeat(count)]
  check("all narrow", [List.filled(count, Text("a b c"))], columns, narrowest, (3, narrowest))
  indented = List.filled(count, Column { indent: Size.largest() })
  check(
    "all indented",
    [List.filled(count, Text("aa b c"))],
    indented,
    narrowest + count,
    (3, narrowest + count),
  )
  check("one long field", [long + others], columns, narrowest, (count, narrowest))
  check("short entries", List.filled(count, short), columns, narrowest, (count, 1))
  check("a huge width", [long + others], columns, Size.largest(), (1, 5 * count - 3))
  check("one word", [["a".repeat(4 * count)]], [Column { wrap: :anywhere }], 4, (count, 4))
}

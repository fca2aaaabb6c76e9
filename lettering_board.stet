// Boards, which set out many texts in columns, with one choice of font for them all.
part of lettering

pub type Column = column.Column
pub type Place = column.Place

// An entry has a field for each column, from the left. Any that it leaves out are empty.
pub type Entry<Style: Owned> = List<Field<Style>>
pub type Field<Style: Owned> = List<Span<Style>>

// The room that a board has, and how to use it. Its columns are aligned as one block.
pub data BoardLayout {
  width: Size,
  height: Size? = none,
  align: Align = :left,
  column_gap: Size = 2,
  entry_gap: Size = 0,
}

// The whole board as one banner, and where each of its columns is.
pub data Board<Style: Owned> { banner: Banner<Style>, columns: List<Place> }

// Holds the position of the first entry that has more fields than there are columns.
pub data TooManyFields { entry: Size }

TooManyFields is Shown {
  fn text(self) -> Text { "entry {@entry} has more fields than the board has columns" }
}

// Draws the entries in columns, in the first of the fonts that fits. Each try moves every span of
// every field on to its next font, as `render` does.
pub fn render_board<Style: Owned + Copy>(
  entries: [Entry<Style>],
  columns: [Column],
  fonts: [Font],
  layout: BoardLayout,
) -> Board<Style> fails NoFit | TooManyFields {
  if entries.find_where(entry => entry.size > columns.size) is some(entry) {
    fail TooManyFields { entry }
  }

  last_choice = last_choice_for(spans_in(entries), fonts)
  for choice in 0..last_choice {
    return render_board_choice(entries, columns, fonts, choice, layout) catch _ { continue }
  }

  render_board_choice(entries, columns, fonts, last_choice, layout)
}

fn spans_in<Style: Owned + Copy>(entries: [Entry<Style>]) -> List<Span<Style>> {
  entries.flat_map(entry => entry.flat_map(field => field))
}

fn render_board_choice<Style: Owned + Copy>(
  entries: [Entry<Style>],
  columns: [Column],
  fonts: [Font],
  choice: Size,
  layout: BoardLayout,
) -> Board<Style> fails NoFit {
  letters = entries.map(entry => entry.map(field => letters_for(field, fonts, choice)))
  ranges = column.ranges_of(letters, columns)
  places =
    column.places_of(ranges, layout.column_gap, layout.width, layout.align) else fail :too_wide
  blocks = List.filled_by(entries.size, at => blocks_of(entries[at], letters[at], columns, places))
  height = board.height_of(blocks, layout.entry_gap)
  if layout.height is some(max_height) and height > max_height { fail :too_tall(height) }

  rows = board.paint(blocks, layout.entry_gap)
  missing = missing_among(letters.flat_map(entry => entry.flat_map(field => field)))
  Board { banner: Banner { rows, choice, missing }, columns: places }
}

fn blocks_of<Style: Owned + Copy>(
  entry: [Field<Style>],
  letters: [List<Letter>],
  columns: [Column],
  places: [Place],
) -> List<Block<Style>> {
  List.filled_by(
    entry.size,
    at => Block.new(letters[at], styles_of(entry[at]), columns[at], places[at]),
  )
}

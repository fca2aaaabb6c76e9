// Boards, which set out many texts in columns, with one choice of font for them all.
part of lettering

pub type Column = column.Column
pub type Place = column.Place

// An entry has a field for each column, from the left. Any that it leaves out are empty.
pub type Entry<Style: Owned> = List<Field<Style>>
pub type Field<Style: Owned> = List<Span<Style>>

// The room that a board has, and how to use it. Its columns are aligned as one block.
pub data BoardLayout {
  width: Size,
  height: Size? = none,
  align: Align = :left,
  column_gap: Size = 2,
  entry_gap: Size = 0,
}

// The whole board as one banner, and where each of its columns is.
pub data Board<Style: Owned> { banner: Banner<Style>, columns: List<Place> }

// Holds the position of the first entry that has more fields than there are columns.
pub data TooManyFields { entry: Size }

TooManyFields is Shown {
  fn text(self) -> Text { "entry {@entry} has more fields than the board has columns" }
}

// Draws the entries in columns, in the first of the fonts that fits. Each try moves every span of
// every field on to its next font, as `render` does.
pub fn render_board<Style: Owned + Copy>(
  entries: [Entry<Style>],
  columns: [Column],
  fonts: [Font],
  layout: BoardLayout,
) -> Board<Style> fails NoFit | TooManyFields {
  claim if succeeds {
    every row in result.banner.rows { row.size <= layout.width }
  }

  claim if succeeds and layout.height is some(max_height) { result.banner.rows.size <= max_height }
  claim if succeeds { banner.has_no_braille_blank(result.banner.rows) }
  claim if succeeds {
    result.columns.size == columns.size and column.are_apart(result.columns, layout.width)
  }

  // Each field is drawn inside its own column as a banner would be, and there's no other ink.
  claim if succeeds {
    letters = letters_of_board(entries, fonts, result.banner.choice)
    is_board_of(
      result,
      arrange(entries, letters, columns, layout),
      letters,
      entries,
      columns,
      layout,
    )
  }

  // No fonts that were preferred to those that were used fit.
  claim if succeeds { is_choice(result.banner.choice, spans_in(entries), fonts) }
  claim if succeeds {
    every earlier in 0..result.banner.choice {
      not board_fits(
        arrange(entries, letters_of_board(entries, fonts, earlier), columns, layout),
        layout,
      )
    }
  }

  // Too many fields are refused first. Otherwise it fails only if a span has no font, or if no
  // choice fits. The reason is true of the last one.
  spec overfull = entries.find_where(entry => entry.size > columns.size)
  spec lacks_font = spans_in(entries).any(span => span.fonts.is_empty() and fonts.is_empty())
  claim (fails TooManyFields(_)) == (overfull is not none)
  claim if fails TooManyFields(refusal) { overfull == refusal.entry }
  claim if overfull is none { (fails NoFit(:no_font)) == lacks_font }
  claim if not lacks_font and fails NoFit(reason) {
    every choice: Size {
      if is_choice(choice, spans_in(entries), fonts) {
        arranged = arrange(entries, letters_of_board(entries, fonts, choice), columns, layout)
        not board_fits(arranged, layout)
          and (is_choice(choice + 1, spans_in(entries), fonts)
            or is_true_of_board(reason, arranged, layout))
      }
    }
  }

  if entries.find_where(entry => entry.size > columns.size) is some(entry) {
    fail TooManyFields { entry }
  }

  last_choice = last_choice_for(spans_in(entries), fonts)
  for choice in 0..last_choice {
    return render_board_choice(entries, columns, fonts, choice, layout) catch _ { continue }
  }

  render_board_choice(entries, columns, fonts, last_choice, layout)
}

fn spans_in<Style: Owned + Copy>(entries: [Entry<Style>]) -> List<Span<Style>> {
  claim every entry in entries {
    every field in entry {
      every span in field { result.any(found => identical(found, span)) }
    }
  }

  claim every found in result {
    entries.any(entry => entry.any(field => field.any(span => identical(found, span))))
  }

  entries.flat_map(entry => entry.flat_map(field => field))
}

fn render_board_choice<Style: Owned + Copy>(
  entries: [Entry<Style>],
  columns: [Column],
  fonts: [Font],
  choice: Size,
  layout: BoardLayout,
) -> Board<Style> fails NoFit {
  spec chosen = letters_of_board(entries, fonts, choice)
  spec arranged = arrange(entries, chosen, columns, layout)

  claim succeeds == board_fits(arranged, layout)
  claim if fails reason { is_true_of_board(reason, arranged, layout) }
  claim if succeeds {
    every row in result.banner.rows { row.size <= layout.width }
  }

  claim if succeeds { banner.has_no_braille_blank(result.banner.rows) }
  claim if succeeds {
    result.banner.choice == choice
      and is_board_of(result, arranged, chosen, entries, columns, layout)
  }

  letters = letters_of_board(entries, fonts, choice)
  Arrangement { places, blocks } = arrange(entries, letters, columns, layout) else fail :too_wide
  height = board.height_of(blocks, layout.entry_gap)
  if layout.height is some(max_height) and height > max_height { fail :too_tall(height) }

  rows = board.paint(blocks, layout.entry_gap)
  missing = missing_among(letters.flat_map(entry => entry.flat_map(field => field)))
  Board { banner: Banner { rows, choice, missing }, columns: places }
}

// Returns the letters of each field of each entry, in their spans' fonts for this choice.
fn letters_of_board<Style: Owned>(
  entries: [Entry<Style>],
  fonts: [Font],
  choice: Size,
) -> BoardLetters {
  claim result.size == entries.size and every down, entry in entries {
    result[down].size == entry.size and every across, field in entry {
      identical(result[down][across], letters_of_text(field, fonts, choice))
    }
  }

  var letters = BoardLetters()
  for entry in entries {
    letters.push(entry.map(field => letters_of_text(field, fonts, choice)))
  }

  letters
}

// Where the columns are, and each entry's fields, wrapped in them.
data Arrangement<Style: Owned> { places: List<Place>, blocks: List<List<Block<Style>>> }

// Returns none if the board is too wide.
fn arrange<Style: Owned + Copy>(
  entries: [Entry<Style>],
  letters: [EntryLetters],
  columns: [Column],
  layout: BoardLayout,
) -> Arrangement<Style>? {
  spec ranges = column.ranges_of(letters, columns)

  claim column.are_ranges_of(ranges, letters, columns)
  claim (result is none) == column.are_too_wide(ranges, layout.column_gap, layout.width)
  claim if result is some(found) {
    column.are_placed(found.places, ranges, layout.column_gap, layout.width, layout.align)
      and found.is_of(letters, entries, columns, layout)
  }

  places = try column.places_of(
    column.ranges_of(letters, columns),
    layout.column_gap,
    layout.width,
    layout.align,
  )
  blocks = List.filled_by(entries.size, at => blocks_of(entries[at], letters[at], columns, places))
  Arrangement { places, blocks }
}

fn blocks_of<Style: Owned + Copy>(
  entry: [Field<Style>],
  letters: [FieldLetters],
  columns: [Column],
  places: [Place],
) -> List<Block<Style>> {
  from letters
  claim are_blocks_of(result, entry, letters, columns, places)

  List.filled_by(
    entry.size,
    at => Block.new(letters[at], styles_of(entry[at]), columns[at], places[at]),
  )
}

// Compares boards with a slow model, on generated fonts and texts. It takes each field's lines from
// the model of a banner, and narrows the columns one cell at a time, by trying each width.
import lettering {
  Align, BoardLayout, Column, Entry, Layout, Missing, NoFit, Span, Wrap, render_board,
}
import random
import ./model { Design, Key, ModelLine, Piece, Preference, Row }

// A field's pieces, with the design that each is drawn in, and the style of the first. Each piece
// of a board has the next number as its style.
data ModelField { pieces: List<Piece>, designs: List<Design>, first_style: Int }
data ModelBoard { rows: List<Row>, starts: List<Int>, widths: List<Int> }

// No field is as wide as this.
const ample_width = 40

fn ModelField.lines(self, column: Column, width: Int) -> List<ModelLine> fails NoFit {
  model.model_lines(@pieces, @designs, Layout {
    width,
    wrap: column.wrap,
    align: column.align,
    indent: column.indent,
  })
}

fn ModelField.fits(self, column: Column, width: Int) -> Bool {
  _ = @lines(column, width) catch _ { return false }
  true
}

fn model_widths(entries: [List<ModelField>], columns: [Column], layout: BoardLayout) -> List<Int>
    fails NoFit {
  fields = List.filled_by(
    columns.size,
    at => entries.filter(entry => at < entry.size).map(entry => entry[at]),
  )
  var widths = columns.map(column => Int(column.least_width))
  for at, edit width in widths {
    for line in fields[at].flat_map(field => field.lines(Column { wrap: :nowhere }, ample_width)) {
      width = max(width, line.width)
    }
  }

  while total_width(widths, layout) > layout.width {
    widest_first = List.filled_by(columns.size, at => Int(at)).sorted_by(at => (-widths[at], -at))
    loser = widest_first.first_where(at => {
      widths[at] > columns[at].least_width
        and fields[at].all(field => field.fits(columns[at], widths[at] - 1))
    }) else fail :too_wide

    widths[loser] -= 1
  }

  widths
}

fn total_width(widths: [Int], layout: BoardLayout) -> Int {
  if widths.is_empty() { 0 } else { widths.sum() + (widths.size - 1) * layout.column_gap }
}

fn entry_rows(entry: [ModelField], columns: [Column], board: ModelBoard, width: Size) -> List<Row>
    fails NoFit {
  lines = List.filled_by(entry.size, at => entry[at].lines(columns[at], board.widths[at]))
  var rows = List<Row>()
  for number in 0..(lines.map(own => own.size).max() else 0) {
    present = lines.filter(own => number < own.size).map(own => own[number])
    baseline = rows.size + (present.map(line => line.ascent).max() else 0)
    depth = present.map(line => line.rows.size - line.ascent).max() else 0
    rows.grow_to(baseline + depth, Row.filled(width, (' ', none)))
    for at, own in lines {
      line = own.get(number) else continue
      for y, row in line.rows {
        for x, (char, span) in row {
          style = span.map(position => entry[at].first_style + position)
          rows[baseline - line.ascent + y][board.starts[at] + x] = (char, style)
        }
      }
    }
  }

  for edit row in rows {
    while row.last() is some((_, none)) { _ = row.pop() }
  }

  rows
}

fn model_board(entries: [List<ModelField>], columns: [Column], layout: BoardLayout) -> ModelBoard
    fails NoFit {
  widths = model_widths(entries, columns, layout)
  spare = layout.width - total_width(widths, layout)
  margin = match layout.align {
    :left => 0
    :center => spare / 2
    :right => spare
  }

  starts = List.filled_by(widths.size, at => margin + widths[..at].sum() + at * layout.column_gap)
  var board = ModelBoard { rows: [], starts, widths }
  with_text = entries.filter(entry => {
    entry.any(field => field.pieces.any(piece => not piece.keys.is_empty()))
  })

  board.rows = with_text
    .map(entry => entry_rows(entry, columns, board, layout.width))
    .join(List.filled(layout.entry_gap, Row()))
  if board.rows.size > (layout.height else board.rows.size) { fail :too_tall(board.rows.size) }
  board
}

// Returns the position of the design that a piece is drawn in, for a choice.
fn chosen(piece: Piece, preference: Preference, choice: Size) -> Size {
  own = if piece.fonts.is_empty() { preference } else { piece.fonts }
  own[min(choice, own.size - 1)]
}

fn expect_same(
  designs: [Design],
  preference: Preference,
  entries: [List<List<Piece>>],
  columns: [Column],
  layout: BoardLayout,
) {
  pieces = entries.flat_map(entry => entry.flat_map(field => field))
  all_fonts = List.filled_by(4, at => model.font_of("{at}", designs[at]))
  fonts = preference.map(at => all_fonts[at])
  own_fonts = pieces.map(piece => piece.fonts.map(at => all_fonts[at]))
  texts = pieces.map(piece => piece.keys.map(key => key.text).join(""))
  var count = 0
  spans: List<Entry<Int>> = entries.map(entry => entry.map(field => field.map(_ => {
    count += 1
    Span { text: texts[count - 1], style: count - 1, fonts: own_fonts[count - 1] }
  })))

  choices = pieces
      .map(piece => if piece.fonts.is_empty() { preference.size } else { piece.fonts.size })
      .max()
    else 1
  for choice in 0..choices {
    var styled = 0
    fields = entries.map(entry => entry.map(field => {
      styled += field.size
      ModelField {
        pieces: field,
        designs: field.map(piece => designs[chosen(piece, preference, choice)]),
        first_style: styled - field.size,
      }
    }))

    expected = model_board(fields, columns, layout) catch reason {
      if choice < choices - 1 { continue }
      _ = render_board(spans, columns, fonts, layout) catch NoFit(found) {
        expect found == reason
        return
      }

      panic("the model says that {reason}")
    }

    board = render_board(spans, columns, fonts, layout)
    expect board.banner.choice == choice
    expect board.columns.map(place => Int(place.start)) == expected.starts
    expect board.columns.map(place => Int(place.width)) == expected.widths
    model.expect_rows(board.banner, expected.rows)

    var lacking = List<Missing>()
    for piece in pieces {
      font = chosen(piece, preference, choice)
      for key in piece.keys.filter(key => designs[font].lacks(key)) {
        lacking.push_unique(Missing { letter: key.letter, font: "{font}" })
      }
    }

    expect board.banner.missing == lacking
    return
  }
}

// A third of the letters are spaces, so that there's often somewhere to wrap.
fn random_field(edit rng: random.Rng) -> List<Piece> {
  List.filled_by(rng.below(4), _ => {
    keys = List.filled_by(rng.below(4), _ => {
      if rng.below(3) == 0 {
        Key.space
      } else {
        Key.all[rng.below([3, Key.all.size][rng.below(2)])]
      }
    })

    model.random_piece(edit rng, keys)
  })
}

fn random_column(edit rng: random.Rng) -> Column {
  Column {
    align: Align.all[rng.below(3)],
    wrap: Wrap.all[rng.below(3)],
    least_width: if rng.below(3) == 0 { rng.below(10) } else { 0 },
    indent: rng.below(5),
  }
}

test "boards agree with the model" (seed: u64) {
  var rng = random.new(seed)
  dots = model.random_dots(edit rng)
  spaces_slide = each(false, true)
  designs = List.filled_by(4, _ => {
    design = model.random_design(edit rng, dots)
    if spaces_slide { model.with_sliding_space(edit rng, design) } else { design }
  })

  columns = List.filled_by(1 + rng.below(4), _ => random_column(edit rng))
  entries = List.filled_by(rng.below(5), _ => {
    List.filled_by(
      max(rng.below(columns.size + 1), rng.below(columns.size + 1)),
      _ => random_field(edit rng),
    )
  })

  layout = BoardLayout {
    width: rng.below(15 * columns.size),
    height: if rng.below(2) == 0 { none } else { rng.below(24) },
    align: Align.all[rng.below(3)],
    column_gap: rng.below(3),
    entry_gap: rng.below(3),
  }

  expect_same(designs, model.random_preference(edit rng), entries, columns, layout)
}

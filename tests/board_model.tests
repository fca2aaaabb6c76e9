// A slow model of a board. It takes each field's lines from the model of a banner, and narrows the
// columns one cell at a time, by trying each width. It mustn't call the package's code either.
import lettering { BoardLayout, Column, Layout, NoFit }
import ./model { Design, ModelLine, Piece, Row }

// A field's pieces, with the design that each is drawn in, and the style of the first. Each piece
// of a board has the next number as its style.
data ModelField { pieces: List<Piece>, designs: List<Design>, first_style: Int }
pub data ModelBoard { rows: List<Row>, starts: List<Int>, widths: List<Int> }

// No field is as wide as this.
const ample_width = 40

fn ModelField.lines(self, column: Column, width: Int) -> List<ModelLine> fails NoFit {
  model.model_lines(@pieces, @designs, Layout {
    width,
    wrap: column.wrap,
    align: column.align,
    indent: column.indent,
  })
}

fn ModelField.fits(self, column: Column, width: Int) -> Bool {
  _ = @lines(column, width) catch _ { return false }
  true
}

fn model_widths(entries: [List<ModelField>], columns: [Column], layout: BoardLayout) -> List<Int>
    fails NoFit {
  fields = List.filled_by(
    columns.size,
    at => entries.filter(entry => at < entry.size).map(entry => entry[at]),
  )
  var widths = columns.map(column => Int(column.least_width))
  for at, edit width in widths {
    for line in fields[at].flat_map(field => field.lines(Column { wrap: :nowhere }, ample_width)) {
      width = max(width, line.width)
    }
  }

  while total_width(widths, layout) > layout.width {
    widest_first = List.filled_by(columns.size, at => Int(at)).sorted_by(at => (-widths[at], -at))
    loser = widest_first.first_where(at => {
      widths[at] > columns[at].least_width
        and fields[at].all(field => field.fits(columns[at], widths[at] - 1))
    }) else fail :too_wide

    widths[loser] -= 1
  }

  widths
}

fn total_width(widths: [Int], layout: BoardLayout) -> Int {
  if widths.is_empty() { 0 } else { widths.sum() + (widths.size - 1) * layout.column_gap }
}

fn entry_rows(entry: [ModelField], columns: [Column], board: ModelBoard, width: Size) -> List<Row>
    fails NoFit {
  lines = List.filled_by(entry.size, at => entry[at].lines(columns[at], board.widths[at]))
  var rows = List<Row>()
  for number in 0..(lines.map(own => own.size).max() else 0) {
    present = lines.filter(own => number < own.size).map(own => own[number])
    baseline = rows.size + (present.map(line => line.ascent).max() else 0)
    depth = present.map(line => line.rows.size - line.ascent).max() else 0
    rows.grow_to(baseline + depth, Row.filled(width, (' ', none)))
    for at, own in lines {
      line = own.get(number) else continue
      for y, row in line.rows {
        for x, (char, span) in row {
          style = span.map(position => entry[at].first_style + position)
          rows[baseline - line.ascent + y][board.starts[at] + x] = (char, style)
        }
      }
    }
  }

  for edit row in rows {
    while row.last() is some((_, none)) { _ = row.pop() }
  }

  rows
}

// `designs` has the one that each of the board's pieces is drawn in.
fn fields_of(entries: [List<List<Piece>>], designs: [Design]) -> List<List<ModelField>> {
  var count = 0
  entries.map(entry => entry.map(pieces => {
    first_style = count
    count += pieces.size
    ModelField { pieces, designs: copy designs[first_style..count], first_style }
  }))
}

pub fn model_board(
  pieces: [List<List<Piece>>],
  designs: [Design],
  columns: [Column],
  layout: BoardLayout,
) -> ModelBoard fails NoFit {
  entries = fields_of(pieces, designs)
  widths = model_widths(entries, columns, layout)
  spare = layout.width - total_width(widths, layout)
  margin = match layout.align {
    :left => 0
    :center => spare / 2
    :right => spare
  }

  starts = List.filled_by(widths.size, at => margin + widths[..at].sum() + at * layout.column_gap)
  var board = ModelBoard { rows: [], starts, widths }
  with_text = entries.filter(entry => {
    entry.any(field => field.pieces.any(piece => not piece.keys.is_empty()))
  })

  board.rows = with_text
    .map(entry => entry_rows(entry, columns, board, layout.width))
    .join(List.filled(layout.entry_gap, Row()))
  if board.rows.size > (layout.height else board.rows.size) { fail :too_tall(board.rows.size) }
  board
}

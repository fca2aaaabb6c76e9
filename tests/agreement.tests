// Compares banners and boards with the slow models, on generated fonts and texts.
import lettering {
  Align, Banner, BoardLayout, Column, Entry, Font, Layout, NoFit, Span, Wrap, render, render_board,
}
import random
import ./board_model { model_board }
import ./generators {
  random_column, random_design, random_dots, random_field, random_piece, random_preference,
  with_sliding_space,
}
import ./inputs { Inputs }
import ./model { Design, Key, Piece, Preference, Row, model_rows }

type Width = Size where it <= 24
type Pieces = List<Piece> where it.size <= 4

fn expect_rows(banner: Banner<Int>, rows: [Row]) {
  expect banner.rows.map(row => row.map(cell => (cell.char, cell.style))) == rows
  expect banner.width() == (rows.map(row => row.size).max() else 0)
  expect banner.text() == rows.map(row => text_of(row)).join("\n")
  expect banner.runs().map(row => row.map(run => (run.text, run.style)))
    == rows.map(row => row.chunks_by(cell => cell.1).map(run => (text_of(run), run[0].1)))
}

fn text_of(cells: [(Char, Int?)]) -> Text { cells.map(cell => "{cell.0}").join("") }

fn failure_of(spans: [Span<Int>], fonts: [Font], layout: Layout) -> NoFit? {
  _ = render(spans, fonts, layout) catch reason { return reason }
  none
}

fn expect_same_banner(designs: [Design], preference: Preference, pieces: [Piece], layout: Layout) {
  inputs = Inputs.new(designs, preference, pieces)
  spans = inputs.spans()
  var last_reason = NoFit.no_font
  for choice, chosen in model.tries(pieces, preference) {
    expected = model_rows(pieces, chosen.map(at => designs[at]), layout) catch reason {
      last_reason = reason
      continue
    }

    banner = render(spans, inputs.fonts, layout)
    expect banner.choice == choice and banner.width() <= layout.width
    expect banner.missing == model.missing_letters(pieces, designs, chosen)
    expect_rows(banner, expected)
    return
  }

  expect failure_of(spans, inputs.fonts, layout) == last_reason
}

fn expect_same_board(
  designs: [Design],
  preference: Preference,
  entries: [List<List<Piece>>],
  columns: [Column],
  layout: BoardLayout,
) {
  pieces = entries.flat_map(entry => entry.flat_map(field => field))
  inputs = Inputs.new(designs, preference, pieces)
  spans = inputs.spans()
  var count = 0
  real_entries: List<Entry<Int>> = entries.map(entry => entry.map(field => {
    count += field.size
    copy spans[count - field.size..count]
  }))

  var last_reason = NoFit.no_font
  for choice, chosen in model.tries(pieces, preference) {
    expected = model_board(entries, chosen.map(at => designs[at]), columns, layout) catch reason {
      last_reason = reason
      continue
    }

    board = render_board(real_entries, columns, inputs.fonts, layout)
    expect board.banner.choice == choice
    expect board.columns.map(place => Int(place.start)) == expected.starts
    expect board.columns.map(place => Int(place.width)) == expected.widths
    expect board.banner.missing == model.missing_letters(pieces, designs, chosen)
    expect_rows(board.banner, expected.rows)
    return
  }

  _ = render_board(real_entries, columns, inputs.fonts, layout) catch NoFit(found) {
    expect found == last_reason
    return
  }

  panic("the model says that {last_reason}")
}

test "it agrees with the model" (
  designs: [Design; 4],
  preference: Preference,
  pieces: Pieces,
  width: Width,
  wrap: Wrap,
  align: Align,
  indent: Size,
) {
  // A generated list is often empty, and then nothing is drawn.
  expect_same_banner(designs, each(preference, [0, 1]), pieces, Layout {
    width,
    height: each(none, some(Size(6))),
    wrap,
    align,
    indent,
  })
}

// Generated inputs lean toward short texts and empty letters, in which little merges.
test "it agrees with the model on crowded lines" (seed: u64) {
  var rng = random.new(seed)
  dots = random_dots(edit rng)
  designs = List.filled_by(4, _ => random_design(edit rng, dots))
  var pieces = List<Piece>()

  // Some texts begin with spaces, which may be wider than a line.
  if rng.below(4) == 0 {
    pieces.push(Piece { keys: List.filled(rng.below(9), Key.space), fonts: [] })
  }

  for _ in 0..12 {
    key = Key.all[rng.below([3, 3, 6, Key.all.size][rng.below(4)])]
    pieces.push(random_piece(edit rng, [key]))
  }

  layout = Layout {
    width: rng.below(30),
    height: if rng.below(2) == 0 { none } else { rng.below(16) },
    wrap: Wrap.all[rng.below(3)],
    align: Align.all[rng.below(3)],
    indent: rng.below(6),
  }

  expect_same_banner(designs, random_preference(edit rng), pieces, layout)
}

test "it agrees with the model on lines of spaces, in mixed fonts" (seed: u64) {
  var rng = random.new(seed)
  dots = random_dots(edit rng)
  designs = List.filled_by(4, _ => random_design(edit rng, dots))
  keys: List<Key> = [:space, :space, :space, :tab, :line_break, :line_break, :a, :no_break_space]
  pieces = List.filled_by(rng.below(12), _ => {
    key = keys[rng.below(keys.size)]
    random_piece(edit rng, List.filled(1 + rng.below(2), key))
  })

  layout = Layout {
    width: rng.below(10),
    wrap: each(Wrap.all),
    align: Align.all[rng.below(3)],
    indent: rng.below(4),
  }

  expect_same_banner(designs, random_preference(edit rng), pieces, layout)
}

test "it agrees with the model on spaces that slide, in mixed fonts" (seed: u64) {
  var rng = random.new(seed)
  dots = random_dots(edit rng)
  designs = List.filled_by(4, _ => {
    design = random_design(edit rng, dots)
    with_sliding_space(edit rng, design)
  })

  keys: List<Key> = [:a, :a, :accented, :family, :space, :space, :tab, :no_break_space, :unknown]
  pieces = List.filled_by(12, _ => {
    key = keys[rng.below(keys.size)]
    random_piece(edit rng, [key])
  })

  layout = Layout {
    width: rng.below(30),
    wrap: Wrap.all[rng.below(3)],
    align: Align.all[rng.below(3)],
    indent: rng.below(4),
  }

  expect_same_banner(designs, random_preference(edit rng), pieces, layout)
}

test "boards agree with the model" (seed: u64) {
  var rng = random.new(seed)
  dots = random_dots(edit rng)
  spaces_slide = each(false, true)
  designs = List.filled_by(4, _ => {
    design = random_design(edit rng, dots)
    if spaces_slide { with_sliding_space(edit rng, design) } else { design }
  })

  columns = List.filled_by(1 + rng.below(4), _ => random_column(edit rng))
  entries = List.filled_by(rng.below(5), _ => {
    List.filled_by(
      max(rng.below(columns.size + 1), rng.below(columns.size + 1)),
      _ => random_field(edit rng),
    )
  })

  layout = BoardLayout {
    width: rng.below(15 * columns.size),
    height: if rng.below(2) == 0 { none } else { rng.below(24) },
    align: Align.all[rng.below(3)],
    column_gap: rng.below(3),
    entry_gap: rng.below(3),
  }

  expect_same_board(designs, random_preference(edit rng), entries, columns, layout)
}

// Sets the fields of a board's entries side by side, and the entries one below another.
part board_spec

import ./banner { Align, Cell, has_look, has_no_braille_blank, line_margin, margin_of }
import ./column { Column, Place }
import ./letter { Letter }
import ./line { Line, marks_have_planned_looks, plans_in }
import ./plan { are_all_seen, columns_of, look_at }
import ./wrap

// A field's lines, and where they go. `styles` has the style of each of its spans.
pub type Block<Style: Owned> {
  pub readonly lines: List<Line>,
  pub readonly styles: List<Style>,
  pub readonly place: Place,
  pub readonly align: Align,
  pub readonly indent: Size,
}
  claim every line in @lines { line.width <= @place.width }

// The lines of an entry that share a baseline. `blocks` has the positions of those that have such
// a line, so that a long field doesn't make every row visit its short neighbors.
data Band { blocks: List<Size>, ascent: Size, descent: Size }

// Wraps a field in its column, which has to be as wide as the field needs.
pub fn Block.new(
  letters: [Letter],
  take styles: List<Style>,
  column: Column,
  place: Place,
) -> Block<Style> {
  from letters
  claim result.is_of(letters, styles, column, place)

  lines = wrap.lines_of(letters, place.width, column.wrap) else panic("the column is too narrow")
  Block { lines, styles, place, align: column.align, indent: column.indent }
}

// Returns the number of rows that `paint` would make, or the largest Int if it's more than that.
pub fn height_of<Style: Owned>(entries: [List<Block<Style>>], gap: Size) -> Int {
  claim result == min(rows_needed(entries, gap), Int.max_value())

  var height = 0
  for done, blocks in entries {
    invariant height == min(rows_needed(entries[..done], gap), Int.max_value())

    added = bands_of(blocks).sum(band => band.ascent + band.descent)
    if height > 0 and added > 0 { height = height.saturating_add(gap) }
    height = height.saturating_add(added)
  }

  height
}

// Returns the entries' rows, top first, with `gap` empty ones between the entries that have any.
pub fn paint<Style: Owned + Copy>(
  entries: [List<Block<Style>>],
  gap: Size,
) -> List<List<Cell<Style>>> {
  proved require every blocks in entries { are_in_order(blocks) }

  claim shows(result, entries, gap) and result.size == rows_needed(entries, gap)
  claim every row in result {
    row.size == 0 or any blocks in entries { ends_within(row, blocks) }
  }

  claim has_no_braille_blank(result)

  var rows = List<List<Cell<Style>>>()
  for done, blocks in entries {
    invariant shows(rows, entries[..done], gap) and rows.size == rows_needed(entries[..done], gap)

    spec above = rows
    entry_rows = paint_entry(blocks)
    if rows.size > 0 and entry_rows.size > 0 { rows.grow_by(gap, []) }
    spec added = entry_rows
    rows.append(entry_rows)
    prove identical(rows[..above.size], above)
    prove identical(rows[rows.size - added.size..], added)
  }

  rows
}

// Returns the band of the first lines, then that of the second lines, and so on.
fn bands_of<Style: Owned>(blocks: [Block<Style>]) -> List<Band> {
  claim result.size == line_count(blocks)
  claim every number, band in result { band.is_of(blocks, number) }

  var bands = List<Band>()
  for at, block in blocks {
    invariant bands.size == line_count(blocks[..at])
    invariant every number, band in bands { band.is_of(blocks[..at], number) }

    bands.grow_to(block.lines.size, Band { blocks: [], ascent: 0, descent: 0 })
    for number, line in block.lines { bands[number].add(at, line) }
  }

  bands
}

fn Band.add(edit self, block: Size, line: Line) {
  @blocks.push(block)
  @ascent = max(@ascent, line.canvas.ascent)
  @descent = max(@descent, line.canvas.rows.size - line.canvas.ascent)
}

fn paint_entry<Style: Owned + Copy>(blocks: [Block<Style>]) -> List<List<Cell<Style>>> {
  proved require are_in_order(blocks)

  claim shows_entry(result, blocks, line_count(blocks)) and result.size == entry_height(blocks)
  claim every row in result { ends_within(row, blocks) }
  claim has_no_braille_blank(result)

  var rows = List<List<Cell<Style>>>()
  for number, band in bands_of(blocks) {
    // The rows so far show each field's earlier lines, and each pass adds the next of each.
    invariant shows_entry(rows, blocks, number)

    rows.append(paint_band(blocks, band, number))
  }

  rows
}

// Returns the rows of the band that has each block's line `number`.
fn paint_band<Style: Owned + Copy>(
  blocks: [Block<Style>],
  band: Band,
  number: Size,
) -> List<List<Cell<Style>>> {
  proved require are_in_order(blocks) and band.is_of(blocks, number)

  claim shows_band(result, blocks, number) and result.size == band_height(blocks, number)
  claim every row in result { ends_within(row, blocks) }
  claim has_no_braille_blank(result)

  var rows = List<List<Cell<Style>>>()
  for level in -band.ascent..band.descent {
    invariant rows.size == band.ascent + level

    rows.push(paint_row(blocks, band, number, level))
  }

  prove every level: Int {
    shows_row(rows.get(band.ascent + level) else [], blocks, number, level)
  } by {
    if not (-band.ascent <= level < band.descent) { no_ink_outside_band(blocks, number, level) }
  }

  rows
}

// Levels count down from 0, which is just under the baseline.
fn paint_row<Style: Owned + Copy>(
  blocks: [Block<Style>],
  band: Band,
  number: Size,
  level: Int,
) -> List<Cell<Style>> {
  proved require are_in_order(blocks) and band.lists(blocks, number)

  claim shows_row(result, blocks, number, level) and ends_within(result, blocks)
  claim has_no_braille_blank([result])

  var row = List<Cell<Style>>()
  for done, at in band.blocks {
    invariant row.size == 0 or (done > 0 and row.size <= blocks[band.blocks[done - 1]].place.end())
    invariant every earlier in 0..done {
      blocks[band.blocks[earlier]].is_painted_in(row, number, level)
    }

    invariant every x, cell in row {
      (cell.char == ' ' and cell.style is none)
        or any other in blocks { other.has_line(number) and other.place.has(x) }
    }

    block = blocks[at]
    line = block.lines[number]
    start = block.place.start + line_margin(line, block.place.width, block.align, block.indent)
    row.append(banner.paint_row(line.canvas.row(level), start - row.size, line, block.styles))
  }

  prove every block in blocks { block.is_shown_in(row, number, level) } by {
    if block.has_line(number) { painted_line_is_shown(row, block, number, level) }
  }

  row
}

// Sets the fields of a board's entries side by side, and the entries one below another.
import ./banner { Align, Cell }
import ./column { Column, Place }
import ./letter { Letter }
import ./line { Line }
import ./wrap

// A field's lines, and where they go. `styles` has the style of each of its spans.
pub type Block<Style: Owned> { lines: List<Line>, styles: List<Style>, place: Place, align: Align }

// The lines of an entry that share a baseline. `blocks` has the positions of those that have such
// a line, so that a long field doesn't make every row visit its short neighbors.
data Band { blocks: List<Size>, ascent: Size, descent: Size }

// Wraps a field in its column, which has to be as wide as the field needs.
pub fn Block.new(
  letters: [Letter],
  take styles: List<Style>,
  column: Column,
  place: Place,
) -> Block<Style> {
  lines = wrap.lines_of(letters, place.width, column.wrap) else panic("the column is too narrow")
  Block { lines, styles, place, align: column.align }
}

// Returns the number of rows that `paint` would make, or the largest Int if it's more than that.
pub fn height_of<Style: Owned>(entries: [List<Block<Style>>], gap: Size) -> Int {
  var height = 0
  for blocks in entries {
    entry_height = bands_of(blocks).sum(band => band.ascent + band.descent)
    if height > 0 and entry_height > 0 { height = height.saturating_add(gap) }
    height = height.saturating_add(entry_height)
  }

  height
}

// Returns the entries' rows, top first, with `gap` empty ones between the entries that have any.
pub fn paint<Style: Owned + Copy>(
  entries: [List<Block<Style>>],
  gap: Size,
) -> List<List<Cell<Style>>> {
  var rows = List<List<Cell<Style>>>()
  for blocks in entries {
    entry_rows = paint_entry(blocks)
    if rows.size > 0 and entry_rows.size > 0 { rows.grow_by(gap, []) }
    rows.append(entry_rows)
  }

  rows
}

// Returns the band of the first lines, then that of the second lines, and so on.
fn bands_of<Style: Owned>(blocks: [Block<Style>]) -> List<Band> {
  var bands = List<Band>()
  for at, block in blocks {
    bands.grow_to(block.lines.size, Band { blocks: [], ascent: 0, descent: 0 })
    for number, line in block.lines { bands[number].add(at, line) }
  }

  bands
}

fn Band.add(edit self, block: Size, line: Line) {
  @blocks.push(block)
  @ascent = max(@ascent, line.canvas.ascent)
  @descent = max(@descent, line.canvas.rows.size - line.canvas.ascent)
}

fn paint_entry<Style: Owned + Copy>(blocks: [Block<Style>]) -> List<List<Cell<Style>>> {
  var rows = List<List<Cell<Style>>>()
  for number, band in bands_of(blocks) {
    for level in -band.ascent..band.descent { rows.push(paint_row(blocks, band, number, level)) }
  }

  rows
}

// Returns a row of the band that has each block's line `number`. Levels count down from 0, which is
// just under the baseline.
fn paint_row<Style: Owned + Copy>(
  blocks: [Block<Style>],
  band: Band,
  number: Size,
  level: Int,
) -> List<Cell<Style>> {
  var row = List<Cell<Style>>()
  for at in band.blocks {
    block = blocks[at]
    line = block.lines[number]
    start = block.place.start + block.align.indent(block.place.width - line.width)
    row.append(banner.paint_row(line.canvas.row(level), start - row.size, line, block.styles))
  }

  row
}

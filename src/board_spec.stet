// What it means for a board's rows to show its fields. None of this is compiled.
part of board

// Says whether the block has the lines that a banner of these letters would have in this column.
pub spec fn Block.is_of(
  self,
  letters: [Letter],
  styles: [Style],
  column: Column,
  place: Place,
) -> Bool {
  @place == place
    and @align == column.align
    and @indent == column.indent
    and identical(@styles, styles)
    and wrap.plans_for(letters, place.width, column.wrap) is some(plans)
    and identical(plans_in(@lines), plans)
    and identical(wrap.shown_on(plans), wrap.shown(letters))
    and plans.all(planned => are_all_seen(planned.letters, columns_of(planned.letters)))
}

// Says whether the rows show these entries, top first, with their gaps and nothing else.
pub spec fn shows<Style: Owned>(
  rows: [List<Cell<Style>>],
  entries: [List<Block<Style>>],
  gap: Size,
) -> Bool {
  last = entries.last() else return rows.is_empty()
  above = entries[..entries.size - 1]
  gap_top = rows_needed(above, gap)
  top = rows.size - entry_height(last)
  rows.size == rows_needed(entries, gap)
    and 0 <= gap_top <= top <= rows.size
    and shows(rows[..gap_top], above, gap)
    and (every y in gap_top..top { rows[y].is_empty() })
    and shows_entry(rows[top..], last, line_count(last))
}

// An entry that has no rows has no gap either.
pub spec fn rows_needed<Style: Owned>(entries: [List<Block<Style>>], gap: Size) -> Int {
  claim result >= 0

  last = entries.last() else return 0
  above = rows_needed(entries[..entries.size - 1], gap)
  above + entry_height(last) + if above > 0 and entry_height(last) > 0 { gap } else { 0 }
}

spec fn entry_height<Style: Owned>(blocks: [Block<Style>]) -> Int {
  claim result >= 0

  range_list(0, line_count(blocks)).sum(number => band_height(blocks, number))
}

spec fn line_count<Style: Owned>(blocks: [Block<Style>]) -> Int {
  claim result >= 0 and every block in blocks { block.lines.size <= result }

  last = blocks.last() else return 0
  max(line_count(blocks[..blocks.size - 1]), last.lines.size)
}

spec fn band_height<Style: Owned>(blocks: [Block<Style>], number: Int) -> Int {
  ascent_of(blocks, number) + descent_of(blocks, number)
}

// A band is as high and as deep as its lines. A field that has run out of them adds nothing.
spec fn ascent_of<Style: Owned>(blocks: [Block<Style>], number: Int) -> Int {
  claim result >= 0
  claim every block in blocks {
    if block.lines.get(number) is some(line) { line.plan().ascent <= result }
  }

  last = blocks.last() else return 0
  max(
    ascent_of(blocks[..blocks.size - 1], number),
    if last.lines.get(number) is some(line) { line.plan().ascent } else { 0 },
  )
}

spec fn descent_of<Style: Owned>(blocks: [Block<Style>], number: Int) -> Int {
  claim result >= 0
  claim every block in blocks {
    if block.lines.get(number) is some(line) { line.plan().descent <= result }
  }

  last = blocks.last() else return 0
  max(
    descent_of(blocks[..blocks.size - 1], number),
    if last.lines.get(number) is some(line) { line.plan().descent } else { 0 },
  )
}

// Says whether the rows show the first `count` lines of an entry's fields.
spec fn shows_entry<Style: Owned>(
  rows: [List<Cell<Style>>],
  blocks: [Block<Style>],
  count: Int,
) -> Bool {
  decreases count

  if count <= 0 { return rows.is_empty() }
  top = rows.size - band_height(blocks, count - 1)
  0 <= top <= rows.size
    and shows_entry(rows[..top], blocks, count - 1)
    and shows_band(rows[top..], blocks, count - 1)
}

// This is about every level, and not just the band's rows, so no ink is cut off.
spec fn shows_band<Style: Owned>(
  rows: [List<Cell<Style>>],
  blocks: [Block<Style>],
  number: Int,
) -> Bool {
  opaque

  every level: Int {
    shows_row(rows.get(ascent_of(blocks, number) + level) else [], blocks, number, level)
  }
}

// A row has each field's line in its column, and blanks everywhere else. It isn't padded.
spec fn shows_row<Style: Owned>(
  row: [Cell<Style>],
  blocks: [Block<Style>],
  number: Int,
  level: Int,
) -> Bool {
  opaque

  (row.size == 0 or row[row.size - 1].style is not none)
    and (every block in blocks { block.is_shown_in(row, number, level) })
    and every x, cell in row {
      (cell.char == ' ' and cell.style is none)
        or any block in blocks { block.has_line(number) and block.place.has(x) }
    }
}

spec fn Block.has_line(self, number: Int) -> Bool { 0 <= number < @lines.size }

// The column shows just this line's ink, and the line has none outside the column.
spec fn Block.is_shown_in(self, row: [Cell<Style>], number: Int, level: Int) -> Bool {
  opaque

  line = @lines.get(number) else return true
  left = @place.start + margin_of(line.plan(), @place.width, @align, @indent)
  every x: Int {
    look = look_at(line.letters, level, x)
    if @place.has(left + x) { has_look(row, left + x, look, @styles) } else { look is :blank }
  }
}

pub spec fn are_in_order<Style: Owned>(blocks: [Block<Style>]) -> Bool {
  every right in 0..blocks.size {
    every left in 0..right { blocks[left].place.end() <= blocks[right].place.start }
  }
}

// Says whether a row is empty, or else ends no further right than some block's column does.
pub spec fn ends_within<Style: Owned>(row: [Cell<Style>], blocks: [Block<Style>]) -> Bool {
  row.size == 0 or any block in blocks { row.size <= block.place.end() }
}

spec fn Band.is_of<Style: Owned>(self, blocks: [Block<Style>], number: Int) -> Bool {
  @ascent == ascent_of(blocks, number)
    and @descent == descent_of(blocks, number)
    and @lists(blocks, number)
}

spec fn Band.lists<Style: Owned>(self, blocks: [Block<Style>], number: Int) -> Bool {
  (every at in @blocks { at < blocks.size and blocks[at].has_line(number) })
    and (every at, block in blocks { not block.has_line(number) or @blocks.has(at) })
    and every right in 0..@blocks.size {
      every left in 0..right { @blocks[left] < @blocks[right] }
    }
}

// A line whose marks are in a row is shown there.
proof fn painted_line_is_shown<Style: Owned>(
  row: [Cell<Style>],
  block: Block<Style>,
  number: Size,
  level: Int,
) {
  require block.has_line(number), Int.min_value() <= level <= Int.max_value()
  require block.is_painted_in(row, number, level)

  claim block.is_shown_in(row, number, level)

  line = block.lines[number]
  left = block.place.start + margin_of(line.plan(), block.place.width, block.align, block.indent)
  prove every x: Int {
    look = look_at(line.letters, level, x)
    if block.place.has(left + x) {
      has_look(row, left + x, look, block.styles)
    } else {
      look is :blank
    }
  } by {
    marks_have_planned_looks(line, level, x)
  }
}

spec fn Block.is_painted_in(self, row: [Cell<Style>], number: Int, level: Int) -> Bool {
  line = @lines.get(number) else return true
  left = @place.start + margin_of(line.plan(), @place.width, @align, @indent)
  every x in @place.start..@place.end() {
    has_look(row, x, line.look_of(line.canvas.mark(level, x - left)), @styles)
  }
}

proof fn no_ink_outside_band<Style: Owned>(blocks: [Block<Style>], number: Size, level: Int) {
  require Int.min_value() <= level <= Int.max_value()
  require level < -ascent_of(blocks, number) or level >= descent_of(blocks, number)

  claim shows_row([], blocks, number, level)

  prove every block in blocks { block.is_shown_in([], number, level) } by {
    if block.has_line(number) { painted_line_is_shown([], block, number, level) }
  }
}

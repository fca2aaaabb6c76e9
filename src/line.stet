// Sets letters on one line, sliding each as close as it may come to those before it.
import ./font { Font }
import ./glyph { Glyph, Ink, Strip }
import ./letter { Letter }
import ./rules { Stroke }

// What a line has in one place. Each Size is the position of a letter in the line.
pub type Mark = blank | protected(Size) | stroke(Size, Stroke) | merged(Merge)

// Two letters' strokes in one cell, which shows `stroke` in the style of the letter `owner`.
pub data Merge { left: Size, right: Size, stroke: Stroke, owner: Size }

pub type Line {
  // The letters that were offered. The line has the first `columns.size` of them.
  pub readonly letters: [Letter],
  // The column where each letter starts.
  pub readonly columns: List<Size> = [],
  // No row ends with a blank, so a row's size is where the room for the next letter begins.
  pub readonly rows: List<List<Mark>> = [],
  // How many of the rows are on or above the baseline.
  pub readonly ascent: Size = 0,
  pub readonly width: Size = 0,
}

// Returns a line with no letters, as high as the font.
pub fn Line.empty(font: Font) -> Line {
  var line = Line { letters: [] }
  line.make_room(font)
  line
}

// Returns a line of as many of the first letters as fit in the width.
pub fn Line.fill(letters: [Letter], max_width: Size) -> Line {
  var line = Line { letters }
  for letter in letters {
    column = line.closest_column(letter)
    if column > max_width - letter.glyph.width { break }
    line.make_room(letter.font)
    line.draw(letter, column)
  }

  line
}

pub fn Line.letter_count(self) -> Size { @columns.size }

// Returns a row by its level, which is 0 just under the baseline and grows downward. Every font
// counts levels that way, which is what aligns them.
fn Line.row(self, level: Int) -> [Mark] {
  if 0 <= @ascent + level < @rows.size { @rows[@ascent + level] } else { [] }
}

// Returns the leftmost column that the next letter can slide to. It's the end of each row that
// stops it, whichever earlier letter drew that.
fn Line.closest_column(self, letter: Letter) -> Size {
  var column = @first_column_in_order(letter.glyph)
  for y, strip in letter.glyph.strips {
    if strip.ink.is_empty() { continue }
    row = @row(y - letter.font.ascent)
    overlap = if @merge_with(row, letter, strip) is none { 0 } else { 1 }
    column = max(column, row.size - overlap - strip.indent)
  }

  column
}

// A letter starts and ends to the right of where the one before it does. Otherwise letters that
// share no row, such as . and ', would pile up or swap, and a thin letter could merge away.
fn Line.first_column_in_order(self, glyph: Glyph) -> Size {
  previous_column = @columns.last() else return 0
  if glyph.stands_apart or @letters[@columns.size - 1].glyph.stands_apart { return @width }
  max(previous_column, @width - glyph.width) + 1
}

// Returns what a row's last mark and the start of the next letter's strip would merge into. A cell
// that has merged takes no third stroke, since no rule says that all three may share it.
fn Line.merge_with(self, row: [Mark], letter: Letter, strip: Strip) -> Merge? {
  :stroke(left, left_stroke) = try row.last() else return none
  :stroke(right_stroke) = try strip.ink.first() else return none
  stroke = try rules.merge(letter.font.rules, left_stroke, right_stroke)
  if rules.merge(@letters[left].font.rules, left_stroke, right_stroke) != stroke { return none }

  right = @columns.size
  owner = if stroke == left_stroke and stroke != right_stroke { left } else { right }
  Merge { left, right, stroke, owner }
}

// Adds empty rows until the line is as high and as deep as the font.
fn Line.make_room(edit self, font: Font) {
  if font.ascent > @ascent {
    @rows = List.filled(font.ascent - @ascent, List<Mark>()) + @rows
    @ascent = font.ascent
  }

  @rows.grow_to(@ascent + font.descent, [])
}

fn Line.draw(edit self, letter: Letter, column: Size) {
  top = @ascent - letter.font.ascent
  for y, strip in letter.glyph.strips {
    if strip.ink.is_empty() { continue }
    merge = @merge_with(@rows[top + y], letter, strip)
    draw_strip(edit @rows[top + y], column + strip.indent, strip.ink, @columns.size, merge)
  }

  @columns.push(column)
  @width = column + letter.glyph.width
}

// Draws a letter's ink from `start`, which is past the row's end, or on its last mark if they
// merge.
fn draw_strip(edit row: List<Mark>, start: Size, ink: [Ink], owner: Size, merge: Merge?) {
  require start >= row.size or (start == row.size - 1 and merge is not none)

  row.grow_to(start, :blank)
  if start < row.size and merge is some(merged) { row[start] = :merged(merged) }
  for x in row.size - start..ink.size { row.push(mark_of(ink[x], owner)) }
}

fn mark_of(ink: Ink, owner: Size) -> Mark {
  match ink {
    :blank => :blank
    :protected => :protected(owner)
    :stroke(stroke) => :stroke(owner, stroke)
  }
}

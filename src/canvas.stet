// The rows of one line while its letters are drawn, from left to right.
//
// The functions here take the line's letters, and the position `at` of the one to be drawn next.
part canvas_spec

import ./font { Font }
import ./glyph { Ink, Strip }
import ./letter { Letter }
import ./rules { Stroke }

// What a line has in one cell. Each Size is the position of a letter in the line.
pub type Mark = blank | protected(Size) | stroke(Size, Stroke) | merged(Merge)

// Two letters' strokes in one cell, which shows `stroke` in the style of the letter `owner`. If it
// `is_double`, both letters have that very stroke, so either could be left out unnoticed.
pub data Merge { left: Size, right: Size, stroke: Stroke, owner: Size, is_double: Bool }

// Says whether a reader can tell from this cell that the letter is there.
pub fn Mark.reveals(self, letter: Size) -> Bool {
  match self {
    :blank | :protected(_) => false
    :stroke(owner, _) => owner == letter
    :merged(merge) => merge.owner == letter and not merge.is_double
  }
}

pub type Canvas {
  // No row ends with a blank, so a row's size is where the room for the next letter begins.
  pub readonly rows: List<List<Mark>>,
  // How many of the rows are on or above the baseline.
  pub readonly ascent: Size,
}
  claim every row in @rows { row.size == 0 or row[row.size - 1] is not :blank }

pub fn Canvas.new() -> Canvas { Canvas { rows: [], ascent: 0 } }

// Returns a row by its level, which is 0 just under the baseline and grows downward. Every font
// counts levels that way, which is what aligns them.
pub fn Canvas.row(self, level: Int) -> [Mark] {
  if -@ascent <= level < @rows.size - @ascent { @rows[@ascent + level] } else { [] }
}

// Returns the leftmost column, down to `limit`, that a letter can slide to. It's the end of each
// row that stops it, whichever earlier letter drew that.
pub fn Canvas.closest_column(self, letters: [Letter], at: Size, limit: Size) -> Size {
  claim result >= limit and @has_room(letters, at, result)
  claim every column in limit..result { not @has_room(letters, at, column) }

  var column = limit
  for y, strip in letters[at].glyph.strips {
    if strip.ink.is_empty() { continue }
    row = @row(y - letters[at].font.ascent)
    overlap = if merge_of(row, strip, letters, at) is none { 0 } else { 1 }
    column = max(column, row.size - overlap - strip.offset)
  }

  column
}

// Returns what a row's last mark and the start of a letter's strip would merge into. A cell that
// has merged takes no third stroke, since no rule says that all three may share it.
fn merge_of(row: [Mark], strip: Strip, letters: [Letter], at: Size) -> Merge? {
  claim (result is not none) == may_merge(row, strip, letters, at)
  claim if result is some(merge) {
    row.size > 0
      and strip.ink.size > 0
      and is_drawn_over(row[row.size - 1], strip.ink[0], :merged(merge), letters, at)
  }

  :stroke(left, left_stroke) = try row.last() else return none
  :stroke(right_stroke) = try strip.ink.first() else return none
  stroke = try rules.merge(letters[at].font.rules, left_stroke, right_stroke)
  if rules.merge(letters[left].font.rules, left_stroke, right_stroke) != stroke { return none }

  owner = if stroke == left_stroke and stroke != right_stroke { left } else { at }
  is_double = stroke == left_stroke and stroke == right_stroke
  Merge { left, right: at, stroke, owner, is_double }
}

// Returns the earlier letter that a row of a letter would merge with, if it were drawn at a column.
pub fn Canvas.merges_with(self, letters: [Letter], at: Size, column: Size, y: Size) -> Size? {
  strip = letters[at].glyph.strips[y]
  if strip.ink.is_empty() { return none }
  mark = try @row(y - letters[at].font.ascent).get(column + strip.offset)
  if mark is :stroke(earlier, _) { earlier } else { none }
}

// Returns the mark that a cell would have, if a letter were drawn at a column.
pub fn Canvas.preview(self, letters: [Letter], at: Size, column: Size, level: Int, x: Int) -> Mark {
  proved require at < letters.size and @has_room(letters, at, column)

  claim is_drawn_over(@mark(level, x), letters[at].ink(level, x - column), result, letters, at)

  row = @row(level)
  mark = row.get(x) else :blank
  strip = letters[at].glyph.strips.get(letters[at].font.ascent + level) else return mark
  ink = strip.ink.get(x - column - strip.offset) else return mark
  if x >= row.size { return mark_of(ink, at) }
  :merged(merge_of(row, strip, letters, at) else panic("the letter slid too far"))
}

// Adds empty rows until the canvas is as high and as deep as the font.
pub fn Canvas.make_room(edit self, font: Font) {
  claim @ascent == max(old @ascent, font.ascent)
    and @descent() == max((old self).descent(), font.descent)
  claim every level: Int { @row(level) == (old self).row(level) }
  claim every width: Size {
    if (old self).is_within(width) { @is_within(width) }
  }

  if font.ascent > @ascent {
    @rows = List.filled(font.ascent - @ascent, List<Mark>()) + @rows
    @ascent = font.ascent
  }

  @rows.grow_to(@ascent + font.descent, [])
}

// Draws a letter, once there's room for its font, no further left than its closest column.
pub fn Canvas.draw(edit self, letters: [Letter], at: Size, column: Size) {
  require letters[at].font.ascent <= @ascent
  require letters[at].glyph.strips.size - letters[at].font.ascent <= @rows.size - @ascent
  proved require @has_room(letters, at, column)

  spec end = column + letters[at].glyph.width

  claim @ascent == old @ascent and @rows.size == old @rows.size
  claim if (old self).is_within(end) { @is_within(end) }
  claim every level: Int {
    every x: Int {
      is_drawn_over(
        (old self).mark(level, x),
        letters[at].ink(level, x - column),
        @mark(level, x),
        letters,
        at,
      )
    }
  }

  top = @ascent - letters[at].font.ascent
  for y, strip in letters[at].glyph.strips {
    invariant every index in 0..@rows.size {
      if top <= index < top + y {
        is_strip_drawn(
          (old @rows)[index],
          letters[at].glyph.strips[index - top],
          @rows[index],
          letters,
          at,
          column,
        )
      } else {
        @rows[index] == (old @rows)[index]
      }
    }

    if not strip.ink.is_empty() { draw_strip(edit @rows[top + y], strip, letters, at, column) }
  }
}

fn draw_strip(edit row: List<Mark>, strip: Strip, letters: [Letter], at: Size, column: Size) {
  proved require is_clear(row, strip, letters, at, column)

  claim row.size == column + strip.offset + strip.ink.size
  claim is_strip_drawn(old row, strip, row, letters, at, column)

  start = column + strip.offset
  if start < row.size {
    row[start] = :merged(merge_of(row, strip, letters, at) else panic("the letter slid too far"))
  }

  row.grow_to(start, :blank)
  for ink in strip.ink[row.size - start..] { row.push(mark_of(ink, at)) }
}

fn mark_of(ink: Ink, owner: Size) -> Mark {
  match ink {
    :blank => :blank
    :protected => :protected(owner)
    :stroke(stroke) => :stroke(owner, stroke)
  }
}

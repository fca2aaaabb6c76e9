// The terms in which the claims about a canvas are written. None of this is compiled.
part of canvas

pub spec fn Canvas.is_within(self, width: Int) -> Bool {
  every row in @rows { row.size <= width }
}

pub spec fn Canvas.descent(self) -> Int { @rows.size - @ascent }

// Says whether every row of a letter is clear of what's drawn, or overlaps it by one merging cell.
pub spec fn Canvas.has_room(self, letters: [Letter], at: Size, column: Int) -> Bool {
  every y in 0..letters[at].glyph.strips.size { @has_room_in_row(letters, at, y, column) }
}

spec fn Canvas.has_room_in_row(self, letters: [Letter], at: Size, y: Int, column: Int) -> Bool {
  is_clear(@row(y - letters[at].font.ascent), letters[at].glyph.strips[y], letters, at, column)
}

spec fn is_clear(row: [Mark], strip: Strip, letters: [Letter], at: Size, column: Int) -> Bool {
  strip.ink.is_empty()
    or column + strip.offset >= row.size
    or (column + strip.offset == row.size - 1 and may_merge(row, strip, letters, at))
}

spec fn may_merge(row: [Mark], strip: Strip, letters: [Letter], at: Size) -> Bool {
  :stroke(owner, left) = mark_in(row, row.size - 1) else return false
  :stroke(right) = strip.ink_at(strip.offset) else return false
  owner < letters.size
    and at < letters.size
    and rules.merge(letters[owner].font.rules, left, right) is some(merged)
    and rules.merge(letters[at].font.rules, left, right) == merged
}

// Returns what's in a cell. Levels count down from 0, which is just under the baseline.
pub spec fn Canvas.mark(self, level: Int, x: Int) -> Mark {
  y = @ascent + level
  if 0 <= y < @rows.size { mark_in(@rows[y], x) } else { :blank }
}

spec fn mark_in(row: [Mark], x: Int) -> Mark {
  if 0 <= x < row.size { row[x] } else { :blank }
}

spec fn is_strip_drawn(
  before: [Mark],
  strip: Strip,
  after: [Mark],
  letters: [Letter],
  at: Size,
  column: Int,
) -> Bool {
  every x: Int {
    is_drawn_over(mark_in(before, x), strip.ink_at(x - column), mark_in(after, x), letters, at)
  }
}

// Says whether drawing a letter's ink over the mark `before` may leave the mark `after`.
pub spec fn is_drawn_over(
  before: Mark,
  ink: Ink,
  after: Mark,
  letters: [Letter],
  at: Size,
) -> Bool {
  match ink {
    :blank => after == before
    :protected => before is :blank and after == :protected(at)
    :stroke(right) => match before {
      :blank => after == :stroke(at, right)
      :stroke(owner, left) => after is :merged(merge)
        and merge.left == owner
        and merge.right == at
        and merge.is_permitted(letters, left, right)
      else => false
    }
  }
}

// Says whether both letters' fonts have these strokes merge as they did, and the right letter owns
// the cell.
pub spec fn Merge.is_permitted(self, letters: [Letter], left: Stroke, right: Stroke) -> Bool {
  @left < letters.size
    and @right < letters.size
    and rules.merge(letters[@left].font.rules, left, right) == @stroke
    and rules.merge(letters[@right].font.rules, left, right) == @stroke
    and @owner == if @stroke == right or @stroke != left { @right } else { @left }
    and @is_double == (left == right and @stroke == left)
}

// Says whether a letter's ink can slide to a cell from the right, and then stay there.
pub spec fn Canvas.is_open(
  self,
  letters: [Letter],
  at: Size,
  ink: Ink,
  level: Int,
  x: Int,
) -> Bool {
  require at < letters.size

  (every later: Int { later <= x or @mark(level, later) is :blank }) and match @mark(level, x) {
    :blank => true
    :stroke(owner, left) => owner < letters.size
      and ink is :stroke(right)
      and letters[owner].merged(letters[at], left, right) is not none
    else => false
  }
}

// Looking at just the ends of the rows is the same as looking at every cell.
pub proof fn room_is_open_cells(canvas: Canvas, letters: [Letter], at: Size, column: Size) {
  require at < letters.size

  spec letter = letters[at]
  claim canvas.has_room(letters, at, column) == every y, strip in letter.glyph.strips {
    every x in 0..letter.glyph.width {
      strip.ink_at(x) is :blank
        or canvas.is_open(letters, at, strip.ink_at(x), y - letter.font.ascent, column + x)
    }
  }
}

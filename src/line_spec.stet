// What it means for a line to show its letters faithfully. None of this is compiled.
part of line

// Says whether every cell shows just the ink that the letters have there.
spec fn is_faithful(canvas: Canvas, letters: [Letter], columns: [Size]) -> Bool {
  every level: Int {
    every x: Int {
      accounts_for_all_ink(canvas.mark(level, x), letters, columns, level, x)
    }
  }
}

// A cell has one letter's stroke or protected blank, or two strokes that a rule merges, or nothing.
// No other letter has any ink there, so none is hidden.
spec fn accounts_for_all_ink(
  mark: Mark,
  letters: [Letter],
  columns: [Size],
  level: Int,
  x: Int,
) -> Bool {
  is_real = match mark {
    :blank => true
    :protected(owner) => ink_of(owner, letters, columns, level, x) is :protected
    :stroke(owner, stroke) => ink_of(owner, letters, columns, level, x) == :stroke(stroke)
    :merged(merge) => merge.left < merge.right
      and ink_of(merge.left, letters, columns, level, x) is :stroke(left)
      and ink_of(merge.right, letters, columns, level, x) is :stroke(right)
      and merge.is_permitted(letters, left, right)
  }

  is_real and every at in 0..columns.size {
    names(mark, at) or ink_of(at, letters, columns, level, x) is :blank
  }
}

spec fn names(mark: Mark, at: Int) -> Bool {
  match mark {
    :blank => false
    :protected(owner) | :stroke(owner, _) => at == owner
    :merged(merge) => at == merge.left or at == merge.right
  }
}

spec fn ink_of(at: Int, letters: [Letter], columns: [Size], level: Int, x: Int) -> Ink {
  if 0 <= at < min(columns.size, letters.size) {
    letters[at].ink(level, x - columns[at])
  } else {
    :blank
  }
}

spec fn are_in_order(letters: [Letter], columns: [Size]) -> Bool {
  columns.size <= letters.size and every at in 1..columns.size {
    plan.is_in_order(letters[at - 1], columns[at - 1], letters[at], columns[at])
  }
}

pub spec fn Line.plan(self) -> Plan {
  Plan {
    letters: @letters,
    ascent: @canvas.ascent,
    descent: @canvas.descent(),
    is_continued: @is_continued,
  }
}

pub spec fn plans_in(lines: [Line]) -> [Plan] { lines.map(line => line.plan()) }

pub spec fn Line.look_of(self, mark: Mark) -> Look {
  (char, owner) = match mark {
    :blank => return :blank
    :protected(owner) => (Char(' '), owner)
    :stroke(owner, stroke) => (Char(stroke), owner)
    :merged(merge) => (Char(merge.stroke), merge.owner)
  }

  letter = @letters.get(owner) else return :forbidden
  :inked(char, letter.span)
}

pub proof fn marks_have_planned_looks(line: Line, level: Int, x: Int) {
  require Int.min_value() <= level <= Int.max_value(), Int.min_value() <= x <= Int.max_value()

  claim line.look_of(line.canvas.mark(level, x)) == plan.look_at(line.letters, level, x)

  mark = line.canvas.mark(level, x)
  prove accounts_for_all_ink(mark, line.letters, line.columns, level, x)

  named_letters_ink(mark, line.letters, line.letters.size, level, x)
}

proof fn named_letters_ink(mark: Mark, letters: [Letter], count: Int, level: Int, x: Int) {
  require count >= 0,
    mark is not :merged(_) or (mark is :merged(merge) and merge.left < merge.right)
  require every at in 0..count {
    names(mark, at) == (plan.ink_at(letters, at, level, x) is not :blank)
  }

  decreases count

  claim plan.inking(letters, count, level, x) == named_before(mark, count)

  if count > 0 { named_letters_ink(mark, letters, count - 1, level, x) }
}

spec fn named_before(mark: Mark, count: Int) -> [Int] {
  match mark {
    :blank => []
    :protected(owner) | :stroke(owner, _) => if owner < count { [owner] } else { [] }
    :merged(merge) => if merge.right < count {
      [merge.left, merge.right]
    } else if merge.left < count {
      [merge.left]
    } else {
      []
    }
  }
}

// The column that the canvas finds for the next letter is the one that the letters' ink calls for.
proof fn closest_is_leftmost(
  canvas: Canvas,
  letters: [Letter],
  columns: [Size],
  limit: Size,
  closest: Size,
  column: Size,
) {
  spec at = columns.size

  require at < letters.size <= Size.max_items(), is_faithful(canvas, letters, columns)
  require canvas.is_within(plan.end_of(letters[..at], columns))
  require limit
    == if at == 0 {
      0
    } else {
      first_column_after(letters[at - 1], columns[at - 1], letters[at])
    }

  require closest >= limit and is_ready(canvas, letters, columns, closest)
  require every earlier in limit..closest { not canvas.has_room(letters, at, earlier) }
  require column
    == if plan.are_all_seen(letters[..at + 1], columns + [closest]) { closest } else { closest + 1 }
  require plan.are_all_seen(letters[..at + 1], columns + [column])

  claim column == plan.leftmost_column(letters[..at], columns, letters[at])

  end = plan.end_of(letters[..at], columns)
  prove canvas.has_room(letters, at, end) and canvas.has_room(letters, at, column)
  if closest == end { lone_letter_hides_none(canvas, letters, columns, closest) }
  if at > 0 {
    prove every tried in 0..=column {
      plan.may_follow(letters[..at], columns, letters[at], tried) == (tried == column)
    } by {
      room_is_reach(canvas, letters, columns, tried)
    }

    prove if column < end { range_list(0, end)[column] == column }
  }
}

proof fn room_is_reach(canvas: Canvas, letters: [Letter], columns: [Size], column: Size) {
  spec at = columns.size

  require 0 < at < letters.size <= Size.max_items(), is_faithful(canvas, letters, columns)

  claim plan.can_slide_to(letters[..at], columns, letters[at], column)
    == (plan.is_in_order(letters[at - 1], columns[at - 1], letters[at], column)
      and canvas.has_room(letters, at, column))

  room_is_open_cells(canvas, letters, at, column)
  next = letters[at]
  prove every y, strip in next.glyph.strips {
    every x in 0..next.glyph.width {
      canvas.is_open(letters, at, strip.ink_at(x), y - next.font.ascent, column + x)
        == plan.can_reach(
          letters[..at],
          columns,
          next,
          strip.ink_at(x),
          y - next.font.ascent,
          column + x,
        )
    }
  } by {
    open_is_reach(canvas, letters, columns, strip.ink_at(x), y - next.font.ascent, column + x)
  }
}

proof fn open_is_reach(
  canvas: Canvas,
  letters: [Letter],
  columns: [Size],
  ink: Ink,
  level: Int,
  x: Int,
) {
  spec at = columns.size

  require at < letters.size, is_faithful(canvas, letters, columns)
  require Int.min_value() <= level <= Int.max_value(), Int.min_value() <= x <= Int.max_value()

  claim canvas.is_open(letters, at, ink, level, x)
    == plan.can_reach(letters[..at], columns, letters[at], ink, level, x)

  prove accounts_for_all_ink(canvas.mark(level, x), letters, columns, level, x)
}

// Says whether the canvas shows the letters so far, and has room for the next at a column.
spec fn is_ready(canvas: Canvas, letters: [Letter], columns: [Size], column: Size) -> Bool {
  columns.size < letters.size <= Size.max_items()
    and is_faithful(canvas, letters, columns)
    and plan.are_all_seen(letters[..columns.size], columns)
    and canvas.has_room(letters, columns.size, column)
}

spec fn is_seen_with_next(letters: [Letter], columns: [Size], column: Size, seen: Int) -> Bool {
  require 0 <= seen <= columns.size < letters.size

  plan.is_seen(letters[..columns.size + 1], columns + [column], seen)
}

proof fn revealed_is_seen(
  canvas: Canvas,
  letters: [Letter],
  columns: [Size],
  column: Size,
  seen: Size,
  mark: Mark,
  level: Int,
  x: Int,
) {
  spec at = columns.size

  require seen <= at < letters.size <= Size.max_items(), is_faithful(canvas, letters, columns)
  require Int.min_value() <= level <= Int.max_value(), Int.min_value() <= x <= Int.max_value()
  require is_drawn_over(
    canvas.mark(level, x),
    letters[at].ink(level, x - column),
    mark,
    letters,
    at,
  )

  claim mark.reveals(seen) == plan.is_seen_in(letters[..at + 1], columns + [column], seen, level, x)

  prove accounts_for_all_ink(canvas.mark(level, x), letters, columns, level, x)
}

proof fn met_letter_has_strokes(
  canvas: Canvas,
  letters: [Letter],
  columns: [Size],
  column: Size,
  y: Size,
) {
  spec at = columns.size

  require is_ready(canvas, letters, columns, column), y < letters[at].glyph.strips.size

  claim if canvas.merges_with(letters, at, column, y) is some(earlier) {
    earlier < at and letters[earlier].glyph.has_strokes()
  }
}

// Only the letters that the next one merges with can lose a stroke to it.
proof fn earlier_letters_stay_seen(
  canvas: Canvas,
  letters: [Letter],
  columns: [Size],
  column: Size,
) {
  spec at = columns.size

  require is_ready(canvas, letters, columns, column)
  require every y in 0..letters[at].glyph.strips.size {
    if canvas.merges_with(letters, at, column, y) is some(earlier) {
      earlier < at and is_seen_with_next(letters, columns, column, earlier)
    }
  }

  claim every seen in 0..at { is_seen_with_next(letters, columns, column, seen) } by {
    prove plan.is_seen(letters[..at], columns, seen)
    if every y in 0..letters[at].glyph.strips.size {
      canvas.merges_with(letters, at, column, y) != seen
    } {
      prove every y in 0..letters[seen].glyph.strips.size {
        every x in 0..letters[seen].glyph.width {
          if plan.is_seen_in(
            letters[..at],
            columns,
            seen,
            y - letters[seen].font.ascent,
            columns[seen] + x,
          ) {
            plan.is_seen_in(
              letters[..at + 1],
              columns + [column],
              seen,
              y - letters[seen].font.ascent,
              columns[seen] + x,
            )
          }
        }
      } by {
        unmet_stroke_stays(
          canvas,
          letters,
          columns,
          column,
          seen,
          y - letters[seen].font.ascent,
          columns[seen] + x,
        )
      }
    }
  }
}

proof fn unmet_stroke_stays(
  canvas: Canvas,
  letters: [Letter],
  columns: [Size],
  column: Size,
  seen: Size,
  level: Int,
  x: Int,
) {
  spec at = columns.size

  require is_ready(canvas, letters, columns, column), seen < at
  require Int.min_value() <= level <= Int.max_value(), Int.min_value() <= x <= Int.max_value()
  require every y in 0..letters[at].glyph.strips.size {
    canvas.merges_with(letters, at, column, y) != seen
  }

  claim if plan.is_seen_in(letters[..at], columns, seen, level, x) {
    plan.is_seen_in(letters[..at + 1], columns + [column], seen, level, x)
  }

  prove accounts_for_all_ink(canvas.mark(level, x), letters, columns, level, x)
  y = letters[at].font.ascent + level
  if letters[at].ink(level, x - column) is not :blank and canvas.mark(level, x) is not :blank {
    prove canvas.mark(level, x) is :stroke(owner, _)
      and canvas.merges_with(letters, at, column, y) == owner
  }
}

// A letter that merges with no other hides none, and is seen itself.
proof fn lone_letter_hides_none(canvas: Canvas, letters: [Letter], columns: [Size], column: Size) {
  spec at = columns.size

  require is_ready(canvas, letters, columns, column)
  require every y in 0..letters[at].glyph.strips.size {
    canvas.merges_with(letters, at, column, y) is none
  }

  claim plan.are_all_seen(letters[..at + 1], columns + [column])

  earlier_letters_stay_seen(canvas, letters, columns, column)
  next = letters[at]
  if next.glyph.strips.find_where(strip => strip.ink.any(ink => ink is :stroke(_))) is some(y)
      and next.glyph.strips[y].ink.find_where(ink => ink is :stroke(_)) is some(offset) {
    level = y - next.font.ascent
    x = next.glyph.strips[y].offset + offset
    prove canvas.mark(level, column + x) is :blank
    prove accounts_for_all_ink(:blank, letters, columns, level, column + x)
    prove plan.is_seen_in(letters[..at + 1], columns + [column], at, level, column + x)
  }
}

proof fn step_back_hides_none(canvas: Canvas, letters: [Letter], columns: [Size], column: Size) {
  require is_ready(canvas, letters, columns, column)

  claim if column < Size.largest() {
    plan.are_all_seen(letters[..columns.size + 1], columns + [column + 1])
  }

  if column < Size.largest() { lone_letter_hides_none(canvas, letters, columns, column + 1) }
}

// What it means for a line to show its letters faithfully. None of this is compiled.
part of line

// Says whether every cell shows just the ink that the letters have there.
spec fn is_faithful(canvas: Canvas, letters: [Letter], columns: [Size]) -> Bool {
  every level: Int {
    every x: Int {
      accounts_for_all_ink(canvas.mark(level, x), letters, columns, level, x)
    }
  }
}

// A cell has one letter's stroke or protected blank, or two strokes that a rule merges, or nothing.
// No other letter has any ink there, so none is hidden.
spec fn accounts_for_all_ink(
  mark: Mark,
  letters: [Letter],
  columns: [Size],
  level: Int,
  x: Int,
) -> Bool {
  is_real = match mark {
    :blank => true
    :protected(owner) => ink_of(owner, letters, columns, level, x) is :protected
    :stroke(owner, stroke) => ink_of(owner, letters, columns, level, x) == :stroke(stroke)
    :merged(merge) => merge.left < merge.right
      and ink_of(merge.left, letters, columns, level, x) is :stroke(left)
      and ink_of(merge.right, letters, columns, level, x) is :stroke(right)
      and merge.is_permitted(letters, left, right)
  }

  is_real and every at in 0..columns.size {
    names(mark, at) or ink_of(at, letters, columns, level, x) is :blank
  }
}

spec fn names(mark: Mark, at: Int) -> Bool {
  match mark {
    :blank => false
    :protected(owner) | :stroke(owner, _) => at == owner
    :merged(merge) => at == merge.left or at == merge.right
  }
}

spec fn ink_of(at: Int, letters: [Letter], columns: [Size], level: Int, x: Int) -> Ink {
  if 0 <= at < min(columns.size, letters.size) {
    letters[at].ink(level, x - columns[at])
  } else {
    :blank
  }
}

spec fn are_in_order(letters: [Letter], columns: [Size]) -> Bool {
  columns.size <= letters.size and every at in 1..columns.size {
    plan.is_in_order(letters[at - 1].glyph, columns[at - 1], letters[at].glyph, columns[at])
  }
}

pub spec fn Line.plan(self) -> Plan {
  Plan { letters: @letters, ascent: @canvas.ascent, descent: @canvas.descent() }
}

pub spec fn plans_in(lines: [Line]) -> [Plan] { lines.map(line => line.plan()) }

pub spec fn Line.look_of(self, mark: Mark) -> Look {
  (char, owner) = match mark {
    :blank => return :blank
    :protected(owner) => (Char(' '), owner)
    :stroke(owner, stroke) => (Char(stroke), owner)
    :merged(merge) => (Char(merge.stroke), merge.owner)
  }

  letter = @letters.get(owner) else return :forbidden
  :inked(char, letter.span)
}

pub proof fn marks_have_planned_looks(line: Line, level: Int, x: Int) {
  require Int.min_value() <= level <= Int.max_value(), Int.min_value() <= x <= Int.max_value()

  claim line.look_of(line.canvas.mark(level, x)) == plan.look_at(line.letters, level, x)

  mark = line.canvas.mark(level, x)
  prove accounts_for_all_ink(mark, line.letters, line.columns, level, x)

  named_letters_ink(mark, line.letters, line.letters.size, level, x)
}

proof fn named_letters_ink(mark: Mark, letters: [Letter], count: Int, level: Int, x: Int) {
  require count >= 0,
    mark is not :merged(_) or (mark is :merged(merge) and merge.left < merge.right)
  require every at in 0..count {
    names(mark, at) == (plan.ink_at(letters, at, level, x) is not :blank)
  }

  decreases count

  claim plan.inking(letters, count, level, x) == named_before(mark, count)

  if count > 0 { named_letters_ink(mark, letters, count - 1, level, x) }
}

spec fn named_before(mark: Mark, count: Int) -> [Int] {
  match mark {
    :blank => []
    :protected(owner) | :stroke(owner, _) => if owner < count { [owner] } else { [] }
    :merged(merge) => if merge.right < count {
      [merge.left, merge.right]
    } else if merge.left < count {
      [merge.left]
    } else {
      []
    }
  }
}

// The column that the canvas finds for the next letter is the one that the letters' ink calls for.
proof fn closest_is_leftmost(
  canvas: Canvas,
  letters: [Letter],
  columns: [Size],
  limit: Size,
  column: Size,
) {
  spec at = columns.size

  require at < letters.size <= Size.max_items(), is_faithful(canvas, letters, columns)
  require canvas.is_within(plan.end_of(letters[..at], columns))
  require limit
    == if at == 0 {
      0
    } else {
      first_column_after(letters[at - 1].glyph, columns[at - 1], letters[at].glyph)
    }

  require column >= limit and canvas.has_room(letters, at, column)
  require every earlier in limit..column { not canvas.has_room(letters, at, earlier) }

  claim column == plan.leftmost_column(letters[..at], columns, letters[at])

  end = plan.end_of(letters[..at], columns)
  prove canvas.has_room(letters, at, end)
  if at > 0 {
    prove every tried in 0..=column {
      plan.may_follow(letters[..at], columns, letters[at], tried) == (tried == column)
    } by {
      room_is_reach(canvas, letters, columns, tried)
    }

    prove if column < end { range_list(0, end)[column] == column }
  }
}

proof fn room_is_reach(canvas: Canvas, letters: [Letter], columns: [Size], column: Size) {
  spec at = columns.size

  require 0 < at < letters.size <= Size.max_items(), is_faithful(canvas, letters, columns)

  claim plan.may_follow(letters[..at], columns, letters[at], column)
    == (plan.is_in_order(letters[at - 1].glyph, columns[at - 1], letters[at].glyph, column)
      and canvas.has_room(letters, at, column))

  room_is_open_cells(canvas, letters, at, column)
  next = letters[at]
  prove every y, strip in next.glyph.strips {
    every x in 0..next.glyph.width {
      canvas.is_open(letters, at, strip.ink_at(x), y - next.font.ascent, column + x)
        == plan.can_reach(
          letters[..at],
          columns,
          next,
          strip.ink_at(x),
          y - next.font.ascent,
          column + x,
        )
    }
  } by {
    open_is_reach(canvas, letters, columns, strip.ink_at(x), y - next.font.ascent, column + x)
  }
}

proof fn open_is_reach(
  canvas: Canvas,
  letters: [Letter],
  columns: [Size],
  ink: Ink,
  level: Int,
  x: Int,
) {
  spec at = columns.size

  require at < letters.size, is_faithful(canvas, letters, columns)
  require Int.min_value() <= level <= Int.max_value(), Int.min_value() <= x <= Int.max_value()

  claim canvas.is_open(letters, at, ink, level, x)
    == plan.can_reach(letters[..at], columns, letters[at], ink, level, x)

  prove accounts_for_all_ink(canvas.mark(level, x), letters, columns, level, x)
}

// What it means for a line to show its letters faithfully. None of this is compiled.
part of line

// Says whether every cell shows just the ink that the letters have there.
spec fn is_faithful(canvas: Canvas, letters: [Letter], columns: [Size]) -> Bool {
  every level: Int {
    every x: Int {
      accounts_for_all_ink(canvas.mark(level, x), letters, columns, level, x)
    }
  }
}

// A cell has one letter's stroke or protected blank, or two strokes that a rule merges, or nothing.
// No other letter has any ink there, so none is hidden.
spec fn accounts_for_all_ink(
  mark: Mark,
  letters: [Letter],
  columns: [Size],
  level: Int,
  x: Int,
) -> Bool {
  is_real = match mark {
    :blank => true
    :protected(owner) => ink_of(owner, letters, columns, level, x) is :protected
    :stroke(owner, stroke) => ink_of(owner, letters, columns, level, x) == :stroke(stroke)
    :merged(merge) => merge.left < merge.right
      and ink_of(merge.left, letters, columns, level, x) is :stroke(left)
      and ink_of(merge.right, letters, columns, level, x) is :stroke(right)
      and merge.is_permitted(letters, left, right)
  }

  is_real and every at in 0..columns.size {
    names(mark, at) or ink_of(at, letters, columns, level, x) is :blank
  }
}

spec fn names(mark: Mark, at: Int) -> Bool {
  match mark {
    :blank => false
    :protected(owner) | :stroke(owner, _) => at == owner
    :merged(merge) => at == merge.left or at == merge.right
  }
}

spec fn ink_of(at: Int, letters: [Letter], columns: [Size], level: Int, x: Int) -> Ink {
  if 0 <= at < min(columns.size, letters.size) {
    letters[at].ink(level, x - columns[at])
  } else {
    :blank
  }
}

// Each letter starts and ends to the right of the one before it, and shares no column with it if
// either stands apart.
spec fn are_in_order(letters: [Letter], columns: [Size]) -> Bool {
  columns.size <= letters.size and every at in 1..columns.size {
    previous = letters[at - 1].glyph
    next = letters[at].glyph
    previous_end = columns[at - 1] + previous.width
    columns[at] > columns[at - 1]
      and columns[at] + next.width > previous_end
      and if previous.stands_apart or next.stands_apart { columns[at] >= previous_end }
  }
}

// Says where the letters of a line belong, going only by their ink and their fonts. It's written to
// be plainly right, and the code is proved to agree with it. None of this is compiled.
import ./font { Font }
import ./glyph { Ink }
import ./letter { Letter }

// What's on one line, and how many rows it has down to the baseline and below it. A continued
// line is one that starts because the text wrapped.
pub spec data Plan { letters: [Letter], ascent: Int, descent: Int, is_continued: Bool = false }

pub spec fn Plan.height(self) -> Int { @ascent + @descent }

// A line is as high and as deep as the fonts on it.
pub spec fn plan_of(letters: [Letter]) -> Plan {
  claim identical(result.letters, letters) and not result.is_continued

  last = letters.last() else return Plan { letters, ascent: 0, descent: 0 }
  before = plan_of(letters[..letters.size - 1])
  Plan {
    letters,
    ascent: max(before.ascent, last.font.ascent),
    descent: max(before.descent, last.font.descent),
  }
}

pub spec fn empty_plan(font: Font) -> Plan {
  Plan { letters: [], ascent: font.ascent, descent: font.descent }
}

pub spec fn width_of(letters: [Letter]) -> Int { end_of(letters, columns_of(letters)) }

// Returns the column where each letter starts, which is the leftmost one that it may have.
pub spec fn columns_of(letters: [Letter]) -> [Int] {
  claim result.size == letters.size

  next = letters.last() else return []
  before = letters[..letters.size - 1]
  columns = columns_of(before)
  columns + [leftmost_column(before, columns, next)]
}

pub spec fn leftmost_column(letters: [Letter], columns: [Int], next: Letter) -> Int {
  opaque

  require columns.size == letters.size

  end = end_of(letters, columns)
  range_list(0, end).find_where(column => may_follow(letters, columns, next, column)) else end
}

pub spec fn end_of(letters: [Letter], columns: [Int]) -> Int {
  require columns.size == letters.size

  last = letters.last() else return 0
  columns[columns.size - 1] + last.glyph.width
}

// Says whether the next letter may start at a column, after letters that start at `columns`. It has
// to be able to slide there, and must merge no letter away, itself included.
pub spec fn may_follow(letters: [Letter], columns: [Int], next: Letter, column: Int) -> Bool {
  require columns.size == letters.size

  can_slide_to(letters, columns, next, column)
    and are_all_seen(letters + [next], columns + [column])
}

pub spec fn can_slide_to(letters: [Letter], columns: [Int], next: Letter, column: Int) -> Bool {
  require columns.size == letters.size

  last = letters.last() else return true
  is_in_order(last, columns[columns.size - 1], next, column)
    and every y, strip in next.glyph.strips {
      every x in 0..next.glyph.width {
        strip.ink_at(x) is :blank
          or can_reach(letters, columns, next, strip.ink_at(x), y - next.font.ascent, column + x)
      }
    }
}

// A letter starts and ends to the right of the one before it, and shares a column with it only if
// each admits the other.
pub spec fn is_in_order(previous: Letter, previous_column: Int, next: Letter, column: Int) -> Bool {
  previous_end = previous_column + previous.glyph.width
  column > previous_column
    and column + next.glyph.width > previous_end
    and if column < previous_end { admits(previous, next) and admits(next, previous) }
}

// A letter that stands apart admits no neighbor. Any other that has no strokes is a space that
// slides, and admits one whose font is no higher and no deeper than its own.
spec fn admits(letter: Letter, neighbor: Letter) -> Bool {
  letter.glyph.spacing is not :apart
    and (letter.glyph.has_strokes()
      or (neighbor.font.ascent <= letter.font.ascent
        and neighbor.font.descent <= letter.font.descent))
}

// Ink that slides in from the right passes through no other ink. It may stop on one other letter's
// stroke, if it merges with that.
pub spec fn can_reach(
  letters: [Letter],
  columns: [Int],
  next: Letter,
  ink: Ink,
  level: Int,
  x: Int,
) -> Bool {
  require columns.size == letters.size

  every at, letter in letters {
    (every later: Int {
      later <= x or letter.ink(level, later - columns[at]) is :blank
    })
      and match letter.ink(level, x - columns[at]) {
        :blank => true
        :protected => false
        :stroke(left) => ink is :stroke(right)
          and letter.merged(next, left, right) is not none
          and every other in 0..letters.size {
            other == at or letters[other].ink(level, x - columns[other]) is :blank
          }
      }
  }
}

// Says whether every letter that has strokes can be seen, when the letters start at `columns`.
pub spec fn are_all_seen(letters: [Letter], columns: [Int]) -> Bool {
  opaque

  require columns.size == letters.size

  every at in 0..letters.size { is_seen(letters, columns, at) }
}

pub spec fn is_seen(letters: [Letter], columns: [Int], at: Int) -> Bool {
  opaque

  require 0 <= at < letters.size, columns.size == letters.size

  letter = letters[at]
  not letter.glyph.has_strokes() or any y in 0..letter.glyph.strips.size {
    any x in 0..letter.glyph.width {
      is_seen_in(letters, columns, at, y - letter.font.ascent, columns[at] + x)
    }
  }
}

// A letter is seen in a cell that it has a stroke in, if the cell takes its style and would have
// another character without it.
pub spec fn is_seen_in(letters: [Letter], columns: [Int], at: Int, level: Int, x: Int) -> Bool {
  opaque

  require 0 <= at < letters.size, columns.size == letters.size

  :stroke(own) = letters[at].ink(level, x - columns[at]) else return false
  every other in 0..letters.size {
    other == at or match letters[other].ink(level, x - columns[other]) {
      :blank => true
      :protected => false
      :stroke(theirs) => if other < at {
        letters[other].merged(letters[at], theirs, own) != theirs
      } else {
        letters[at].merged(letters[other], own, theirs) == own and own != theirs
      }
    }
  }
}

// What a cell has to show. `inked` has the character, and the span whose style it takes. No cell
// can show `forbidden`, which is for ink that may not share one.
pub spec type Look = blank | inked(Char, Int) | forbidden

// Returns the look of a cell. Levels count down from 0, which is just under the baseline.
pub spec fn look_at(letters: [Letter], level: Int, x: Int) -> Look {
  opaque

  match inking(letters, letters.size, level, x) {
    [] => :blank
    [only] => match ink_at(letters, only, level, x) {
      :stroke(stroke) => :inked(stroke, letters[only].span)
      else => :inked(' ', letters[only].span)
    }
    [first, second] => {
      :stroke(left) = ink_at(letters, first, level, x) else return :forbidden
      :stroke(right) = ink_at(letters, second, level, x) else return :forbidden
      merged = letters[first].merged(letters[second], left, right) else return :forbidden
      :inked(merged, letters[if merged == left and merged != right { first } else { second }].span)
    }
    else => :forbidden
  }
}

// Returns the positions of those of the first `count` letters that have ink in a cell.
pub spec fn inking(letters: [Letter], count: Int, level: Int, x: Int) -> [Int] {
  claim every at in result { 0 <= at < letters.size }

  range_list(0, count).filter(at => ink_at(letters, at, level, x) is not :blank)
}

pub spec fn ink_at(letters: [Letter], at: Int, level: Int, x: Int) -> Ink {
  letter = letters.get(at) else return :blank
  letter.ink(level, x - columns_of(letters)[at])
}

// Adding letters never makes a line narrower.
pub proof fn width_grows(letters: [Letter], count: Int) {
  require 0 <= count <= letters.size
  decreases letters.size

  claim width_of(letters[..count]) <= width_of(letters)

  if count < letters.size {
    before = letters[..letters.size - 1]
    width_grows(before, count)
  }
}

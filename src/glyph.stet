// The shape of one letter, in the form that sliding needs.
import ./rules { Stroke }

// A neighbor may slide into a `blank`, but never into a `protected` one.
pub type Ink = blank | protected | stroke(Stroke)

// One row of a glyph, without the plain blanks at its ends. A row that has nothing else is empty.
// `offset` is the column of the glyph in which its ink begins.
pub data Strip { offset: Size, ink: List<Ink> }

// Which of a glyph's neighbors may share a column with it.
pub type Spacing =
  // Any may.
  | ordinary
  // Those whose fonts are no higher and no deeper than its own may.
  | sliding_space
  // None may, however tall or low they are.
  | apart

pub type Glyph {
  pub readonly strips: List<Strip>,
  // The columns from the glyph's leftmost stroke or protected blank to its rightmost.
  pub readonly width: Size,
  pub readonly spacing: Spacing,
} where width >= 1
  claim every strip in @strips {
    strip.offset + strip.ink.size <= @width and strip.is_trimmed()
  }

  // Its first and last columns both have ink, so it takes no more room than it needs.
  claim any strip in @strips { strip.ink.size > 0 and strip.offset == 0 }
  claim any strip in @strips {
    strip.ink.size > 0 and strip.offset + strip.ink.size == @width
  }

  // The spacing never disagrees with the ink.
  claim if @spacing is not :apart { (@spacing is :ordinary) == @has_strokes() }

// Makes a glyph from its rows, top first, which may differ in length. Returns none if they have
// only plain blanks, since such a glyph would vanish between its neighbors. `is_space` says
// whether it draws white space of any kind.
pub fn Glyph.from_rows(rows: [List<Ink>], is_space: Bool = false) -> Glyph? {
  claim (result is none) == rows.all(row => row.all(ink => ink is :blank))
  claim if result is some(glyph) { glyph.is_drawn_as(rows) }
  claim if result is some(glyph) {
    glyph.has_strokes() == rows.any(row => row.any(ink => ink is :stroke(_)))
      and glyph.is_spaced_as(is_space)
  }

  margin = try rows.filter_map(row => row.find_where(ink => ink is not :blank)).min()
  var strips = List<Strip>(), width: Size = 0
  prove every row in rows {
    every x in 0..min(margin, row.size) { row[x] is :blank }
  }

  prove any row in rows { margin < row.size and row[margin] is not :blank }
  for done, row in rows {
    invariant strips.size == done
    invariant every y in 0..done { strips[y].is_drawn_as(rows[y], margin) }
    invariant every strip in strips {
      strip.offset + strip.ink.size <= width and strip.is_trimmed()
    }

    invariant width == 0 or any strip in strips {
      strip.ink.size > 0 and strip.offset + strip.ink.size == width
    }

    invariant every y in 0..done {
      if margin < rows[y].size and rows[y][margin] is not :blank {
        strips[y].ink.size > 0 and strips[y].offset == 0
      }
    }

    strip = trimmed(row[min(margin, row.size)..])
    width = max(width, strip.offset + strip.ink.size)
    strips.push(strip)
  }

  has_strokes = rows.any(row => row.any(ink => ink is :stroke(_)))
  Glyph { strips, width, spacing: spacing_of(strips, has_strokes, is_space) }
}

fn spacing_of(strips: [Strip], has_strokes: Bool, is_space: Bool) -> Spacing {
  // A blank letter is a gap, which would close if its neighbors could reach over it.
  if not is_space {
    return if has_strokes { :ordinary } else { :apart }
  }

  // A space's neighbors could merge its strokes away, or meet in a row that has no protected blank.
  if has_strokes or strips.any(strip => strip.ink.is_empty()) { :apart } else { :sliding_space }
}

fn trimmed(row: [Ink]) -> Strip {
  first = row.find_where(ink => ink is not :blank) else return Strip { offset: 0, ink: [] }
  last = row.find_last_where(ink => ink is not :blank) else panic("the row has ink")
  Strip { offset: first, ink: copy row[first..last + 1] }
}

pub fn Glyph.has_strokes(self) -> Bool {
  @strips.any(strip => strip.ink.any(ink => ink is :stroke(_)))
}

// Returns the same shape, made to stand apart from its neighbors.
pub fn Glyph.apart(self) -> Glyph { Glyph { ..self, spacing: :apart } }

// White space slides only if it has no strokes, and has a protected blank in every row. Any other
// glyph slides only if it has strokes.
pub spec fn Glyph.is_spaced_as(self, is_space: Bool) -> Bool {
  guards_every_row = every strip in @strips { strip.ink.has(:protected) }
  (@spacing is :sliding_space) == (is_space and not @has_strokes() and guards_every_row)
    and (@spacing is :ordinary) == (not is_space and @has_strokes())
}

pub spec fn Strip.ink_at(self, x: Int) -> Ink {
  if @offset <= x < @offset + @ink.size { @ink[x - @offset] } else { :blank }
}

spec fn Strip.is_trimmed(self) -> Bool {
  @ink.size == 0 or (@ink[0] is not :blank and @ink[@ink.size - 1] is not :blank)
}

// Says whether the glyph has all of the rows' ink and no other, each piece in its place. The plain
// blanks to the left of it all are left out.
pub spec fn Glyph.is_drawn_as(self, rows: [List<Ink>]) -> Bool {
  @strips.size == rows.size and any margin: Size {
    every y in 0..rows.size { @strips[y].is_drawn_as(rows[y], margin) }
  }
}

spec fn Strip.is_drawn_as(self, row: [Ink], margin: Int) -> Bool {
  every x: Int { @ink_at(x - margin) == (row.get(x) else :blank) }
}

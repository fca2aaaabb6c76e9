// The shape of one letter, in the form that sliding needs.
import ./rules { Stroke }

// A neighbor may slide into a `blank`, but never into a `protected` one.
pub type Ink = blank | protected | stroke(Stroke)

// One row of a glyph, without the plain blanks at its ends. A row that has nothing else is empty.
pub data Strip { indent: Size, ink: List<Ink> }

pub type Glyph {
  pub readonly strips: List<Strip>,
  // The columns from the glyph's leftmost stroke or protected blank to its rightmost.
  pub readonly width: Size,
  // If this is true, neighbors share no column with the glyph, however tall or low they are.
  pub readonly stands_apart: Bool,
} where width >= 1
  claim every strip in @strips { strip.indent + strip.ink.size <= @width }

// Makes a glyph from its rows, top first, which may differ in length. Returns none if they have
// only plain blanks, since such a glyph would vanish between its neighbors.
pub fn Glyph.from_rows(rows: [List<Ink>]) -> Glyph? {
  claim if result is some(glyph) {
    glyph.has_strokes() == rows.any(row => row.any(ink => ink is :stroke(_)))
  }

  margin = try rows.filter_map(row => row.find_where(ink => ink is not :blank)).min()
  var strips = List<Strip>(), width: Size = 0
  for row in rows {
    strip = trimmed(row[min(margin, row.size)..])
    width = max(width, strip.indent + strip.ink.size)
    strips.push(strip)
  }

  // A glyph with no strokes is a gap, which would close if its neighbors could reach over it.
  stands_apart = not rows.any(row => row.any(ink => ink is :stroke(_)))
  Glyph { strips, width, stands_apart }
}

fn trimmed(row: [Ink]) -> Strip {
  first = row.find_where(ink => ink is not :blank) else return Strip { indent: 0, ink: [] }
  last = row.find_last_where(ink => ink is not :blank) else panic("the row has ink")
  Strip { indent: first, ink: copy row[first..last + 1] }
}

pub fn Glyph.has_strokes(self) -> Bool {
  @strips.any(strip => strip.ink.any(ink => ink is :stroke(_)))
}

// Returns the same shape, made to stand apart from its neighbors.
pub fn Glyph.apart(self) -> Glyph { Glyph { ..self, stands_apart: true } }

pub spec fn Strip.ink_at(self, x: Int) -> Ink {
  if @indent <= x < @indent + @ink.size { @ink[x - @indent] } else { :blank }
}

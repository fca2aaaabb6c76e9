// What it means for a banner's rows to show its lines. None of this is compiled.
part of banner

// Says whether the rows show these lines, top first, and nothing else.
pub spec fn shows<Style: Owned>(
  rows: [List<Cell<Style>>],
  plans: [Plan],
  styles: [Style],
  width: Int,
  align: Align,
  indent: Int,
) -> Bool {
  last = plans.last() else return rows.is_empty()
  top = rows.size - last.height()
  0 <= top <= rows.size
    and shows(rows[..top], plans[..plans.size - 1], styles, width, align, indent)
    and shows_line(rows[top..], last, styles, margin_of(last, width, align, indent))
}

pub spec fn has_no_braille_blank<Style: Owned>(rows: [List<Cell<Style>>]) -> Bool {
  every row in rows {
    every cell in row { cell.char != '\u{2800}' }
  }
}

pub spec fn margin_of(plan: Plan, width: Int, align: Align, indent: Int) -> Int {
  match align {
    :left => if plan.is_continued { min(indent, width - width_of(plan.letters)) } else { 0 }
    :center => (width - width_of(plan.letters)) / 2
    :right => width - width_of(plan.letters)
  }
}

// This is about every place that ink could be, and not just the cells that the rows have, so no ink
// is cut off. The rows aren't padded on the right.
spec fn shows_line<Style: Owned>(
  rows: [List<Cell<Style>>],
  plan: Plan,
  styles: [Style],
  margin: Int,
) -> Bool {
  opaque

  (every row in rows { row.size == 0 or row[row.size - 1].style is not none })
    and every level: Int {
      every x: Int {
        has_look(
          rows.get(plan.ascent + level) else [],
          margin + x,
          look_at(plan.letters, level, x),
          styles,
        )
      }
    }
}

pub spec fn has_look<Style: Owned>(
  row: [Cell<Style>],
  x: Int,
  look: Look,
  styles: [Style],
) -> Bool {
  cell = row.get(x) else return look is :blank
  match look {
    :blank => cell.char == ' ' and cell.style is none
    :inked(char, span) => cell.char == char
      and cell.style is some(style)
      and 0 <= span < styles.size
      and identical(style, styles[span])
    :forbidden => false
  }
}

proof fn painted_rows_show_line<Style: Owned>(
  rows: [List<Cell<Style>>],
  line: Line,
  styles: [Style],
  margin: Size,
) {
  require rows.size == line.canvas.rows.size
  require every y in 0..rows.size {
    is_painted(rows[y], line.canvas.rows[y], line, styles, margin)
  }

  claim shows_line(rows, line.plan(), styles, margin)

  plan = line.plan()
  prove every level: Int {
    every x: Int {
      has_look(
        rows.get(plan.ascent + level) else [],
        margin + x,
        look_at(plan.letters, level, x),
        styles,
      )
    }
  } by {
    marks_have_planned_looks(line, level, x)
  }
}

spec fn is_painted<Style: Owned>(
  row: [Cell<Style>],
  marks: [Mark],
  line: Line,
  styles: [Style],
  margin: Int,
) -> Bool {
  row.size == (if marks.is_empty() { 0 } else { margin + marks.size }) and every x in 0..row.size {
    has_look(row, x, line.look_of(marks.get(x - margin) else :blank), styles)
  }
}

// The finished banner: rows of characters in the caller's own styles.
part banner_spec

import ./letter { Missing }
import ./canvas { Mark }
import ./line { Line, marks_have_planned_looks, plans_in }
import ./plan { Look, Plan, look_at, width_of }

pub type Align = left | center | right

// One column of one row. A stroke or a protected blank has its letter's style, and any other blank
// has none.
pub data Cell<Style: Owned> { char: Char, style: Style? }

// Cells that are side by side and have the same style.
pub data Run<Style: Owned> { text: Text, style: Style? }

pub data Banner<Style: Owned> {
  // Rows aren't padded on the right, so each ends at its last stroke or protected blank.
  rows: List<List<Cell<Style>>>,
  // Which try fit, counting from 0. Each try moves every span on to its next font, so this may be
  // past the end of the banner's fonts if a span has more of its own.
  choice: Size,
  // The letters that were drawn with a substitute.
  missing: List<Missing>,
}

// Returns the width of the widest row.
pub fn Banner.width(self) -> Size { @rows.map(row => row.size).max() else 0 }

// Returns the rows without their styles, with a line break between each and the next.
pub fn Banner.text(self) -> Text {
  var text = ""
  for y, row in @rows {
    if y > 0 { text.push('\n') }
    for cell in row { text.push_char(cell.char) }
  }

  text
}

// Returns each row as runs, so that a printer has to change its style as seldom as possible.
pub fn Banner.runs<Style: Owned + Copy + Equal>(self) -> List<List<Run<Style>>> {
  @rows.map(row => runs_of(row))
}

fn runs_of<Style: Owned + Copy + Equal>(row: [Cell<Style>]) -> List<Run<Style>> {
  var runs = List<Run<Style>>()
  for x, cell in row {
    if x == 0 or cell.style != row[x - 1].style { runs.push(Run { text: "", style: cell.style }) }
    runs[runs.size - 1].text.push_char(cell.char)
  }

  runs
}

// Returns the lines' rows, top first, each line aligned in `width`. `styles` has each span's style.
pub fn paint<Style: Owned + Copy>(
  lines: [Line],
  styles: [Style],
  width: Size,
  align: Align,
  indent: Size,
) -> List<List<Cell<Style>>> {
  claim every row in result { row.size <= width }
  claim result.size == lines.sum(line => line.canvas.rows.size)
  claim shows(result, plans_in(lines), styles, width, align, indent)
  claim has_no_braille_blank(result)

  var rows = List<List<Cell<Style>>>()
  for done, line in lines {
    // The rows so far show the lines so far, and each pass adds one line's rows below them.
    invariant shows(rows, plans_in(lines[..done]), styles, width, align, indent)

    margin = line_margin(line, width, align, indent)
    spec above = rows
    for y, row in line.canvas.rows {
      invariant rows.size == above.size + y and identical(rows[..above.size], above)

      rows.push(paint_row(row, margin, line, styles))
    }

    proof painted_rows_show_line(rows[above.size..], line, styles, margin)
  }

  rows
}

// Returns the number of blanks before a line. An indent takes only the room that the line leaves,
// since it may neither change where the text wraps nor make a row too wide.
pub fn line_margin(line: Line, width: Size, align: Align, indent: Size) -> Size {
  spare_columns = width - line.width
  if align is :left and line.is_continued { return min(indent, spare_columns) }
  align.margin(spare_columns)
}

// Returns the margin that the alignment alone calls for.
pub fn Align.margin(self, spare_columns: Size) -> Size {
  match self {
    :left => 0
    :center => spare_columns / 2
    :right => spare_columns
  }
}

pub fn paint_row<Style: Owned + Copy>(
  marks: [Mark],
  margin: Size,
  line: Line,
  styles: [Style],
) -> List<Cell<Style>> {
  claim is_painted(result, marks, line, styles, margin)

  if marks.is_empty() { return [] }
  List.filled(margin, cell_of(:blank, line, styles))
    + marks.map(mark => cell_of(mark, line, styles))
}

fn cell_of<Style: Owned + Copy>(mark: Mark, line: Line, styles: [Style]) -> Cell<Style> {
  (char, owner) = match mark {
    :blank => return Cell { char: ' ', style: none }
    :protected(owner) => (Char(' '), owner)
    :stroke(owner, stroke) => (Char(stroke), owner)
    :merged(merge) => (Char(merge.stroke), merge.owner)
  }

  Cell { char, style: styles[line.letters[owner].span] }
}

// Sets letters on one line, sliding each as close as it may come to those before it.
part line_spec

import ./canvas { Canvas, Mark, room_is_open_cells }
import ./font { Font }
import ./glyph { Glyph, Ink }
import ./letter { Letter }
import ./plan { Look, Plan, columns_of, empty_plan, plan_of, width_of }

pub type Line {
  pub readonly letters: [Letter],
  // The column where each letter starts.
  pub readonly columns: List<Size>,
  pub readonly canvas: Canvas,
  pub readonly width: Size,
}
  claim @canvas.is_within(@width)
  claim @columns.size == @letters.size and is_faithful(@canvas, @letters, @columns)
  claim are_in_order(@letters, @columns)

  // No letter is merged away.
  claim plan.are_all_seen(@letters, @columns)

  // Each letter is as far left as it may be.
  claim @columns == columns_of(@letters) and @width == width_of(@letters)

// Returns a line with no letters, as high as the font.
pub fn Line.empty(font: Font) -> Line {
  claim result.width == 0 and identical(result.plan(), empty_plan(font))

  var canvas = Canvas.new()
  canvas.make_room(font)
  Line { letters: [], columns: [], canvas, width: 0 }
}

// Returns a line of as many of the first letters as fit in the width.
pub fn Line.fill(letters: [Letter], max_width: Size) -> Line {
  claim result.width <= max_width
  claim result.letters.size <= letters.size
    and identical(result.letters, letters[..result.letters.size])
  claim identical(result.plan(), plan_of(result.letters))
  claim every count in 0..=letters.size {
    (count <= result.letters.size) == (width_of(letters[..count]) <= max_width)
  } by {
    if count <= result.letters.size {
      plan.width_grows(result.letters, count)
      prove identical(result.letters[..count], letters[..count])
    } else {
      plan.width_grows(letters[..count], result.letters.size + 1)
      prove identical(
        letters[..count][..result.letters.size + 1],
        letters[..result.letters.size + 1],
      )
    }
  }

  claim (result.letters.size > 0) == (letters.size > 0 and letters[0].glyph.width <= max_width)

  var canvas = Canvas.new(), columns = List<Size>(), width: Size = 0
  for at, letter in letters {
    invariant is_faithful(canvas, letters, columns) and are_in_order(letters, columns)
    invariant columns.size == at and width <= max_width and canvas.is_within(width)
    invariant width == if at == 0 { 0 } else { columns[at - 1] + letters[at - 1].glyph.width }
    invariant columns == columns_of(letters[..at]) and width == width_of(letters[..at])
    invariant canvas.ascent == plan_of(letters[..at]).ascent
      and canvas.descent() == plan_of(letters[..at]).descent

    limit = if at == 0 {
      0
    } else {
      first_column_after(letters[at - 1].glyph, columns[at - 1], letter.glyph)
    }

    column = canvas.closest_column(letters, at, limit)
    proof closest_is_leftmost(canvas, letters, columns, limit, column)
    prove identical(letters[..at + 1][..at], letters[..at])
    prove columns_of(letters[..at + 1]) == columns + [column]
    prove width_of(letters[..at + 1]) == column + letter.glyph.width
    if column > max_width - letter.glyph.width { break }

    canvas.make_room(letter.font)
    canvas.draw(letters, at, column)
    columns.push(column)
    width = column + letter.glyph.width
  }

  Line { letters: letters[..columns.size], columns, canvas, width }
}

// A letter starts and ends to the right of where the one before it does. Otherwise letters that
// share no row, such as . and ', would pile up or swap, and a thin letter could merge away.
fn first_column_after(previous: Glyph, previous_column: Size, next: Glyph) -> Size {
  previous_end = previous_column + previous.width
  if previous.stands_apart or next.stands_apart { return previous_end }
  max(previous_column, previous_end - next.width) + 1
}

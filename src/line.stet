// Sets letters on one line, sliding each as close as it may come to those before it.
part line_spec

import ./canvas { Canvas, Mark, is_drawn_over, room_is_open_cells }
import ./font { Font }
import ./glyph { Ink }
import ./letter { Letter }
import ./plan { Look, Plan, columns_of, empty_plan, plan_of, width_of }

pub type Line {
  pub readonly letters: [Letter],
  // The column where each letter starts.
  pub readonly columns: List<Size>,
  pub readonly canvas: Canvas,
  pub readonly width: Size,
  // Whether it starts because the text wrapped.
  pub is_continued: Bool = false,
}
  claim @canvas.is_within(@width)
  claim @columns.size == @letters.size and is_faithful(@canvas, @letters, @columns)
  claim are_in_order(@letters, @columns)

  // No letter is merged away.
  claim plan.are_all_seen(@letters, @columns)

  // Each letter is as far left as it may be.
  claim @columns == columns_of(@letters) and @width == width_of(@letters)

// Returns a line with no letters, as high as the font.
pub fn Line.empty(font: Font) -> Line {
  claim result.width == 0 and identical(result.plan(), empty_plan(font))

  var canvas = Canvas.new()
  canvas.make_room(font)
  Line { letters: [], columns: [], canvas, width: 0 }
}

// Returns a line of as many of the first letters as fit in the width.
pub fn Line.fill(letters: [Letter], max_width: Size) -> Line {
  claim result.width <= max_width
  claim result.letters.size <= letters.size
    and identical(result.letters, letters[..result.letters.size])
  claim identical(result.plan(), plan_of(result.letters))
  claim every count in 0..=letters.size {
    (count <= result.letters.size) == (width_of(letters[..count]) <= max_width)
  } by {
    if count <= result.letters.size {
      plan.width_grows(result.letters, count)
      prove identical(result.letters[..count], letters[..count])
    } else {
      plan.width_grows(letters[..count], result.letters.size + 1)
      prove identical(
        letters[..count][..result.letters.size + 1],
        letters[..result.letters.size + 1],
      )
    }
  }

  claim (result.letters.size > 0) == (letters.size > 0 and letters[0].glyph.width <= max_width)

  var canvas = Canvas.new(), columns = List<Size>(), width: Size = 0
  for at, letter in letters {
    invariant is_faithful(canvas, letters, columns) and are_in_order(letters, columns)
    invariant plan.are_all_seen(letters[..at], columns)
    invariant columns.size == at and width <= max_width and canvas.is_within(width)
    invariant width == if at == 0 { 0 } else { columns[at - 1] + letters[at - 1].glyph.width }
    invariant columns == columns_of(letters[..at]) and width == width_of(letters[..at])
    invariant canvas.ascent == plan_of(letters[..at]).ascent
      and canvas.descent() == plan_of(letters[..at]).descent

    limit = if at == 0 { 0 } else { first_column_after(letters[at - 1], columns[at - 1], letter) }

    closest = canvas.closest_column(letters, at, limit)

    // Letters overlap by one column at most, so one step back undoes every merge.
    column = if hides_a_letter(canvas, letters, columns, closest) { closest + 1 } else { closest }
    proof step_back_hides_none(canvas, letters, columns, closest)
    proof closest_is_leftmost(canvas, letters, columns, limit, closest, column)
    prove identical(letters[..at + 1][..at], letters[..at])
    prove columns_of(letters[..at + 1]) == columns + [column]
    prove width_of(letters[..at + 1]) == column + letter.glyph.width
    if column > max_width - letter.glyph.width { break }

    canvas.make_room(letter.font)
    canvas.draw(letters, at, column)
    columns.push(column)
    width = column + letter.glyph.width
  }

  Line { letters: letters[..columns.size], columns, canvas, width }
}

// Says whether drawing the next letter at a column would merge away all that can be seen of it, or
// of an earlier letter.
fn hides_a_letter(canvas: Canvas, letters: [Letter], columns: [Size], column: Size) -> Bool {
  proved require is_ready(canvas, letters, columns, column)

  claim result == not plan.are_all_seen(letters[..columns.size + 1], columns + [column])

  at = columns.size
  for y in 0..letters[at].glyph.strips.size {
    earlier = canvas.merges_with(letters, at, column, y) else continue
    proof met_letter_has_strokes(canvas, letters, columns, column, y)
    if not stays_seen(canvas, letters, columns, column, earlier) { return true }
  }

  proof earlier_letters_stay_seen(canvas, letters, columns, column)
  letters[at].glyph.has_strokes() and not stays_seen(canvas, letters, columns, column, at)
}

// Says whether some cell would reveal the letter `seen`, with the next letter drawn at a column.
fn stays_seen(
  canvas: Canvas,
  letters: [Letter],
  columns: [Size],
  column: Size,
  seen: Size,
) -> Bool {
  proved require is_ready(canvas, letters, columns, column)
  proved require seen <= columns.size and letters[seen].glyph.has_strokes()

  spec drawn = letters[..columns.size + 1]
  spec placed = columns + [column]

  claim result == is_seen_with_next(letters, columns, column, seen)

  start = if seen < columns.size { columns[seen] } else { column }
  ascent = letters[seen].font.ascent
  for y, strip in letters[seen].glyph.strips {
    invariant every done in 0..y {
      every x in 0..letters[seen].glyph.width {
        not plan.is_seen_in(drawn, placed, seen, done - ascent, start + x)
      }
    }

    for x in strip.offset..strip.offset + strip.ink.size {
      invariant every done in 0..x {
        not plan.is_seen_in(drawn, placed, seen, y - ascent, start + done)
      }

      mark = canvas.preview(letters, columns.size, column, y - ascent, start + x)
      proof revealed_is_seen(canvas, letters, columns, column, seen, mark, y - ascent, start + x)
      if mark.reveals(seen) { return true }
    }
  }

  false
}

// A letter starts and ends to the right of where the one before it does. Otherwise letters that
// share no row, such as . and ', would pile up or swap.
fn first_column_after(previous: Letter, previous_column: Size, next: Letter) -> Size {
  previous_end = previous_column + previous.glyph.width
  if keeps_out(previous, next.font) or keeps_out(next, previous.font) { return previous_end }
  max(previous_column, previous_end - next.glyph.width) + 1
}

// Says whether a letter shares no column with a neighbor in this font. A space's protected blanks
// guard only its own font's rows, so a higher or deeper neighbor could reach past them.
fn keeps_out(letter: Letter, font: Font) -> Bool {
  is_outgrown = font.ascent > letter.font.ascent or font.descent > letter.font.descent
  letter.glyph.spacing is :apart or (is_outgrown and letter.glyph.spacing is :sliding_space)
}

// Breaks a text into lines that fit a width.
import ./letter { Letter }
import ./line { Line }

// Where a line may wrap. With `anywhere`, a word is split only if it's too wide for a whole line.
pub type Wrap = between_words | anywhere | nowhere

// Returns the text's lines, or none if some part that can't be split is too wide.
pub fn lines_of(letters: [Letter], max_width: Size, wrap: Wrap) -> List<Line>? {
  claim if result is some(lines) {
    every line in lines { line.width <= max_width }
  }

  claim terminates

  // Wrapping drops only spaces and line breaks, and changes the order of nothing.
  claim if result is some(lines) { identical(shown_on(lines), shown(letters)) }

  var lines = List<Line>(), start = 0
  while start < letters.size {
    // The prover can find this by itself, but only after a long search.
    invariant every line in lines { line.width <= max_width }
    invariant 0 <= start and identical(shown_on(lines), shown(letters[..min(start, letters.size)]))

    rest = letters[start..]
    size = rest.find_where(letter => letter.kind is :line_break) else rest.size
    if size == 0 { lines.push(Line.empty(rest[0].font)) }
    lines.append(try paragraph_lines(rest[..size], max_width, wrap))
    start += size + 1
  }

  lines
}

// Returns the lines of a text that has no line breaks of its own.
fn paragraph_lines(letters: [Letter], max_width: Size, wrap: Wrap) -> List<Line>? {
  claim if result is some(lines) {
    every line in lines { line.width <= max_width }
  }

  claim if result is some(lines) { identical(shown_on(lines), shown(letters)) }

  var lines = List<Line>(), start = 0
  while start < letters.size {
    invariant 0 <= start <= letters.size and identical(shown_on(lines), shown(letters[..start]))
    decreases letters.size - start

    line = try first_line(letters[start..], max_width, wrap)
    start += line.letters.size
    lines.push(line)

    // The spaces that begin a paragraph are part of its first word, so they're split and not lost.
    if letters[start - 1].kind is :space { continue }

    // The break takes the place of these spaces.
    while start < letters.size and letters[start].kind is :space {
      invariant 0 <= start <= letters.size and identical(shown_on(lines), shown(letters[..start]))

      start += 1
    }
  }

  lines
}

// Returns the longest line that fits and that ends where it may.
fn first_line(letters: [Letter], max_width: Size, wrap: Wrap) -> Line? {
  claim if letters.size > 0 and result is some(line) { line.letters.size > 0 }

  line = Line.fill(letters, max_width)
  count = line.letters.size
  if count == letters.size { return line }
  if wrap is :nowhere { return none }
  if last_word_end(letters, count) is some(end) { return Line.fill(letters[..end], max_width) }
  if wrap is :anywhere and count > 0 { line } else { none }
}

// Returns the last position, up to `limit`, where a space follows a word.
fn last_word_end(letters: [Letter], limit: Size) -> Size? {
  require limit < letters.size

  for end in reverse 1..limit + 1 {
    if letters[end].kind is :space and letters[end - 1].kind is not :space { return end }
  }

  none
}

spec fn shown(letters: [Letter]) -> [Letter] {
  letters.filter(letter => letter.kind is :ordinary | :missing)
}

spec fn shown_on(lines: [Line]) -> [Letter] { lines.flat_map(line => shown(line.letters)) }

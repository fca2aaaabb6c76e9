// Breaks a text into lines that fit a width.
part wrap_laws, wrap_spec

import ./letter { Letter }
import ./line { Line, plans_in }
import ./plan { Plan, empty_plan, plan_of, width_of }

// Where a line may wrap. With `anywhere`, a word is split only if it's too wide for a whole line.
pub type Wrap = between_words | anywhere | nowhere

// Returns the text's lines, or none if some part that can't be split is too wide.
pub fn lines_of(letters: [Letter], max_width: Size, wrap: Wrap) -> List<Line>? {
  claim if result is some(lines) {
    every line in lines { line.width <= max_width }
  }

  claim terminates
  claim is_as_planned(result, plans_for(letters, max_width, wrap))

  // Wrapping drops only spaces and line breaks, and changes the order of nothing.
  claim if result is some(lines) { identical(shown_on(plans_in(lines)), shown(letters)) }

  // No word is split or joined to another, and with `nowhere`, no paragraph is changed at all.
  claim if wrap is not :anywhere and result is some(lines) {
    identical(pieces_on(plans_in(lines), wrap), pieces_of(letters, wrap))
  } by {
    pieces_stay_whole(letters, max_width, wrap)
  }

  claim if result is none { is_too_wide(letters, max_width, wrap) } by {
    only_too_wide_is_refused(letters, max_width, wrap)
  }

  var lines = List<Line>(), start = 0
  while start < letters.size {
    // The prover can find this by itself, but only after a long search.
    invariant every line in lines { line.width <= max_width }
    invariant 0 <= start
      and identical(shown_on(plans_in(lines)), shown(letters[..min(start, letters.size)]))
    invariant identical(
      plans_for(letters, max_width, wrap),
      followed_by(plans_in(lines), plans_for(letters[min(start, letters.size)..], max_width, wrap)),
    )

    rest = letters[start..]
    size = rest.find_where(letter => letter.kind is :line_break) else rest.size
    prove identical(
      rest[min(size + 1, rest.size)..],
      letters[min(start + size + 1, letters.size)..],
    )
    if size == 0 or is_overlong_gap(rest[..size], max_width, wrap) {
      lines.push(Line.empty(rest[0].font))
    } else {
      lines.append(try paragraph_lines(rest[..size], max_width, wrap))
    }

    start += size + 1
  }

  lines
}

// Says whether a paragraph has only spaces, which don't fit and may be dropped.
fn is_overlong_gap(paragraph: [Letter], max_width: Size, wrap: Wrap) -> Bool {
  claim result == loses_its_spaces(paragraph, max_width, wrap)

  wrap is not :nowhere
    and paragraph.all(letter => letter.kind is :space)
    and Line.fill(paragraph, max_width).letters.size < paragraph.size
}

// Returns the lines of a text that has no line breaks of its own.
fn paragraph_lines(letters: [Letter], max_width: Size, wrap: Wrap) -> List<Line>? {
  claim if result is some(lines) {
    every line in lines { line.width <= max_width }
  }

  claim if result is some(lines) { identical(shown_on(plans_in(lines)), shown(letters)) }
  claim is_as_planned(result, paragraph_plans(letters, max_width, wrap, false))

  var lines = List<Line>(), start = 0
  while start < letters.size {
    invariant 0 <= start <= letters.size
      and identical(shown_on(plans_in(lines)), shown(letters[..start]))
    invariant identical(
      paragraph_plans(letters, max_width, wrap, false),
      followed_by(plans_in(lines), paragraph_plans(letters[start..], max_width, wrap, start > 0)),
    )
    decreases letters.size - start

    rest = letters[start..]
    var line = try first_line(rest, max_width, wrap)
    line.is_continued = start > 0
    spec end = line.letters.size
    start += start_after(rest, line.letters.size)
    prove identical(rest[next_start(rest, end)..], letters[start..])
    prove identical(shown(rest[..next_start(rest, end)]), shown(line.letters))
    lines.push(line)
  }

  lines
}

// Returns where the next line starts, after one that ends at `end`.
pub fn start_after(letters: [Letter], end: Size) -> Size {
  require 0 < end <= letters.size
  claim result == next_start(letters, end)
  claim identical(shown(letters[..result]), shown(letters[..end]))

  // The spaces that begin a paragraph are part of its first word, so they're split and not lost.
  if letters[end - 1].kind is :space { return end }

  // The break takes the place of these spaces.
  var start = end
  while start < letters.size and letters[start].kind is :space { start += 1 }

  start
}

// Returns the longest line that fits and that ends where it may.
fn first_line(letters: [Letter], max_width: Size, wrap: Wrap) -> Line? {
  proved require letters.size > 0

  claim line_end(letters, max_width, wrap)
    == if result is some(line) { line.letters.size } else { none }
  claim if result is some(line) {
    line.width <= max_width and identical(line.plan(), plan_of(letters[..line.letters.size]))
  }

  line = Line.fill(letters, max_width)
  count = line.letters.size
  if count == letters.size { return line }
  if wrap is :nowhere { return none }
  if last_word_end(letters, count) is some(end) {
    prove identical(letters[..end][..end], letters[..end]) and width_of(letters[..end]) <= max_width
    return Line.fill(letters[..end], max_width)
  }

  if wrap is :anywhere and count > 0 { line } else { none }
}

// Returns the last position, up to `limit`, where a space follows a word.
fn last_word_end(letters: [Letter], limit: Size) -> Size? {
  require limit < letters.size

  for end in reverse 1..limit + 1 {
    if letters[end].kind is :space and letters[end - 1].kind is not :space { return end }
  }

  none
}

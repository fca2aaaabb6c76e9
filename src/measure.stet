// Measures how wide a board's column has to be for one field.
part measure_spec

import ./letter { Letter }
import ./line { Line }
import ./plan { width_of }
import ./wrap { Wrap, has_too_wide_part, is_too_wide, pieces_of, start_after, too_wide_within }

// Returns the least width at which each part of a text that can't be split fits on a line of its
// own. With `nowhere`, that's the width of its widest line.
pub fn width_needed(letters: [Letter], wrap: Wrap) -> Size {
  claim result == 0 or is_too_wide(letters, result - 1, wrap)
  claim if wrap is :nowhere { holds_every_paragraph(letters, result) }
  claim if wrap is :nowhere { result == 0 or has_paragraph_as_wide(letters, result) }

  paragraphs = letters.split_where(letter => letter.kind is :line_break)
  proof pieces_are_paragraphs(letters)
  var needed: Size = 0
  for at, paragraph in paragraphs {
    invariant if wrap is :nowhere {
      every done in paragraphs[..at] { holds(done, needed) }
    }

    needed = max(needed, paragraph_width_needed(paragraph, wrap))
  }

  needed
}

fn paragraph_width_needed(letters: [Letter], wrap: Wrap) -> Size {
  proved require every letter in letters { letter.kind is not :line_break }

  claim result == 0 or has_too_wide_part(letters, result - 1, wrap)
  claim result == 0 or wrap is :nowhere or letters.any(letter => letter.kind is not :space)
  claim if wrap is :nowhere { holds(letters, result) and result <= width_of(letters) }

  if wrap is :nowhere { return unwrapped_width(letters) }

  // A line can always start with the next word, so it's enough that each fits by itself.
  var needed: Size = 0, start = 0
  while first_word_end(letters[start..]) is some(size) {
    invariant start == 0 or start == letters.size or letters[start].kind is not :space

    width = word_width_needed(letters[start..start + size], wrap)
    proof too_wide_within(letters, start, start + size, width - 1, wrap)
    needed = max(needed, width)
    start += start_after(letters[start..], size)
  }

  needed
}

fn word_width_needed(word: [Letter], wrap: Wrap) -> Size {
  proved require every letter in word { letter.kind is not :line_break }
  proved require every at in 1..word.size {
    word[at].kind is not :space or word[at - 1].kind is :space
  }

  claim result == 0 or has_too_wide_part(word, result - 1, wrap)

  if wrap is not :anywhere { return unwrapped_width(word) }
  widest = word.find_max_by(letter => letter.glyph.width) else return 0
  word[widest].glyph.width
}

// Returns the position after the first word, or none if there are only spaces.
fn first_word_end(letters: [Letter]) -> Size? {
  start = try letters.find_where(letter => letter.kind is not :space)
  start + (letters[start..].find_where(letter => letter.kind is :space) else letters.size - start)
}

fn unwrapped_width(letters: [Letter]) -> Size {
  claim holds(letters, result) and result <= width_of(letters)

  Line.fill(letters, Size.largest()).width
}

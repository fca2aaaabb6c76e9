// Measures how wide a board's column has to be for one field.
part measure_spec

import ./letter { Letter }
import ./line { Line }
import ./plan { width_of }
import ./wrap { Wrap, has_too_wide_part, is_too_wide, pieces_of, start_after, too_wide_within }

// A column is `most` cells wide if nothing in it wraps, and may narrow to `least`.
pub data Range { least: Size, most: Size } where least <= most

// Returns the width in the range that is nearest to `cap`.
pub fn Range.width_under(self, cap: Int) -> Size { max(@least, min(cap, @most)) }

// Returns the range that one field calls for. It's sure to fit once each part that can't be split
// fits on a line of its own, or once it needn't wrap at all. The second can come first, since a
// space that slides may leave the next word narrower than it is alone. In such a font, the field
// may also fit in less than `least`.
pub fn range_of(letters: [Letter], wrap: Wrap) -> Range {
  claim result.least == 0 or is_too_wide(letters, result.least - 1, wrap)
  claim holds_every_paragraph(letters, result.most)
  claim result.most == 0 or has_paragraph_as_wide(letters, result.most)

  most = widest_paragraph(letters)
  Range { least: if wrap is :nowhere { most } else { min(widest_part(letters, wrap), most) }, most }
}

fn widest_paragraph(letters: [Letter]) -> Size {
  claim result == 0 or is_too_wide(letters, result - 1, :nowhere)
  claim holds_every_paragraph(letters, result)
  claim result == 0 or has_paragraph_as_wide(letters, result)

  paragraphs = letters.split_where(letter => letter.kind is :line_break)
  proof pieces_are_paragraphs(letters)
  var widest: Size = 0
  for at, paragraph in paragraphs {
    invariant every done in paragraphs[..at] { holds(done, widest) }

    widest = max(widest, unwrapped_width(paragraph))
  }

  widest
}

// Returns the width of the widest part that can't be split, which is a word or a letter.
fn widest_part(letters: [Letter], wrap: Wrap) -> Size {
  proved require wrap is not :nowhere

  claim result == 0 or is_too_wide(letters, result - 1, wrap)

  proof pieces_are_paragraphs(letters)
  var widest: Size = 0
  for paragraph in letters.split_where(letter => letter.kind is :line_break) {
    widest = max(widest, widest_part_of_paragraph(paragraph, wrap))
  }

  widest
}

fn widest_part_of_paragraph(letters: [Letter], wrap: Wrap) -> Size {
  proved require every letter in letters { letter.kind is not :line_break }

  claim result == 0 or has_too_wide_part(letters, result - 1, wrap)
  claim result == 0 or letters.any(letter => letter.kind is not :space)

  // A line can always start with the next word, so it's enough that each fits by itself.
  var widest: Size = 0, start = 0
  while first_word_end(letters[start..]) is some(size) {
    invariant start == 0 or start == letters.size or letters[start].kind is not :space

    width = widest_part_of_word(letters[start..start + size], wrap)
    proof too_wide_within(letters, start, start + size, width - 1, wrap)
    widest = max(widest, width)
    start += start_after(letters[start..], size)
  }

  widest
}

fn widest_part_of_word(word: [Letter], wrap: Wrap) -> Size {
  proved require every letter in word { letter.kind is not :line_break }
  proved require every at in 1..word.size {
    word[at].kind is not :space or word[at - 1].kind is :space
  }

  claim result == 0 or has_too_wide_part(word, result - 1, wrap)

  if wrap is not :anywhere { return unwrapped_width(word) }
  widest = word.find_max_by(letter => letter.glyph.width) else return 0
  word[widest].glyph.width
}

// Returns the position after the first word, or none if there are only spaces.
fn first_word_end(letters: [Letter]) -> Size? {
  start = try letters.find_where(letter => letter.kind is not :space)
  start + (letters[start..].find_where(letter => letter.kind is :space) else letters.size - start)
}

fn unwrapped_width(letters: [Letter]) -> Size {
  claim holds(letters, result) and result <= width_of(letters)

  Line.fill(letters, Size.largest()).width
}

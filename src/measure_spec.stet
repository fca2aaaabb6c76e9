// The terms in which the claims about a field's width are written. None of this is compiled.
part of measure

// Says whether each paragraph fits in the width with no wrapping.
pub spec fn holds_every_paragraph(letters: [Letter], width: Int) -> Bool {
  every paragraph in pieces_of(letters, :nowhere) { holds(paragraph, width) }
}

pub spec fn has_paragraph_as_wide(letters: [Letter], width: Int) -> Bool {
  any paragraph in pieces_of(letters, :nowhere) { width_of(paragraph) >= width }
}

// No width can hold a line that's wider than the largest Size.
spec fn holds(letters: [Letter], width: Int) -> Bool {
  width_of(letters) <= width or width_of(letters) > Size.largest()
}

proof fn pieces_are_paragraphs(letters: [Letter]) {
  decreases letters.size

  spec pieces = pieces_of(letters, :nowhere)
  spec paragraphs = letters.split_where(letter => letter.kind is :line_break)
  claim every piece in pieces {
    any paragraph in paragraphs { identical(piece, paragraph) }
  }

  claim every paragraph in paragraphs {
    paragraph.size == 0 or any piece in pieces { identical(piece, paragraph) }
  }

  if letters.find_where(letter => letter.kind is :line_break) is some(end) {
    pieces_are_paragraphs(letters[end + 1..])
  }
}

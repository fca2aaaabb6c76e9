// What the rows given to `Font.add` mean, and how letters are found. None of this is compiled.
part of font

// Says whether a glyph has all the ink that these rows describe and no other, each piece in its
// place. The plain blanks to the left of it all are left out.
pub spec fn is_written_as(glyph: Glyph, rows: [Str], protected_blank: Char) -> Bool {
  glyph.strips.size == rows.size and any margin: Size {
    every y in 0..rows.size {
      every x: Int {
        is_ink_at(glyph.strips[y].ink_at(x - margin), rows, y, x, protected_blank)
      }
    }
  }
}

// Short rows are padded with spaces. If there are only spaces, they're all protected.
spec fn is_ink_at(ink: Ink, rows: [Str], y: Int, x: Int, protected_blank: Char) -> Bool {
  require 0 <= y < rows.size

  if x < 0 or rows.all(row => x >= chars_of(row).size) { return ink is :blank }
  if has_only_spaces(rows, protected_blank) { return ink is :protected }
  stands_for(chars_of(rows[y]).get(x) else ' ', ink, protected_blank)
}

// The blank Braille pattern means what a space does, unless it's the protected blank.
spec fn meaning_of(written: Char, protected_blank: Char) -> Char {
  if written == '\u{2800}' and protected_blank != '\u{2800}' { ' ' } else { written }
}

spec fn stands_for(written: Char, ink: Ink, protected_blank: Char) -> Bool {
  char = meaning_of(written, protected_blank)
  match ink {
    :protected => char == protected_blank
    :blank => char != protected_blank and char == ' '
    :stroke(stroke) => char != protected_blank and char == stroke
  }
}

spec fn has_only_spaces(rows: [Str], protected_blank: Char) -> Bool {
  every row in rows {
    every char in chars_of(row) { meaning_of(char, protected_blank) == ' ' }
  }
}

spec fn are_drawable(rows: [Str], protected_blank: Char) -> Bool {
  rows.any(row => chars_of(row).size > 0) and rows.all(row => is_readable(row, protected_blank))
}

spec fn is_readable(row: Str, protected_blank: Char) -> Bool {
  every char in chars_of(row) {
    char == protected_blank or meaning_of(char, protected_blank) == ' ' or rules.is_stroke(char)
  }
}

// Every real row passes this test. A proof's strings needn't, and `chars` is only for those that
// do.
spec fn chars_of(row: Str) -> [Char] {
  if row.size <= Size.max_items() and is_utf8(row) { row.chars.remaining() } else { [] }
}

proof fn is_written_if_drawn(glyph: Glyph, inks: [List<Ink>], rows: [Str], protected_blank: Char) {
  require glyph.is_drawn_as(inks), inks.size == rows.size
  require every y in 0..rows.size {
    every x: Int {
      is_ink_at(inks[y].get(x) else :blank, rows, y, x, protected_blank)
    }
  }

  claim is_written_as(glyph, rows, protected_blank)
}

// Returns what comes before a letter's last character, if that's a selector for text or for emoji.
// It names the two itself, so that a slip in src/unseen.stet can't change the claim as well.
spec fn before_selector(letter: Str) -> Str? {
  selector = try ["\u{fe0e}", "\u{fe0f}"].first_where(ending => letter.ends_with(ending))
  letter[..letter.size - selector.size]
}

// Says whether a text is in normal form C.
spec fn is_composed(text: Str) -> Bool { utf8_chars(unicode.nfc_spec(text)) == utf8_chars(text) }

proof fn nfc_is_composed(text: Str, composed: Str) {
  require is_utf8(text), is_utf8(composed), composed == unicode.nfc_spec(text)

  claim is_composed(composed)

  forms.form_matches_spec(:nfc, text)
  forms.form_matches_spec(:nfc, composed)
  forms.form_is_idempotent(:nfc, text)
}

// Finds the glyph for each letter of a text.
import unicode
import ./font { Font, glyph_for, is_white_space, substitute_in }
import ./glyph { Glyph, Ink }
import ./rules { Stroke }
import ./unseen { without_invisible }

// A line may wrap at a `space`. A `missing` letter has its font's substitute as its glyph.
pub type Kind = ordinary | missing | space | line_break

// One letter of the text. `span` is the position of the span that it came from. `text` is a copy,
// since it's cut from the span's text without its invisible characters, which isn't kept.
pub data Letter { text: Text, kind: Kind, glyph: read Glyph, font: read Font, span: Size }

// A letter that was drawn with a substitute, and the name of the font that lacks it. The letter is
// in normal form C, so both spellings of an accented letter make one entry.
pub data Missing { letter: Text, font: Text }

// Returns the letters of one span's text. `span` is that span's position.
pub fn letters_of_span(text: Str, font: Font, span: Size) -> List<Letter> {
  claim result.map(letter => letter.text[..]) == split_into_letters(without_invisible(text))
  claim every letter in result { letter.is_drawn_in(font) and letter.span == span }

  // The invisible characters go first, since one could otherwise cut a letter in two.
  visible = without_invisible(text)
  split_into_letters(visible).map(grapheme => Letter.new(grapheme, font, span))
}

// Returns the text's letters as a person sees them, so an accent or a joined emoji isn't split.
pub fn split_into_letters(text: Str) -> List<Str> { unicode.graphemes(text).list() }

fn Letter.new(text: Str, font: Font, span: Size) -> Letter {
  claim result.text == text and result.span == span and result.is_drawn_in(font)

  glyph = glyph_for(font, text)
    else return Letter { text, kind: :missing, glyph: substitute_in(font), font, span }

  Letter { text, kind: kind_of(text), glyph, font, span }
}

fn kind_of(text: Str) -> Kind {
  match text {
    "\n" | "\r\n" => :line_break
    "\u{a0}" | "\u{2007}" | "\u{202f}" => :ordinary  // These are the no-break spaces.
    else => if is_white_space(text) { :space } else { :ordinary }
  }
}

// Lists each missing letter once for each font that lacks it, in the text's order.
pub fn missing_among(letters: [Letter]) -> List<Missing> {
  claim lists_missing(result, letters)

  Set.of(letters.filter(letter => letter.kind is :missing).map(letter => letter.report())).keys()
}

fn Letter.report(self) -> Missing { Missing { letter: unicode.nfc(@text), font: @font.name } }

// Says whether the letter has this font's glyph for it. If there's none, it has to count as
// missing, and have a visible substitute that no neighbor may overlap.
pub spec fn Letter.is_drawn_in(self, font: Font) -> Bool {
  identical(@font, font) and match glyph_for(font, @text) {
    some(glyph) => @kind is not :missing and identical(@glyph, glyph)
    none => @kind is :missing
      and identical(@glyph, substitute_in(font))
      and @glyph.has_strokes()
      and @glyph.spacing is :apart
  }
}

// Returns the letter's ink by its level, which is 0 just under the baseline, and its own column.
pub spec fn Letter.ink(self, level: Int, x: Int) -> Ink {
  y = @font.ascent + level
  if 0 <= y < @glyph.strips.size { @glyph.strips[y].ink_at(x) } else { :blank }
}

// Returns what a stroke of this letter and one of a later letter become, if both fonts agree.
pub spec fn Letter.merged(self, later: Letter, left: Stroke, right: Stroke) -> Stroke? {
  merged = rules.merge(@font.rules, left, right)
  if rules.merge(later.font.rules, left, right) == merged { merged } else { none }
}

// Says whether the list has an entry for each of these letters that's missing, and no other.
pub spec fn lists_missing(entries: [Missing], letters: [Letter]) -> Bool {
  entries.all_distinct(entry => entry)
    and (every letter in letters {
      letter.kind is not :missing or entries.any(entry => reports(entry, letter))
    })
    and every entry in entries {
      letters.any(letter => letter.kind is :missing and reports(entry, letter))
    }
}

spec fn reports(entry: Missing, letter: Letter) -> Bool {
  entry.letter == unicode.nfc_spec(letter.text) and entry.font == letter.font.name
}

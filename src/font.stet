// A font: its letters, where its baseline is, and the rules by which its letters merge.
part font_spec

import unicode
import unicode/forms
import ./glyph { Glyph, Ink }
import ./rules { Rule, Stroke, braille_blank }
import ./unseen { without_selector }

// The rows from a font's top down to the one that its letters stand on, including that one.
pub type Ascent = Size where it >= 1

pub type Font {
  pub readonly name: Text,
  pub readonly ascent: Ascent,
  // The rows below the baseline, for the tails of letters such as g.
  pub readonly descent: Size,
  pub rules: List<Rule>,
  protected_blank: Char,
  // The keys are in normal form C, so both ways to spell an accented letter find it.
  glyphs: Map<Text, Glyph>,
  substitute: Glyph,
}
  claim @substitute.has_strokes() and @substitute.spacing is :apart
  claim @glyphs.has(" ") and every key, _ in @glyphs { is_composed(key) }

// Says why a letter was refused.
pub data BadLetter { letter: Text, problem: LetterProblem }

pub type LetterProblem =
  | not_one_letter
  // Holds the font's height.
  | wrong_height(Int)
  | no_columns
  // A character that isn't one column wide, or isn't safe to print.
  | bad_character(Char)

BadLetter is Shown {
  fn text(self) -> Text {
    reason = match @problem {
      :not_one_letter => "its name must be a single character"
      :wrong_height(height) => "it must have {height.with_noun("row", "rows")}"
      :no_columns => "its rows are empty"
      :bad_character(char) => "U+{Int(char).hex(4)} isn't a visible character of one column"
    }

    "can't add the letter \"{@letter}\": {reason}"
  }
}

// Returns a font whose only letter is a space of one column. Every letter has `ascent + descent`
// rows, in which `protected_blank` marks a blank that neighbors must keep out of. If that's a
// space and there are no rules, letters keep their whole width, as a clock's digits should.
pub fn Font.new(
  name: Str,
  ascent: Ascent,
  descent: Size = 0,
  rules: [Rule] = [],
  protected_blank: Char = '$',
) -> Font {
  claim result.name == name and result.ascent == ascent and result.descent == descent
  claim result.rules == rules and result.protected_blank == protected_blank
  claim result.glyphs.keys() == [" "] and result.glyphs[" "].spacing is :apart

  Font {
    name,
    ascent,
    descent,
    rules,
    protected_blank,
    glyphs: Map.of_pairs([(" ", column_of(:protected, ascent, descent))]),
    substitute: column_of(:stroke('?'), ascent, descent).apart(),
  }
}

// Returns a glyph of one column, from a font's top to its baseline.
fn column_of(ink: Ink, ascent: Ascent, descent: Size) -> Glyph {
  claim if ink is :stroke(_) { result.has_strokes() }

  rows = List.filled_by(ascent + descent, y => List.filled(if y < ascent { 1 } else { 0 }, ink))
  Glyph.from_rows(rows) else panic("the ink isn't a plain blank")
}

pub fn Font.height(self) -> Int { @ascent + @descent }

// Adds a letter, or replaces it. Its rows go top first, and short ones are padded with spaces. If
// they have only spaces, all of those are protected. The blank Braille pattern, U+2800, counts as
// a space, unless it's the protected blank. The letter U+FFFD, or failing that "?", also stands in
// for the letters that the font lacks.
pub fn Font.add(edit self, letter: Str, rows: [Str]) fails BadLetter {
  claim if fails { identical(self, old self) }
  claim succeeds
    == (unicode.grapheme_count(letter) == 1
      and rows.size == @ascent + @descent
      and are_drawable(rows, @protected_blank))
  claim if succeeds {
    @glyphs.get(unicode.nfc(letter)) is some(glyph)
      and is_written_as(glyph, rows, @protected_blank)
      and glyph.is_spaced_as(is_white_space(letter))
  }

  // The font's other letters stay as they were.
  claim every other: Text {
    other == unicode.nfc(letter) or identical(@glyphs.get(other), (old @glyphs).get(other))
  }

  claim identical(self, Font { ..old self, glyphs: @glyphs, substitute: @substitute })

  if unicode.grapheme_count(letter) != 1 { fail BadLetter { letter, problem: :not_one_letter } }
  if rows.size != @height() { fail BadLetter { letter, problem: :wrong_height(@height()) } }
  glyph = read_glyph(rows, @protected_blank, is_white_space(letter)) catch problem {
    fail BadLetter { letter, problem }
  }

  key = unicode.nfc(letter)
  proof nfc_is_composed(letter, key)

  @glyphs[key] = glyph
  if letter is "\u{fffd}" | "?" { @substitute = @choose_substitute().apart() }
}

fn read_glyph(rows: [Str], protected_blank: Char, is_space: Bool) -> Glyph fails LetterProblem {
  claim succeeds == are_drawable(rows, protected_blank)
  claim if succeeds { is_written_as(result, rows, protected_blank) }
  claim if succeeds { result.is_spaced_as(is_space) }

  width = rows.map(row => row.char_count()).max() else 0
  prove every row in rows { chars_of(row).size <= width }
  var drawn = List<List<Ink>>()
  for row in rows { drawn.push(read_row(row, width, protected_blank)) }
  prove every row in rows {
    is_readable(row, protected_blank) and chars_of(row).size <= width
  }

  prove every y in 0..rows.size { drawn[y].size == width }
  prove (width > 0) == rows.any(row => chars_of(row).size > 0)
  if Glyph.from_rows(drawn, is_space) is some(glyph) {
    proof is_written_if_drawn(glyph, drawn, rows, protected_blank)
    return glyph
  }

  prove has_only_spaces(rows, protected_blank)
  gap = drawn.map(row => row.map(_ => Ink.protected))
  glyph = Glyph.from_rows(gap, is_space) else fail :no_columns
  proof is_written_if_drawn(glyph, gap, rows, protected_blank)
  glyph
}

fn read_row(row: Str, width: Size, protected_blank: Char) -> List<Ink> fails LetterProblem {
  proved require width >= chars_of(row).size

  claim succeeds == is_readable(row, protected_blank)
  claim if succeeds {
    result.size == width and every x in 0..width {
      stands_for(chars_of(row).get(x) else ' ', result[x], protected_blank)
    }
  }

  chars = row.char_list()
  var inks = List<Ink>()
  for x in 0..width { inks.push(read_ink(chars.get(x) else ' ', protected_blank)) }
  inks
}

fn read_ink(char: Char, protected_blank: Char) -> Ink fails LetterProblem {
  if char == protected_blank { return :protected }
  if char == ' ' or char == braille_blank {
    return if protected_blank == ' ' { :protected } else { :blank }
  }

  :stroke(Stroke.of(char) else fail :bad_character(char))
}

fn Font.choose_substitute(self) -> Glyph {
  for letter in ["\u{fffd}", "?"] {
    if @glyphs.get(letter) is some(glyph) and glyph.has_strokes() { return glyph }
  }

  column_of(:stroke('?'), @ascent, @descent)
}

// Says whether the font can draw this letter without a substitute.
pub fn Font.has(self, letter: Str) -> Bool { glyph_for(self, letter) is not none }

// Returns the font's own glyph for a letter. If it lacks one that ends with the variation selector
// for text or for emoji, that last character is left out.
pub fn glyph_for(font: Font, letter: Str) -> read Glyph? {
  from font

  // A letter's own drawing always comes first, and no other ending is ever left out.
  claim if look_up(font, letter) is some(own) { identical(result, some(own)) }
  claim if look_up(font, letter) is none {
    if before_selector(letter) is some(bare) {
      identical(result, look_up(font, bare))
    } else {
      result is none
    }
  }

  claim if is_white_space(letter) { result is not none }

  if look_up(font, letter) is some(glyph) { return glyph }
  look_up(font, try without_selector(letter))
}

// Finds a letter in any of its spellings. Any white space that the font lacks, such as a tab, is
// drawn as its space.
fn look_up(font: Font, letter: Str) -> read Glyph? {
  from font
  claim if unicode.nfc(letter) returns key {
    identical(
      result,
      font.glyphs.get(key) else if is_white_space(letter) { font.glyphs.get(" ") } else { none },
    )
  } by {
    unicode.utf8_round_trips_text(letter)
  }

  claim if is_white_space(letter) { result is not none }

  if font.glyphs.get(letter) is some(glyph) { return glyph }
  if font.glyphs.get(unicode.nfc(letter)) is some(glyph) { return glyph }
  if is_white_space(letter) { font.glyphs.get(" ") } else { none }
}

pub fn is_white_space(letter: Str) -> Bool {
  not letter.is_empty() and unicode.trim_where(letter, char => char.is_space()).is_empty()
}

// Returns the glyph that stands in for a letter that the font lacks.
pub fn substitute_in(font: Font) -> read Glyph { font.substitute }

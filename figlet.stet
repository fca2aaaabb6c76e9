// Reads fonts in FIGlet's format, which is that of .flf files.
//
// The font's hardblanks become protected blanks, and its layout becomes merging rules. Its rule for
// merging two hardblanks is left out, since that would squeeze one away. So are its vertical layout
// and its print direction.

pub module

part figlet_header, figlet_source

import unicode
import ./lettering { Ascent, Font, Rule }
import ./src/rules { braille_blank }

// Lines are counted from 1.
pub data BadFont { line: Int, problem: Problem }

pub type Problem = bad_header | cut_short | bad_code

BadFont is Shown {
  fn text(self) -> Text {
    reason = match @problem {
      :bad_header => "this isn't a FIGlet font's header"
      :cut_short => "the font ends too soon"
      :bad_code => "a character's code was expected"
    }

    "line {@line}: {reason}"
  }
}

// Reads a font file, each line of it in UTF-8 or else in Latin-1. A letter is left out if it's
// blank, if it has a character that can't be a stroke, or if its code isn't a character's.
pub fn parse(name: Str, file: [u8]) -> Font fails BadFont {
  source = Source.read(file) else fail BadFont { line: 1, problem: :bad_header }
  header = source.header
  lines = source.text.lines()

  // This comes before the font is made, whose memory grows with the height that the header claims.
  drawings = source.drawings(lines)

  var font = Font.new(
    name,
    header.ascent,
    header.height - header.ascent,
    header.rules(),
    header.protected_blank(),
  )
  var added = Set<Text>()
  for drawing in drawings {
    letter = letter_for(drawing.code) else continue
    rows = drawing.rows(header)
    spelling = "{letter}"
    if is_undrawn(letter, rows, header) or would_replace_usual(spelling, added) { continue }

    // A letter that's refused leaves the font as it was, with any earlier drawing of it.
    font.add(spelling, rows.map(row => row[..])) catch _ { continue }
    added.add(spelling)
  }

  font
}

// Code 0 is the font's substitute for missing letters. No text can ask for one outside Unicode.
fn letter_for(code: Int) -> Char? {
  char_of(if code == 0 { 0xfffd } else { code })
}

fn char_of(code: Int) -> Char? { Char.of(try u32.of(code)) }

// Returns a letter's rows as `Font.add` takes them.
fn Drawing.rows(self, header: Header) -> List<Text> {
  @lines.map(line => {
    without_end_marks(line, header).replace("{header.hardblank}", "{header.protected_blank()}")
  })
}

// A file has to have a place for each of its first letters, and leaves it blank if it lacks one.
// White space is meant to be blank, so that's only undrawn if its rows are empty.
fn is_undrawn(letter: Char, rows: [Text], header: Header) -> Bool {
  if letter.is_space() { return rows.all(row => row.is_empty()) }
  blanks = [' ', braille_blank, header.hardblank]
  rows.all(row => row.chars.all(char => blanks.has(char)))
}

// To a Font, the Kelvin sign is another spelling of K, so it would replace the file's own K.
// `added` has the letters so far, as they were spelled.
fn would_replace_usual(spelling: Str, added: Set<Text>) -> Bool {
  usual = unicode.nfc(spelling)
  usual != spelling and added.has(usual)
}

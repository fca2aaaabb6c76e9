// Reads fonts in FIGlet's format, which is that of .flf files.
//
// The font's hardblanks become protected blanks, and its layout becomes merging rules. Its rule for
// merging two hardblanks is left out, since that would squeeze one away. So are its vertical layout
// and its print direction.

pub module

part figlet_header

import unicode
import ./lettering { Ascent, Font, Rule }
import ./src/rules { braille_blank }

// Lines are counted from 1.
pub data BadFont { line: Int, problem: Problem }

pub type Problem = bad_header | cut_short | bad_code

BadFont is Shown {
  fn text(self) -> Text {
    reason = match @problem {
      :bad_header => "this isn't a FIGlet font's header"
      :cut_short => "the font ends too soon"
      :bad_code => "a character's code was expected"
    }

    "line {@line}: {reason}"
  }
}

// The letters that come first in every font, with no code before them.
const untagged_codes = List.filled_by(95, at => Int(32 + at)) + [196, 214, 220, 228, 246, 252, 223]

// Reads a font file, each line of it in UTF-8 or else in Latin-1. A letter is left out if it's
// blank, if it has a character that can't be a stroke, or if its code isn't a character's.
pub fn parse(name: Str, file: [u8]) -> Font fails BadFont {
  text = with_blank_padding(decode(file))
  header = read_header(text.lines().first() else "")
    else fail BadFont { line: 1, problem: :bad_header }
  lines = header.trim_end(text).lines()

  // This comes before the font is made, whose memory grows with the height that the header claims.
  var at = 1 + header.comment_lines
  if header.height > lines.size - at { fail BadFont { line: lines.size, problem: :cut_short } }

  var font = Font.new(
    name,
    header.ascent,
    header.height - header.ascent,
    header.rules(),
    header.protected_blank(),
  )
  var added = Set<Text>()
  for code in untagged_codes {
    if at == lines.size { break }
    add_letter(edit font, edit added, header, code, lines, at)
    at += header.height
  }

  while at < lines.size {
    tag = lines[at].words().first()
    at += 1
    if tag is some(word) {
      code = read_code(word) else fail BadFont { line: at, problem: :bad_code }
      add_letter(edit font, edit added, header, code, lines, at)
      at += header.height
    }
  }

  // A row that's cut off has no end mark, and would lose its last strokes in place of one.
  has_last_break = text[header.trim_end(text).size..].has('\n')
  if not has_last_break and not ends_with_mark(lines, header) {
    fail BadFont { line: lines.size, problem: :cut_short }
  }

  font
}

// Says whether the last row ends as its letter's others do, or if it has none, as the font's first.
fn ends_with_mark(lines: [Str], header: Header) -> Bool {
  example = if header.height > 1 { lines.size - 2 } else { 1 + header.comment_lines }
  end_mark(lines[lines.size - 1], header) == end_mark(lines[example], header)
}

// Each line is decoded by itself, so that a stray byte can spoil no other. A byte order mark is
// dropped first, since it isn't part of the first line.
fn decode(file: [u8]) -> Text {
  var text = ""
  for line in (file.strip_prefix("\u{feff}") else file).split_inclusive('\n') {
    if line.utf8() is some(valid) { text.add(valid) } else { text.add(Text.from_latin1(line)) }
  }

  text
}

// Old files may end with DOS's end-of-file byte, or be padded with NULs. Those become spaces where
// only blanks follow them.
fn with_blank_padding(text: Str) -> Text {
  (body, ending) = unicode.split_suffix_where(text, char => {
    char is '\u{1a}' | '\u{0}' | ' ' | '\t' | '\n' | '\u{c}' | '\r' or char == braille_blank
  })

  body + ending.replace("\u{1a}", " ").replace("\u{0}", " ")
}

// Drops the white space at the end of a row or of the file. The blank Braille pattern goes with it,
// unless it's the hardblank.
fn Header.trim_end(self, text: Str) -> Str {
  var rest = text.trim_end()
  if @hardblank == braille_blank { return rest }
  while rest.strip_suffix("\u{2800}") is some(before) {
    decreases rest.size

    rest = before.trim_end()
  }

  rest
}

// Reads a number as C writes it: in decimal, in octal after 0, or in hexadecimal after 0x. One
// that's too large for a Size is still a number, and still isn't a character's code.
fn read_code(word: Str) -> Int? {
  digits = word.trim_prefix("-").lower_ascii()
  magnitude = try if digits.strip_prefix("0x") is some(hex) {
    hex.bytes.parse_size_clamped(16)
  } else {
    digits.bytes.parse_size_clamped(if digits.starts_with("0") { 8 } else { 10 })
  }

  if word.starts_with("-") { -magnitude } else { magnitude }
}

// Adds the letter whose rows begin at `lines[at]`. `added` has the letters so far, as they were
// spelled.
fn add_letter(
  edit font: Font,
  edit added: Set<Text>,
  header: Header,
  code: Int,
  lines: [Str],
  at: Size,
) fails BadFont {
  if header.height > lines.size - at { fail BadFont { line: lines.size, problem: :cut_short } }

  // Code 0 is the font's substitute for missing letters. No text can ask for one outside Unicode.
  letter = char_of(if code == 0 { 0xfffd } else { code }) else return

  rows = lines[at..at + header.height].map(line => {
    without_end_marks(line, header).replace("{header.hardblank}", "{header.protected_blank()}")
  })

  blanks = [' ', braille_blank, header.hardblank]
  is_blank = rows.all(row => row.char_list().all(char => blanks.has(char)))
  if rows.all(row => row.is_empty()) or (is_blank and not letter.is_space()) { return }

  // To a Font, the Kelvin sign is another spelling of K, so it would replace the file's own K.
  spelling = "{letter}"
  usual = unicode.nfc(spelling)
  if usual != spelling and added.has(usual) { return }

  // A letter that's refused leaves the font as it was, with any earlier drawing of it.
  font.add(spelling, rows.map(row => row[..])) catch _ { return }
  added.add(spelling)
}

fn char_of(code: Int) -> Char? { Char.of(try u32.of(code)) }

// A row ends with one or more of some character, usually @, that shows how wide it is.
fn end_mark(line: Str, header: Header) -> Char? { header.trim_end(line).char_list().last() }

fn without_end_marks(line: Str, header: Header) -> Str {
  mark = end_mark(line, header) else return ""
  unicode.split_suffix_where(header.trim_end(line), char => char == mark).0
}

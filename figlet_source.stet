// Finds where a FIGlet file ends, which of its lines draw which letter, and whether it was cut off.
part of figlet

// A file's text, without the white space at its end. `has_last_break` says whether that had a line
// break in it.
data Source { header: Header, text: Text, has_last_break: Bool }

// A letter's code, and its lines as the file has them.
data Drawing { code: Int, lines: [Str] }

// The letters that come first in every font, with no code before them.
const untagged_codes = List.filled_by(95, at => Int(32 + at)) + [196, 214, 220, 228, 246, 252, 223]

// Returns none if the file doesn't begin with a header.
fn Source.read(file: [u8]) -> Source? {
  var text = decode(file)

  // Old files may end with DOS's end-of-file byte, or be padded with NULs. Those count as spaces
  // where only white space follows them, even on the header's line.
  (body, ending) =
    unicode.split_suffix_where(text, char => { is_white_space(char) or char is '\u{1a}' | '\u{0}' })

  text = body + ending.replace("\u{1a}", " ").replace("\u{0}", " ")

  // Cutting first saves listing every line of the file.
  header = try read_header(try text.cut('\n').0.lines().first())
  size = trim_end(text, header).size
  has_last_break = text[size..].has('\n')
  text.truncate(size)
  Source { header, text, has_last_break }
}

// Each line is decoded by itself, so that a stray byte can spoil no other. A byte order mark is
// dropped first, since it isn't part of the first line.
fn decode(file: [u8]) -> Text {
  var text = ""
  for line in (file.strip_prefix("\u{feff}") else file).split_inclusive('\n') {
    if line.utf8() is some(valid) { text.add(valid) } else { text.add(Text.from_latin1(line)) }
  }

  text
}

// Returns the drawings in the text's lines. There has to be one, but the file may end after any.
fn Source.drawings(self, lines: [Str]) -> List<Drawing> fails BadFont {
  from lines

  var drawings = List<Drawing>(), at = @header.first_row()
  for code in untagged_codes {
    drawings.push(@drawing_at(lines, at, code))
    at += @header.height
    if at == lines.size { break }
  }

  while at < lines.size {
    tag = lines[at].words().first()
    at += 1
    if tag is some(word) {
      code = read_code(word) else fail BadFont { line: at, problem: :bad_code }
      drawings.push(@drawing_at(lines, at, code))
      at += @header.height
    }
  }

  drawings
}

fn Source.drawing_at(self, lines: [Str], at: Int, code: Int) -> Drawing fails BadFont {
  from lines

  end = at + @header.height
  if end > lines.size or (end == lines.size and @is_last_row_cut(lines)) {
    fail BadFont { line: lines.size, problem: :cut_short }
  }

  Drawing { code, lines: lines[at..end] }
}

// A row that's cut off has no end mark, and would lose its last strokes in place of one. The format
// has no sure sign of that, so this is a guess. A whole row has a line break after it, or ends as
// its letter's others do, or if there are none, as the font's first.
fn Source.is_last_row_cut(self, lines: [Str]) -> Bool {
  example = if @header.height > 1 { lines.size - 2 } else { @header.first_row() }
  not @has_last_break
    and end_mark(lines[lines.size - 1], @header) != end_mark(lines[example], @header)
}

// Reads a number as C writes it: in decimal, in octal after 0, or in hexadecimal after 0x. One
// that's too large for a Size is still a number, and still isn't a character's code.
fn read_code(word: Str) -> Int? {
  digits = word.trim_prefix("-").lower_ascii()
  magnitude = try if digits.strip_prefix("0x") is some(hex) {
    hex.bytes.parse_size_clamped(16)
  } else {
    digits.bytes.parse_size_clamped(if digits.starts_with("0") { 8 } else { 10 })
  }

  if word.starts_with("-") { -magnitude } else { magnitude }
}

// A row ends with one or more of some character, usually @, that shows how wide it is.
fn end_mark(line: Str, header: Header) -> Char? { trim_end(line, header).char_list().last() }

fn without_end_marks(line: Str, header: Header) -> Str {
  mark = end_mark(line, header) else return ""
  unicode.split_suffix_where(trim_end(line, header), char => char == mark).0
}

// Drops the white space at the end of a row or of the file. The blank Braille pattern stays if it's
// the hardblank.
fn trim_end(text: Str, header: Header) -> Str {
  from text

  keeps_braille = header.hardblank == braille_blank
  unicode.split_suffix_where(text, char => {
    is_white_space(char) and not (keeps_braille and char == braille_blank)
  }).0
}

fn is_white_space(char: Char) -> Bool {
  char is ' ' | '\t' | '\n' | '\u{c}' | '\r' or char == braille_blank
}

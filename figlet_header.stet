// The first line of a FIGlet file, which gives the font's size and its layout.
part of figlet

data Header {
  hardblank: Char,
  height: Ascent,
  ascent: Ascent,
  comment_lines: Size,
  // The bits of what the format calls Full_Layout.
  layout: Size,
}

const kerning_bit = 64
const smushing_bit = 128
const rule_bits = 63

// A number that's too large for an Int is `huge`, and is still a number.
type Word = number(Int) | huge | other

fn read_header(line: Str) -> Header? {
  rest = try line.strip_prefix("flf2a")
  (hardblank, size) = try rest.bytes.decode_char(0)
  words = rest[size..].words().map(word => read_word(word))
  [:number(height), :number(baseline), _, :number(old_layout), :number(comment_lines), ..] =
    words else return none

  // The print direction and the full layout may come next. Any other word ends the numbers, so the
  // year in a date isn't taken for the full layout.
  layout = match words[5..] {
    [:number(_) | :huge, :number(full_layout), ..] => full_layout
    else => from_old_layout(old_layout)
  }

  // FIGlet never reads the baseline, so a font that works there may give one outside its rows.
  ascent = if 1 <= baseline <= height { baseline } else { height }
  Header {
    hardblank,
    height: try Ascent.of(height),
    ascent: try Ascent.of(ascent),
    comment_lines: try Size.of(comment_lines),
    layout: try Size.of(layout),
  }
}

fn read_word(word: Str) -> Word {
  number = word.parse_int() catch reason {
    return if reason is :too_large { :huge } else { :other }
  }

  :number(number)
}

fn from_old_layout(layout: Int) -> Int {
  if layout < 0 {
    0
  } else if layout == 0 {
    kerning_bit
  } else {
    smushing_bit | (layout & rule_bits)
  }
}

// Returns the position of the line on which the first letter begins.
fn Header.first_row(self) -> Int { 1 + @comment_lines }

fn Header.rules(self) -> List<Rule> {
  if (@layout & smushing_bit) == 0 { return [] }
  if (@layout & rule_bits) == 0 { return [:overwrite] }
  by_bit: List<(Int, Rule)> = [
    (1, :equal),
    (2, :underscore),
    (4, :hierarchy),
    (8, :opposite),
    (16, :cross),
  ]
  by_bit.filter(((bit, _)) => (@layout & bit) != 0).map(((_, rule)) => rule)
}

// In a font whose letters don't slide at all, every blank is protected.
fn Header.protected_blank(self) -> Char {
  if (@layout & (kerning_bit | smushing_bit)) == 0 { ' ' } else { @hardblank }
}

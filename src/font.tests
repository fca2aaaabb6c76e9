import ./glyph { Strip }

fn strip(offset: Size, take ink: List<Ink>) -> Strip { Strip { offset, ink } }

test "a letter is read into strokes, blanks and protected blanks" {
  var font = Font.new("small", 1, descent: 1, protected_blank: '~')
  font.add("j", ["  $ ~", " /"])
  expect glyph_for(font, "j")?.strips
    == [strip(1, [:stroke('$'), :blank, :protected]), strip(0, [:stroke('/')])]
  expect font.has("j") and not font.has("J") and not font.has("")
}

test "a letter keeps its whole width if the protected blank is a space" {
  var font = Font.new("digits", 2, protected_blank: ' ')
  font.add("1", [" | ", " |"])
  expect glyph_for(font, "1")?.strips
    == List.filled(2, strip(0, [:protected, :stroke('|'), :protected]))
}

test "a letter with no strokes is a gap, as wide as its protected blanks or else its rows" {
  var font = Font.new("small", 2)
  font.add(" ", each(["   ", ""], ["\u{2800} \u{2800}", ""], [" $$ ", "  $$"]))
  glyph = try glyph_for(font, each(" ", "\t", "\u{a0}"))
  expect glyph.width == 3 and glyph.spacing is :sliding_space and not glyph.has_strokes()
}

test "another character that looks blank is a stroke" {
  char: Char = each('\u{1d159}', '\u{13441}')
  var font = Font.new("small", 1)
  font.add("a", ["{char}"])
  expect glyph_for(font, "a")?.strips == [strip(0, [:stroke(char)])]
}

test "both spellings of an accented letter find it" {
  var font = Font.new("small", 1)
  font.add(each("\u{e9}", "e\u{301}"), ["E"])
  expect font.has("\u{e9}") and font.has("e\u{301}") and not font.has("e")
}

fn refusal(letter: Str, rows: [Str]) -> Text {
  var font = Font.new("small", 2)
  font.add(letter, rows) catch e { return "{e}" }
  "added"
}

test refusal {
  "ab", ["|", "|"]     => `can't add the letter "ab": its name must be a single character`
  "", ["|", "|"]       => `can't add the letter "": its name must be a single character`
  "a", ["|"]           => `can't add the letter "a": it must have 2 rows`
  "a", ["|", "|", "|"] => `can't add the letter "a": it must have 2 rows`
  "a", ["", ""]        => `can't add the letter "a": its rows are empty`
  "a", ["|", "漢"]     => `can't add the letter "a": U+6f22 isn't a visible character of one column`
  "a", ["\u{1b}", "|"] => `can't add the letter "a": U+001b isn't a visible character of one column`
}

test "the substitute is U+FFFD, then the question mark, then a column of question marks" {
  var font = Font.new("small", 1, descent: 1)
  column = [strip(0, [:stroke('?')]), strip(0, [])]
  expect font.substitute.strips == column

  font.add("?", ["q", ""])
  expect font.substitute.strips[0].ink == [:stroke('q')]
  font.add("\u{fffd}", ["#", ""])
  font.add("?", ["r", ""])
  expect font.substitute.strips[0].ink == [:stroke('#')] and font.substitute.spacing is :apart

  // A blank substitute would hide the missing letter.
  font.add("\u{fffd}", ["$", ""])
  expect font.substitute.strips[0].ink == [:stroke('r')]
  font.add("?", [" ", ""])
  expect font.substitute.strips == column
}

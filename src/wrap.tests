import ./font { Font }
import ./letter { letters_of_span }

// Letters and spaces are one column wide, except for W, which is three and merges with another W,
// and a tab, which is four.
pub fn test_font() -> Font {
  var font = Font.new("test", 1, rules: [:equal])
  font.add("W", ["|_|"])
  font.add("\t", ["    "])
  font
}

// Returns the text of each line in brackets.
fn wrapped(text: Str, max_width: Size, wrap: Wrap) -> Text {
  font = test_font()
  lines = lines_of(letters_of_span(text, font, 0), max_width, wrap) else return "too wide"
  lines.map(line => { "[{line.letters.map(letter => letter.text).join("")}]" }).join("")
}

test wrapped {
  "", 0, :between_words               => ""
  "ab cd ef", 8, :between_words       => "[ab cd ef]"
  "ab cd ef", 7, :between_words       => "[ab cd][ef]"
  "ab cd ef", 5, :between_words       => "[ab cd][ef]"
  "ab cd ef", 4, :between_words       => "[ab][cd][ef]"
  "ab cd ef", 1, :between_words       => "too wide"
  "WW WW", 5, :between_words          => "[WW][WW]"
  "a b\u{a0}c", 4, :between_words     => "[a][b\u{a0}c]"

  // Only the spaces at which a line wraps are dropped.
  " a  b ", 6, :between_words         => "[ a  b ]"
  " a  b ", 5, :between_words         => "[ a  b]"
  " a    b ", 3, :between_words       => "[ a][b ]"
  " ab", 2, :between_words            => "too wide"

  "a\n\n b\r\nc\n", 9, :between_words => "[a][][ b][c]"
  "ab \ncd", 2, :between_words        => "[ab][cd]"
  "\n", 0, :between_words             => "[]"

  "ab cd", 5, :nowhere                => "[ab cd]"
  "ab cd", 4, :nowhere                => "too wide"
  "ab ", 2, :nowhere                  => "too wide"
  "ab\ncd", 2, :nowhere               => "[ab][cd]"

  "a bcdef g", 3, :anywhere           => "[a][bcd][ef][g]"
  "a bcd", 3, :anywhere               => "[a][bcd]"
  "     ab", 2, :anywhere             => "[  ][  ][ a][b]"
  "aW", 2, :anywhere                  => "too wide"
  "a", 0, :anywhere                   => "too wide"

  // A paragraph of only spaces is kept whole or left empty. No-break spaces make a word.
  "  ", 2, :between_words             => "[  ]"
  "   ", 2, :between_words            => "[]"
  "   ", 2, :anywhere                 => "[]"
  "   ", 2, :nowhere                  => "too wide"
  " \r\n\t\n", 0, :anywhere           => "[][]"
  "\u{a0}\u{a0}", 1, :between_words   => "too wide"
}

// Shows a + for each line that's continued, and a - for each other.
fn continued(text: Str, max_width: Size, wrap: Wrap) -> Text {
  font = test_font()
  lines = lines_of(letters_of_span(text, font, 0), max_width, wrap) else return "too wide"
  lines.map(line => if line.is_continued { "+" } else { "-" }).join("")
}

test continued {
  "ab cd ef", 2, :between_words        => "-++"
  "abcde", 2, :anywhere                => "-++"
  "a b\nc d\r\ne f", 1, :between_words => "-+-+-+"
  "ab\n\ncd", 2, :nowhere              => "---"

  // Spaces that are dropped start no line, and those that are split do.
  "ab   \ncd", 2, :between_words       => "--"
  "a b\n   \nc", 1, :anywhere          => "-+--"
  "     ab", 2, :anywhere              => "-+++"
}

test "an empty line is as high as its font" {
  font = Font.new("test", 3, descent: 1)
  lines = try lines_of(letters_of_span("\n", font, 0), 0, :nowhere)
  expect lines.map(line => line.canvas.rows.size) == [4]
}

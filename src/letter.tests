fn kinds(text: Str) -> Text {
  var font = Font.new("small", 1)
  font.add("a", ["A"])
  letters_of_span(text, font, 0).map(letter => letter.kind.name).join(" ")
}

test kinds {
  ""               => ""
  "ab"             => "ordinary missing"
  " \t\u{3000}\r"  => "space space space space"
  "\u{a0}\u{202f}" => "ordinary ordinary"
  "\u{2007}"       => "ordinary"
  "\n\r\n"         => "line_break line_break"
  "a\u{301}"       => "missing"
  " \u{301}"       => "missing"
  "\u{1b}"         => "missing"
  "👩‍👩‍👧"             => "missing"
}

test "a missing letter is listed once for each font" {
  big = Font.new("big", 3)
  small = Font.new("small", 1)
  expect missing_among(letters_of_span("yx y", big, 0) + letters_of_span("x", small, 1)) == [
    Missing { letter: "y", font: "big" },
    Missing { letter: "x", font: "big" },
    Missing { letter: "x", font: "small" },
  ]
}

test "both spellings of a missing letter are listed as one" {
  font = Font.new("small", 1)
  expect missing_among(letters_of_span("e\u{301}\u{e9}", font, 0))
    == [Missing { letter: "\u{e9}", font: "small" }]
}

test "splitting a text into letters loses nothing" (text: Text) {
  whole = text + each("", "\u{301}", "\r\n", "\u{200d}👧", "🇳🇿🇳")
  letters = split_into_letters(whole)
  expect letters.join("") == whole and letters.all(letter => unicode.grapheme_count(letter) == 1)
}

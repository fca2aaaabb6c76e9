import ./letter { letters_of_span }
import ./wrap { lines_of, test_font }

fn needed(text: Str, wrap: Wrap) -> Size {
  font = test_font()
  range_of(letters_of_span(text, font, 0), wrap).least
}

test needed {
  "", :between_words           => 0
  "a bcd ef", :between_words   => 3
  "a WW", :between_words       => 5
  "a b\u{a0}c", :between_words => 3
  "a WW", :anywhere            => 3
  "a b\ncd ef \n", :nowhere    => 6

  // Spaces count only before a paragraph's first word, unless wrapping is off.
  "a\n  b", :between_words     => 3
  "a\tb\t", :between_words     => 1
  "\t \n", :between_words      => 0
  "a\n\t b", :anywhere         => 4
  "a\tb\t", :anywhere          => 1
  "\t \n", :anywhere           => 0
  "\t \n", :nowhere            => 5
}

table Key    | text: Str {
  narrow     | "a"
  wide       | "W"
  space      | " "
  tab        | "\t"
  line_break | "\n"
}

type Keys = List<Key> where it.size <= 12

// This is true of every font whose spaces don't slide. tests/slant.tests has one of which it isn't.
test "in this font, a text fits at just those widths that are as much as it needs" (
  keys: Keys,
  wrap: Wrap,
) {
  font = test_font()
  text = keys.map(key => key.text).join("")
  letters = letters_of_span(text, font, 0)
  least = range_of(letters, wrap).least
  for width in 0..50 {
    expect (lines_of(letters, width, wrap) is not none) == (width >= least)
  }
}

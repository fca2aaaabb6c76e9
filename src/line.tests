import ./letter { letters_of_span }
import ./rules { Rule }

// Makes a font from each letter's rows, which are separated by commas.
fn font_of(ascent: font.Ascent, descent: Size, rules: [Rule], drawings: [(Str, Str)]) -> Font {
  var font = Font.new("test", ascent, descent, rules)
  for (letter, rows) in drawings { font.add(letter, rows.split(',').list()) }
  font
}

// Shows a line's rows with commas between them, and its protected blanks as $.
fn Line.picture(self) -> Text {
  @canvas.rows
    .map(
      row => row
        .map(mark => match mark {
          :blank => " "
          :protected(_) => "$"
          :stroke(_, stroke) => "{stroke}"
          :merged(merge) => "{merge.stroke}"
        })
        .join("")
    )
    .join(",")
}

fn sample_font(rules: [Rule]) -> Font {
  font_of(2, 0, rules, [
    ("H", "|_|,| |"),
    ("L", "|,|__"),
    ("T", "---, |"),
    ("P", "|o$,|"),
    ("Q", "$o|,  |"),
    ("l", "|,|"),
    ("_", ",___"),
    (".", ",."),
    ("'", "',"),
  ])
}

fn drawn(rules: [Rule], text: Str) -> Text {
  font = sample_font(rules)
  Line.fill(letters_of_span(text, font, 0), 80).picture()
}

test drawn {
  [], "HH"             => "|_||_|,| || |"
  [:equal], "HH"       => "|_|_|,| | |"
  [], "LT"             => "| ---,|__|"
  [:underscore], "LT"  => "|---,|_|"
  [:equal], "TL"       => "---|, | |__"

  // One row that can't merge holds the whole letter back.
  [:equal], "LH"       => "|  |_|,|__| |"

  // The second T is stopped by the first, and not by the letter between them.
  [], "T_T"            => "--- ---, |___|"
  [:underscore], "T_T" => "------, |__|"

  // No rule applies to a protected blank, on either side or on both.
  [:overwrite], "PH"   => "|o$|_|,|  | |"
  [:overwrite], "HQ"   => "|_|$o|,| |  |"
  [:overwrite], "PQ"   => "|o$$o|,|    |"
  [:overwrite], "L T"  => "|  $---,|__$ |"

  // Letters stay in order, and a thin one isn't swallowed.
  [], ".'"             => " ',."
  [], ".T"             => " ---,. |"
  [:equal], "lHl"      => "||_||,|| ||"
}

test "a merged cell takes no third stroke" {
  font = font_of(2, 0, [:equal], [("a", "--+,"), ("b", " +,b b"), ("c", "+cc,")])
  expect Line.fill(letters_of_span("abc", font, 0), 80).picture() == "--++cc, b b"
}

test "a merged cell belongs to the letter whose stroke shows, or else to the later one" {
  (left, right, owner) = each(("a|", "_b", 0), ("a_", "|b", 1), ("a|", "|b", 1), ("a>", "<b", 1))
  font = font_of(1, 0, rules.classic, [("a", left), ("b", right)])
  expect Line.fill(letters_of_span("ab", font, 0), 80).canvas.rows[0][1] is :merged(merge)
    and merge.owner == owner
}

test "fonts share a baseline, in any order" {
  tall = font_of(3, 0, [], [("I", "I,I,I")])
  deep = font_of(1, 2, [], [("j", "j,j,/")])
  expect Line.fill(letters_of_span("I", tall, 0) + letters_of_span("j", deep, 0), 9).picture()
    == "I,I,Ij, j, /"
  expect Line.fill(letters_of_span("j", deep, 0) + letters_of_span("I", tall, 0), 9).picture()
    == " I, I,jI,j,/"
}

test "tall letters don't reach over a low font's space" {
  tall = sample_font([:equal])
  low = font_of(1, 0, [], [])
  letters =
    letters_of_span("T", tall, 0) + letters_of_span(" ", low, 0) + letters_of_span("T", tall, 0)
  expect Line.fill(letters, 80).picture() == "--- ---, | $ |"
}

test "strokes of two fonts merge only if both fonts' rules agree" {
  first = sample_font([:equal])
  (rules, expected) = each(
    (rules.classic, "|_|_|,| | |"),
    (List<Rule>(), "|_||_|,| || |"),
    (List.filled(1, Rule.pair('|', '|', '#')), "|_||_|,| || |"),
  )

  second = sample_font(rules)
  expect Line.fill(letters_of_span("H", first, 0) + letters_of_span("H", second, 0), 80).picture()
    == expected
  expect Line.fill(letters_of_span("H", second, 0) + letters_of_span("H", first, 0), 80).picture()
    == expected
}

test "a line stops at the first letter that doesn't fit" {
  font = sample_font([:equal])
  (width, count) = each((0, 0), (2, 0), (3, 1), (4, 1), (5, 2), (6, 3))
  expect Line.fill(letters_of_span("HHl", font, 0), width).letters.size == count
}

// The helpers come first, and then the tests of headers, letters, codes, encodings and endings.
import random
import unicode
import ./lettering { Layout, Span, render }
import ./tests/helpers { banner_of, drawn_and_missing }

const usual_header = "flf2a$ 2 1 8 15 1"

// Returns a font file of two rows that has a space, ! and ", and leaves its other letters empty.
fn sample(header: Str, tagged: Str = "") -> Text {
  letters = " $@\n $@@\n |_| @\n  .| @@  \n|@$#\n|##\n"
  "{header}\nA comment\n{letters}{"@\n@@\n".repeat(99)}{tagged}"
}

// Returns a font file of one row that has a space, ?, K and O, and leaves its other letters empty.
fn one_row_sample(tagged: Str) -> Text {
  rows = untagged_codes.map(code => match char_of(code) {
    some(' ') => "$@\n"
    some(letter) if letter is '?' | 'K' | 'O' => "{letter}@\n"
    else => "@\n"
  })

  "flf2a$ 1 1 8 0 0\n{rows.join("")}{tagged}"
}

const undrawable_letters = "160\n\u{a0}@\n233\n\te@\n0x110000\nx@\n"

fn font_in(file: [u8]) -> Font { parse("sample", file) }
fn drawn(file: [u8], text: Str) -> Text { banner_of(text, font_in(file)).text() }

fn rules_for(layout: Str) -> List<Rule> { parse("sample", sample("flf2a$ 2 1 8 {layout}")).rules }

fn refusal(file: Str) -> Text {
  _ = parse("sample", file) catch e { return "{e}" }
  "read"
}

// Returns a banner of a font's first letters, each in its own style, or else why it was refused.
fn outcome(file: [u8]) -> Text {
  font = parse("sample", file) catch e { return "{e}" }
  letters = ["!", `"`, " ", "#", "x", "!"]
  spans = List.filled_by(letters.size, at => Span { text: letters[at], style: at })
  banner = render(spans, [font], Layout { width: 80 })
  cells = banner.rows.map(row => row.map(cell => "{cell.char}{cell.style else -1}"))
  "{cells} {banner.missing}"
}

// Returns each character that Unicode counts as another spelling of a second, along with that one.
fn other_spellings() -> List<(Char, Char)> {
  var pairs = List<(Char, Char)>()
  for code in 0..0x30000 {
    other = char_of(code) else continue
    if unicode.nfc("{other}").char_list() is [usual] and usual != other {
      pairs.push((other, usual))
    }
  }

  pairs
}

// Returns a line in Latin-1, or in UTF-8 if it has a character that Latin-1 lacks.
fn in_latin1(line: Str) -> List<u8> {
  bytes = line.char_list().filter_map(char => u8.of(Int(char)))
  if bytes.size == line.char_count() { bytes } else { copy line.bytes }
}

// Headers

test "a font's letters, baseline and hardblanks are read" {
  file = sample(usual_header)
  font = parse("sample", file)
  expect font.name == "sample" and font.ascent == 1 and font.descent == 1
  expect font.has("!") and not font.has("A") and not font.has("ß")
  expect drawn(file, `!"! !`) == "|_|@ |_| |_|\n .|   .|  .|"
  expect drawn("\u{feff}{file.replace("\n", "\r\n")}\r\n", `!"! !`) == drawn(file, `!"! !`)
}

expect parse("sample", sample("flf2a$ 2 {each(0, 3)} 8 0 1")).ascent == 2

test refusal {
  ""                  => "line 1: this isn't a FIGlet font's header"
  "flf2a$ 2 1 8 0"    => "line 1: this isn't a FIGlet font's header"
  "flf2a$ 0 1 8 0 0"  => "line 1: this isn't a FIGlet font's header"
  "flf2a$ 1 1 8 0 -1" => "line 1: this isn't a FIGlet font's header"
}

test rules_for {
  "-1 1"         => []
  "0 1"          => []
  "5 1"          => [:equal, :hierarchy]
  "32 1"         => []
  "63 1"         => lettering.classic_rules
  "15 1 0 24463" => [:equal, :underscore, :hierarchy, :opposite]
  "0 1 0 128"    => [:overwrite]
  "0 1 0 79"     => []
  "1 1 0 words"  => [:equal]  // FIGlet also ignores words after the numbers that it needs.
}

test "letters keep their width, touch or merge, as the layout says" {
  (layout, top) = each(("-1", " |_|  |_| "), ("0", "|_||_|"), ("1", "|_|_|"))
  expect drawn(sample("flf2a$ 2 1 8 {layout} 1"), "!!").lines()[0] == top
}

test "a slanted space slides, unless the layout keeps each letter's width" {
  letters = "  $@\n $ @\n$  @@\n  /@\n / @\n/  @@\n"
  expect drawn("flf2a$ 3 3 8 0 0\n{letters}", "!! !!") == "  // //\n // //\n// //"
  expect drawn("flf2a$ 3 3 8 -1 0\n{letters}", "! !") == "  /     /\n /     / \n/     /  "
}

test "a font that's marked as right to left is drawn from left to right" {
  expect drawn("flf2a$ 1 1 8 0 0 1 64\n$@\nA@\nB@\n", `!"`) == "AB"
}

test "the count of comments is trusted, even if the letters are then the wrong ones" {
  expect drawn_and_missing(`!"`, font_in("flf2a$ 1 1 8 0 1\n$@\nA@\nB@\nC@\n")) == ("BC", [])
}

test "the hardblank is the one that the header names, and $ is then a stroke" {
  file = "flf2a% 1 1 8 {each(0, -1)} 0\n%@\n$%$@\n"
  expect drawn(file, "!!") == "$ $$ $"
}

test "a date at the end of a header isn't the font's layout" {
  expect drawn("flf2a$ 1 1 8 0 0 March 1995\n$@\n|!|@\n", "!!") == "|!||!|"
  expect drawn("flf2a$ 1 1 8 0 0 0 129 March 1995\n$@\n|!|@\n", "!!") == "|!|!|"
}

table HeaderWord | text: Str                 | is_number: Bool {
  zero           | "0"                       | true
  equal_rule     | "129"                     | true
  year           | "1995"                    | true
  negative       | "-1"                      | true
  huge           | "99999999999999999999999" | true
  month          | "March"                   | false
  day            | "3rd"                     | false
  version        | "2.1"                     | false
  dash           | "-"                       | false
}

test "a header's numbers end at its first other word, whatever follows" (words: List<HeaderWord>) {
  count = words.find_where(word => not word.is_number) else words.size
  start = "flf2a$ 1 1 8 {each(-1, 0, 1)} 0"
  [whole, numbers] = [words[..], words[..count]].map(kept => {
    outcome("{start}{kept.map(word => " {word.text}").join("")}\n$@\n|!|@\n|_ @\n _|@\n")
  }) else panic("there are two files")

  expect whole == numbers
}

test "any number may come before a header's full layout" {
  direction = each(HeaderWord.all.filter(word => word.is_number))
  expect rules_for("0 1 {direction.text} 129") == [:equal]
}

test "a header's third word is never read, but a number that's needed has to fit in an Int" {
  huge = "99999999999999999999999"
  expect drawn("flf2a$ 1 1 {each("wide", huge)} 0 0 0 129\n$@\n|!|@\n", "!!") == "|!|!|"
  expect rules_for("1 1 0 {huge}") == [:equal]
  expect refusal("flf2a$ 1 {huge} 8 0 0\n$@\n") == "line 1: this isn't a FIGlet font's header"
}

// The rows of a letter

expect drawn_and_missing("!", font_in("flf2a$ 1 1 8 0 0\n$@\n漢@")) == ("?", ["!"])

test "a letter that can't be drawn is missing, and the rest of the font is read" {
  file = one_row_sample(undrawable_letters)
  expect drawn_and_missing("OK é", font_in(file)) == ("OK ?", ["é"])
  expect drawn_and_missing("O\u{a0}K", font_in(file)) == ("O K", [])
}

test "a letter that can't be drawn leaves its earlier drawing, but still needs a code" {
  expect drawn_and_missing("OK", font_in(one_row_sample("{undrawable_letters}75\n漢@\n")))
    == ("OK", [])
  expect refusal(one_row_sample("{undrawable_letters}A\n漢@\n"))
    == "line 110: a character's code was expected"
}

test "whatever character one letter is drawn with, the next letter is read" {
  for code in 0..0x3100 {
    char = char_of(code) else continue
    if char == '\n' { continue }
    expect drawn("flf2a$ 1 1 8 0 0\n$@\n|{char}|@\nok@\n", `"`) == "ok"
  }
}

test "a letter that's drawn with only the blank Braille pattern is missing" {
  expect drawn_and_missing("OAK", font_in(one_row_sample("65\n\u{2800}@\n"))) == ("O?K", ["A"])
}

test "the blank Braille pattern means what a space does, anywhere in a letter's rows" (seed: u64) {
  var rng = random.new(seed), spaced = "", dotted = ""
  height = 1 + rng.below(2)
  for _ in 0..4 * height {
    row = List.filled_by(rng.below(4), _ => [" ", " ", "$", "|", "⣿"][rng.below(5)]).join("")
    for char in "{row}@{" ".repeat(rng.below(2))}\n".chars {
      spaced.push_char(char)
      dotted.push_char(if char == ' ' and rng.below(4) > 0 { '\u{2800}' } else { char })
    }
  }

  // The file may also stop anywhere in those rows.
  header = "flf2a$ {height} 1 8 {["-1 0", "0 0", "1 0", "0 0 0 128"][rng.below(4)]}\n"
  for size in 0..=spaced.char_count() {
    [expected, found] = [spaced, dotted].map(rows => {
      outcome(header + rows.char_list()[..size].map(char => "{char}").join(""))
    }) else panic("there are two files")

    expect found == expected
  }
}

test "a font whose hardblank is the blank Braille pattern keeps it as that" {
  file = "flf2a\u{2800} 1 1 8 {each(0, -1)} 0\n\u{2800}@\n⡇\u{2800}@\n"
  expect drawn(file, "!!") == "⡇ ⡇ "
}

// Codes and spellings

test "the seven letters after ~ are Ä, Ö, Ü, ä, ö, ü and ß, in that order" {
  file = "flf2a$ 1 1 8 0 0\n$@\n{"@\n".repeat(94)}1@\n2@\n3@\n4@\n5@\n6@\n7@\n"
  expect drawn(file, "ÄÖÜäöüß") == "1234567"
}

test "a letter's code may be decimal, octal or hexadecimal" {
  code = each("233", "0351", "0xE9", "0Xe9")
  file = sample(usual_header, "-2\nx@\nx@@\n\n{code}  E WITH ACUTE\n'@\ne@@\n")
  expect drawn(file, "é") == "'\ne"
}

test refusal {
  sample(usual_header, "A\n|@\n|@@")                     => "line 207: a character's code was expected"
  sample(usual_header, "0xd800\n|@\n|@@")                => "read"
  sample(usual_header, "99999999999999999999x\n|@\n|@@") => "line 207: a character's code was expected"
}

test "code 0 stands in for a letter that's absent or blank" {
  expect drawn(sample(usual_header, "0\n#@\n#@@\n65\n$@\n @@\n"), "A漢") == "##\n##"
}

// `letter` is the one that a code stands for, if any. Code 0 stands for the substitute.
table Code | word: Str                  | letter: Str? {
  capital  | "75"                       | "K"
  accented | "0351"                     | "é"
  question | "63"                       | "?"
  zero     | "0"                        | "\u{fffd}"
  negative | "-75"                      | none
  half     | "0xd800"                   | none
  beyond   | "0x110000"                 | none
  wrapping | "0x10000004b"              | none
  huge     | "99999999999999999999999"  | none
  tiny     | "-99999999999999999999999" | none
}

table Row        | text: Str   | can_be_drawn: Bool {
  letter         | "a"         | true
  shade          | "░░"        | true
  no_break_space | "\u{a0}"    | false
  soft_hyphen    | "b\u{ad}"   | false
  tab            | "\tc"       | false
  wide           | "漢"        | false
  accent         | "d\u{301}"  | false
  escape         | "\u{1b}[0m" | false
}

test "each letter has the last of its drawings that can be drawn, or is reported" (
  entries: List<(Code, Row)>,
) {
  var tagged = "", drawings = Map.of_pairs([("K", "K"), ("?", "?")])
  for (code, row) in entries {
    tagged.add("{code.word}\n{row.text}@\n")
    if code.letter is some(letter) and row.can_be_drawn { drawings[letter] = row.text }
  }

  substitute = drawings.get("\u{fffd}") else drawings["?"]
  for letter in ["K", "é", "?", "\u{fffd}"] {
    (shown, missing) = drawn_and_missing(letter, font_in(one_row_sample(tagged)))
    expect shown == (drawings.get(letter) else substitute)
    expect missing == if drawings.has(letter) { [] } else { [letter] }
  }
}

test "the Kelvin sign doesn't replace K" {
  file = sample(usual_header, "75\n|<@\n|\\@@\n0x212A  KELVIN SIGN\no|<@\n |\\@@\n")
  expect drawn(file, "K") == "|<\n|\\"
}

test "the Kelvin sign stands in for a K that can't be drawn" {
  expect drawn(sample(usual_header, "75\n漢@\n@@\n0x212A\no|<@\n@@\n"), "K") == "o|<\n"
}

test "a letter has its own code's drawing, or else that of another spelling" {
  pairs = other_spellings()
  others = pairs.map(((other, _)) => "{Int(other)}\nother@\n@@\n").join("")
  own = pairs.map(((_, usual)) => "{Int(usual)}\nown@\n@@\n").join("")
  (tagged, expected) = each((own + others, "own\n"), (others + own, "own\n"), (others, "other\n"))
  fonts = [parse("sample", sample(usual_header, tagged))]
  expect pairs.size > 1000
  for (_, usual) in pairs {
    expect render([Span { text: "{usual}", style: () }], fonts, Layout { width: 9 }).text()
      == expected
  }
}

// Encodings

test "a file that isn't UTF-8 is read as Latin-1" {
  expect drawn(concat([sample(usual_header, "65\n"), [0xb0], "@\n@@\n"]), "A") == "°\n"
}

test "a comment or a letter in Latin-1 doesn't spoil the letters in UTF-8" {
  file = concat([
    each("", "\u{feff}"),
    "flf2a$ 1 1 8 0 1\n",
    [0xa9],
    " me\n$@\n⣿⣤@\n",
    [0xb0, 0xb1],
    "@\n",
  ])

  expect drawn_and_missing(`!"`, font_in(file)) == ("⣿⣤°±", [])
}

test "a letter in Latin-1 that's never used doesn't hide a font's block letters" {
  file = concat([one_row_sample("72\n█▄█@\n73\n█@\n160\n"), [0xa0], "@\n"])
  expect drawn_and_missing("HI", font_in(file)) == ("█▄██", [])
}

test "a font is the same whichever of its lines are in Latin-1" (seed: u64) {
  var rng = random.new(seed)
  height = 1 + rng.below(2)
  hardblank = ["$", "§"][rng.below(2)]
  var lines: List<Text> = ["flf2a{hardblank} {height} 1 8 0 1", "© me"]

  // No line of these is valid UTF-8 when it's in Latin-1, unless it's all ASCII.
  dots = [" ", "|", "§", "°", "ÿ", "⣿"]
  for _ in 0..4 * height {
    row = List.filled_by(rng.below(4), _ => dots[rng.below(dots.size)]).join("")
    lines.push(row + ["@", "¶"][rng.below(2)])
  }

  line_break = each("\n", "\r\n")
  var mixed = copy each("", "\u{feff}").bytes
  for line in lines {
    if rng.below(2) == 0 { mixed.append(in_latin1(line)) } else { mixed.extend(line) }
    mixed.extend(line_break)
  }

  expect outcome(mixed) == outcome(lines.join("\n") + "\n")
}

test "a Latin-1 line that's also valid UTF-8 is read as UTF-8" {
  expect drawn(concat(["flf2a$ 1 1 8 0 0\n$@\n", in_latin1("Ã©@\n°@\n")]), `!"`) == "é°"
}

// Where a file ends

expect parse("short", "flf2a$ 1 1 8 0 0\n$@\n!@\n").has("!")

test refusal {
  "flf2a$ 99999999999 1 8 0 0\n$@"   => "line 2: the font ends too soon"
  "flf2a$ 1 1 8 0 99999999999\n$@"   => "line 2: the font ends too soon"
  "flf2a$ 2 1 8 0 0\n$@\n$@@\n|@"    => "line 4: the font ends too soon"
  sample(usual_header, "65")         => "line 207: the font ends too soon"
  sample(usual_header, "0xd800\n|@") => "line 208: the font ends too soon"
}

test "a font that's cut off in a letter's last row is refused" {
  expect refusal("flf2a$ 2 2 8 0 0\n$@\n$@@\n|   @\n|__") == "line 5: the font ends too soon"
}

test "wherever a font is cut off, it's refused or has only whole letters" {
  sheet = each(
    "flf2a$ 1 1 8 0 0\n$@\n|_ _|@\n°°┐@\n",
    "flf2a$ 2 2 8 0 0\n$@\n$@@\n|    @\n|_ _|@@\n@@@#\n°°┐##\n",
    sample(usual_header, "0x21  AGAIN\n|   @\n|__ @@\n"),
    sample(usual_header, "0x21  WIDE\n|漢 @\n|__ @@\n0x110000\n|@\n|@@\n"),
  )

  whole = sheet.replace("\n", each("\n", "\r\n"))
  for size in 0..=whole.size {
    file = whole.bytes[..size]
    font = parse("sample", file) catch _ {
      // Only the last line break may be lost without harm.
      expect size < whole.trim_end().size
      continue
    }

    // A letter may be drawn again further on, so this compares it with the file up to a whole line.
    complete = whole[..size - 1 + whole.bytes[size - 1..].find_or_end('\n')]
    for letter in ["!", `"`] {
      if font.has(letter) { expect drawn(file, letter) == drawn(complete, letter) }
    }
  }
}

test "a whole font may end with DOS's end-of-file byte, or with NULs" {
  ending = each("\n\u{1a}", "\n\u{1a}\r\n", "\n\u{0}\u{0}\u{0}", "\u{1a}")
  expect drawn_and_missing("OK", font_in(one_row_sample("").trim_end() + ending)) == ("OK", [])
}

test "other text after the last letter is refused, even after the end-of-file byte" {
  expect refusal(one_row_sample("{each("", "\u{1a}", "\u{0}\n")}Drawn by me, 1994\n"))
    == "line 104: a character's code was expected"
}

test "the end-of-file byte doesn't stand in for a row that's cut off" {
  expect refusal("flf2a$ 2 2 8 0 0\n$@\n$@@\n|   @\n\u{1a}\n") == "line 4: the font ends too soon"
}

table Filler  | text: Str  | as_white_space: Str {
  end_of_file | "\u{1a}"   | " "
  nul         | "\u{0}"    | " "
  line_feed   | "\n"       | "\n"
  line_end    | "\r\n"     | "\r\n"
  tab         | "\t"       | "\t"
  no_dots     | "\u{2800}" | "\u{2800}"
}

test "wherever a file stops, bytes 1A and 00 after that count as white space" (
  ending: List<Filler>,
) {
  whole = each("flf2a$ 1 1 8 0 1\nme\n$@\n|_|@\n", "flf2a$ 2 2 8 0 0\n$@\n$@@\n|  @\n|_|@@\n")
  for size in 0..=whole.size {
    expect outcome(whole[..size] + ending.map(filler => filler.text).join(""))
      == outcome(whole[..size] + ending.map(filler => filler.as_white_space).join(""))
  }
}

test "bytes 1A and 00 are white space even where the file ends with its header" {
  expect refusal("flf2a$ 1 1 8 0 0{each("\u{1a}", "\u{0}")}") == "line 1: the font ends too soon"
}

test "bytes 1A and 00 are white space before a last U+2800, even if that's the hardblank" {
  file = "flf2a\u{2800} 1 1 8 0 0\n\u{2800}@\na{each("\u{1a}", "\u{0}")}\u{2800}\n"
  expect drawn_and_missing("!", font_in(file)) == ("a", [])
}

test "before the end of a file, bytes 1A and 00 aren't white space" {
  mark = each("\u{1a}", "\u{0}")
  expect drawn("flf2a$ 1 1 8 0 0\n${mark}\n|@{mark}\nok@\n", "!") == "|@"
}

// Three fonts for the demo, from largest to smallest.
import lettering { Font }

// Outlined digits, which share their walls where they meet.
pub fn outline() -> Font {
  var font = Font.new("outline", 5, rules: lettering.classic_rules)
  add_sheet(edit font, "0123456789:", [
    ` _____ , ___   , _____ , _____ , _   _ , _____ , _____ , _____ , _____ , _____ ,     `,
    `|  _  |,|_  |  ,|___  |,|___  |,| | | |,|  ___|,|  ___|,|___  |,|  _  |,|  _  |,$ _ $`,
    `| | | |,  | |  ,/  ___|,  |_  |,| |_| |,|___  \,|  _  \,   / / , > _ < ,| |_| |,$|_|$`,
    `| |_| |, _| |_ ,| |___ , ___| |,|___  |, ___| |,| |_| |,  / /  ,| |_| |,|___  |,$ _ $`,
    `|_____|,|_____|,|_____|,|_____|,    |_|,|_____|,|_____|, /_/   ,|_____|,    |_|,$|_|$`,
  ])

  font
}

// Capitals and digits in box-drawing lines. It has no rules, so they touch but never merge.
pub fn lines() -> Font {
  var font = Font.new("lines", 3)
  add_sheet(edit font, "ABCDEFGHIJKLM", [
    "┌─┐,┌┐ ,┌─╴,┌─╮,┌─╴,┌─╴,┌─╴,╷ ╷,╷,  ╷,╷ ╷,╷  ,┌┬┐",
    "├─┤,├┴┐,│  ,│ │,├╴ ,├╴ ,│╶┐,├─┤,│,  │,├┬┘,│  ,│││",
    "╵ ╵,└─┘,└─╴,└─╯,└─╴,╵  ,└─┘,╵ ╵,╵,└─┘,╵└╴,└─╴,╵ ╵",
  ])

  add_sheet(edit font, "NOPQRSTUVWXYZ", [
    "┌┐╷,┌─┐,┌─┐,┌─┐,┌─┐,┌─╴,╶┬╴,╷ ╷,╷ ╷,╷ ╷,╷ ╷,╷ ╷,╶─┐",
    "│││,│ │,├─┘,│╷│,├┬┘,└─┐, │ ,│ │,│┌┘,│││, ╳ ,└┬┘,┌─┘",
    "╵└┘,└─┘,╵  ,└┼┘,╵└╴,╶─┘, ╵ ,└─┘,└┘ ,└┴┘,╵ ╵, ╵ ,└─╴",
  ])

  add_sheet(edit font, "0123456789:? ", [
    "╭─╮,╶┐ ,╶─╮,╶─╮,╷ ╷,┌─╴,╭─╴,╶─┐,╭─╮,╭─╮,$,╭─╮,$$",
    "│ │, │ ,╭─╯, ─┤,╰─┤,└─╮,├─╮,  │,├─┤,╰─┤,·, ╭╯,$$",
    "╰─╯,╶┴╴,└─╴,╶─╯,  ╵,╶─╯,╰─╯,  ╵,╰─╯,╶─╯,·, · ,$$",
  ])

  font
}

// Ordinary text, as a last resort. Its protected blank is a space, which leaves $ free to be drawn.
pub fn plain() -> Font {
  var font = Font.new("plain", 1, protected_blank: ' ')
  for byte in u8('!')..='~' {
    letter = "{Char(byte)}"
    font.add(letter, [letter])
  }

  font
}

// Adds letters that are drawn side by side, with commas between them.
fn add_sheet(edit font: Font, letters: Str, sheet: [Str]) {
  rows = sheet.map(row => row.split(',').list())
  for at, letter in letters.char_list() { font.add("{letter}", rows.map(row => row[at])) }
}

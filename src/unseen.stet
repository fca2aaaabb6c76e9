// The seven characters that can't be seen and get special treatment. Five are invisible, and are
// dropped wherever they are in a text. Two are variation selectors, which a font may do without.

table is_invisible(char: Char) -> Bool {
  '\u{200b}' => true  // Zero-width space
  '\u{200e}' => true  // Left-to-right mark
  '\u{200f}' => true  // Right-to-left mark
  '\u{2060}' => true  // Word joiner
  '\u{feff}' => true  // Byte order mark
  else       => false
}

// These ask for the letter before them to be shown as text, or as an emoji.
const text_selector = "\u{fe0e}"
const emoji_selector = "\u{fe0f}"

pub fn without_invisible(text: Str) -> Text {
  var visible = ""
  for char in text.chars {
    if not is_invisible(char) { visible.push_char(char) }
  }

  visible
}

// Returns a letter without its last character, or none if that isn't one of the two selectors.
pub fn without_selector(letter: Str) -> Str? {
  letter.strip_suffix(text_selector) else letter.strip_suffix(emoji_selector)
}

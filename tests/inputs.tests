// Builds the real fonts and spans that the models' designs and pieces describe.
import lettering { Font, Rule, Span }
import ./model { Design, Merging, Piece, Preference, drawn_letters }

// The preferred fonts, and each piece's text and own fonts, which its span borrows.
pub type Inputs { pub readonly fonts: List<Font>, texts: List<Text>, own_fonts: List<List<Font>> }

// Each font is named by its design's position.
pub fn Inputs.new(designs: [Design], preference: Preference, pieces: [Piece]) -> Inputs {
  all_fonts = List.filled_by(designs.size, at => font_of("{at}", designs[at]))
  Inputs {
    fonts: preference.map(at => all_fonts[at]),
    texts: pieces.map(piece => piece.keys.map(key => key.text).join("")),
    own_fonts: pieces.map(piece => piece.fonts.map(at => all_fonts[at])),
  }
}

// Returns each piece's span, whose style is its position.
pub fn Inputs.spans(self) -> List<Span<Int>> {
  List.filled_by(@texts.size, at => Span {
    text: @texts[at],
    style: Int(at),
    fonts: @own_fonts[at],
  })
}

fn real_rules(rule: Merging) -> List<Rule> {
  match rule {
    :equal => [:equal]
    :underscore => [:underscore]
    :hierarchy => [:hierarchy]
    :opposite => [:opposite]
    :cross => [:cross]
    :overwrite => [:overwrite]
    :custom => [:pair('|', '_', 'L')]
    :tees => [:pair('┤', '├', '┼')]
    :classic => lettering.classic_rules
  }
}

pub fn font_of(name: Str, design: Design) -> Font {
  protected_blank = design.protected_blank.char
  rules = design.rules.flat_map(rule => real_rules(rule))
  var font = Font.new(name, design.ascent, design.descent, rules, protected_blank)
  for letter in drawn_letters {
    drawing = design.drawing(letter) else continue
    rows = drawing[..font.height()].map(
      row => row.map(dot => "{dot.char}").join("").replace("$", "{protected_blank}")
    )
    font.add(letter, rows.map(row => row[..]))
  }

  font
}

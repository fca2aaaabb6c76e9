// A slow model of a banner, and the terms in which its fonts and texts are described. It keeps a
// pile of characters for each cell, and pushes each letter left one column at a time. It mustn't
// call the package's code, which tests/agreement.tests compares it with.
import lettering { Layout, Missing, NoFit }

// There's something for every rule to merge.
pub table Dot | char: Char {
  blank       | ' '
  protected   | '$'
  no_dots     | '\u{2800}'
  bar         | '|'
  floor       | '_'
  slash       | '/'
  backslash   | '\\'
  opening     | '['
  closing     | ']'
  greater     | '>'
  less        | '<'
  left_tee    | '┤'
  right_tee   | '├'
}

pub table ProtectedBlank | char: Char {
  dollar                 | '$'
  space                  | ' '
  no_dots                | '\u{2800}'
}

// `letter` is the name that a font knows it by, and that it's reported by.
pub table Key        | text: Str  | letter: Str {
  a                  | "a"        | "a"
  accented           | "\u{e9}"   | "\u{e9}"
  family             | "👩‍👩‍👧"       | "👩‍👩‍👧"
  space              | " "        | " "
  unknown            | "x"        | "x"
  line_break         | "\n"       | "\n"
  decomposed         | "e\u{301}" | "\u{e9}"
  question           | "?"        | "?"
  tab                | "\t"       | " "
  no_break_space     | "\u{a0}"   | " "
  unknown_accented   | "\u{f1}"   | "\u{f1}"
  unknown_decomposed | "n\u{303}" | "\u{f1}"
  windows_line_break | "\r\n"     | "\n"
}

pub type Merging =
  | equal
  | underscore
  | hierarchy
  | opposite
  | cross
  | overwrite
  | custom
  | tees
  | classic

pub type Rules = List<Merging> where it.size <= 3
pub type Drawing = [[Dot; 4]; 4]
pub type Word = List<Key> where it.size <= 8

// Every font has the first three of these, and may have the others.
pub const drawn_letters: List<Text> = ["a", "\u{e9}", "👩‍👩‍👧", " ", "?", "\u{fffd}"]

// The font has the first `ascent + descent` rows of each drawing.
pub data Design {
  drawings: [Drawing; 3],
  extras: [Drawing?; 3],
  ascent: Size,
  descent: Size,
  rules: Rules,
  protected_blank: ProtectedBlank,
} where 1 <= ascent <= 3 and descent <= 1

// A list of preferred fonts, by their designs' positions.
pub type Preference = List<Position> where it.size <= 4
pub type Position = Size where it <= 3

// A span's style is its position.
pub data Piece { keys: Word, fonts: Preference }

data Spot { level: Int, column: Int, char: Char }
data Shape { key: Key, spots: List<Spot>, is_apart: Bool, design: Design, span: Int }
data Placed { shape: Shape, column: Int }
data Deposit { char: Char, rules: Rules, span: Int }
pub type Row = List<(Char, Int?)>

// `width` is that of the letters, without the margin.
pub data ModelLine { rows: List<Row>, ascent: Int, width: Int }

pub fn Design.drawing(self, letter: Str) -> Drawing? {
  at = try drawn_letters.find_where(drawn => drawn == letter)
  if at < 3 { @drawings[at] } else { @extras[at - 3] }
}

fn Design.lacks(self, key: Key) -> Bool {
  not key.letter.is_blank() and @drawing(key.letter) is none
}

fn Design.spots(self, letter: Str) -> List<Spot>? {
  drawing = try @drawing(letter)
  var spots = List<Spot>()
  for y in 0..@ascent + @descent {
    for x, dot in drawing[y] {
      char: Char = if dot is not :no_dots {
        dot.char
      } else if @protected_blank is :no_dots {
        '$'
      } else {
        ' '
      }

      spots.push(Spot { level: y - @ascent, column: x, char })
    }
  }

  if @protected_blank is :space or spots.all(spot => spot.char == ' ') {
    for edit spot in spots {
      if spot.char == ' ' { spot.char = '$' }
    }
  }

  spots.filter(spot => spot.char != ' ')
}

fn Design.column(self, char: Char) -> List<Spot> {
  List.filled_by(@ascent, y => Spot { level: y - @ascent, column: 0, char })
}

fn Design.substitute(self) -> List<Spot> {
  if @spots("\u{fffd}") is some(spots) and is_visible(spots) { return spots }
  if @spots("?") is some(spots) and is_visible(spots) { return spots }
  @column('?')
}

fn is_visible(spots: [Spot]) -> Bool { spots.any(spot => spot.char != '$') }

fn shape_of(key: Key, design: Design, span: Int) -> Shape {
  var spots = if design.lacks(key) {
    design.substitute()
  } else {
    design.spots(key.letter) else design.column('$')
  }

  margin = spots.map(spot => spot.column).min() else panic("every shape has a spot")
  for edit spot in spots { spot.column -= margin }
  is_apart = if key.letter == " " {
    is_visible(spots) or Set.of(spots.map(spot => spot.level)).size < design.ascent + design.descent
  } else {
    design.lacks(key) or not is_visible(spots)
  }

  Shape { key, spots, is_apart, design, span }
}

fn Shape.shares_no_column_with(self, other: Shape) -> Bool {
  is_outgrown = other.design.ascent > @design.ascent or other.design.descent > @design.descent
  @is_apart or (@key.letter == " " and is_outgrown)
}

fn Shape.is_space(self) -> Bool { @key is :space | :tab }

fn Placed.end(self) -> Int {
  @column + 1 + (@shape.spots.map(spot => spot.column).max() else 0)
}

// Each of these lists a left stroke, a right stroke and what they become.
table listed_merges(rule: Merging) -> Str {
  :underscore => `_|| _// _\\ _[[ _]] _>> _<< |_| /_/ \_\ [_[ ]_] >_> <_<`
  :opposite   => `[]| ][|`
  :cross      => `/\| \/Y ><X`
  :custom     => `|_L`
  :tees       => `┤├┼`
  else        => ""
}

fn class_of(char: Char) -> Int? {
  [`|`, `/\`, `[]`, `<>`].find_where(class => class.contains("{char}"))
}

fn merged_by(rule: Merging, left: Char, right: Char) -> Char? {
  match rule {
    :classic => merged([:equal, :underscore, :hierarchy, :opposite, :cross], left, right)
    :equal => if left == right { left } else { none }
    :overwrite => right
    :hierarchy => {
      lead = (try class_of(left)) - (try class_of(right))
      if lead > 0 { left } else if lead < 0 { right } else { none }
    }
    else => {
      entry =
        try listed_merges(rule).words().first_where(entry => entry.starts_with("{left}{right}"))
      entry.char_list()[2]
    }
  }
}

fn merged(rules: [Merging], left: Char, right: Char) -> Char? {
  if left == '$' or right == '$' { return none }
  try rules.filter_map(rule => merged_by(rule, left, right)).first()
}

fn pile_at(line: [Placed], level: Int, column: Int) -> List<Deposit> {
  var pile = List<Deposit>()
  for placed in line {
    for spot in placed.shape.spots {
      if spot.level == level and placed.column + spot.column == column {
        pile.push(Deposit {
          char: spot.char,
          rules: placed.shape.design.rules,
          span: placed.shape.span,
        })
      }
    }
  }

  pile
}

// Returns what a cell shows, or none if its pile isn't allowed.
fn shown(pile: [Deposit]) -> (Char, Int?)? {
  match pile {
    [] => (' ', none)
    [only] => (if only.char == '$' { ' ' } else { only.char }, only.span)
    [left, right] => {
      char = try merged(left.rules, left.char, right.char)
      if merged(right.rules, left.char, right.char) != char { return none }
      (char, if char == right.char or char != left.char { right.span } else { left.span })
    }
    else => none
  }
}

fn is_allowed(line: [Placed], next: Placed) -> Bool {
  previous = line.last() else return next.column >= 0
  if next.column <= previous.column or next.end() <= previous.end() { return false }
  are_apart = next.shape.shares_no_column_with(previous.shape)
    or previous.shape.shares_no_column_with(next.shape)
  if are_apart and next.column < previous.end() { return false }

  has_room = next.shape.spots.all(spot => {
    column = next.column + spot.column
    deposit = Deposit { char: spot.char, rules: next.shape.design.rules, span: next.shape.span }
    shown(pile_at(line, spot.level, column) + [deposit]) is not none
      and pile_at(line, spot.level, column + 1).is_empty()
  })

  has_room and are_all_noticed(line + [next])
}

// Each visible letter must have a cell in its style whose character changes if it's taken away.
fn are_all_noticed(line: [Placed]) -> Bool {
  var numbered = copy line
  for at, edit placed in numbered { placed.shape.span = at }
  numbered.all(placed => {
    others = numbered.filter(other => other.shape.span != placed.shape.span)
    not is_visible(placed.shape.spots) or placed.shape.spots.any(spot => {
      column = placed.column + spot.column
      shown(pile_at(numbered, spot.level, column)) is some((char, owner))
        and owner == placed.shape.span
        and shown(pile_at(others, spot.level, column)) is some((without, _))
        and char != without
    })
  })
}

fn slide(shapes: [Shape]) -> List<Placed> {
  var line = List<Placed>()
  for shape in shapes {
    var column = width_of(line) + 1
    while is_allowed(line, Placed { shape, column: column - 1 }) { column -= 1 }
    line.push(Placed { shape, column })
  }

  line
}

fn width_of(line: [Placed]) -> Int { line.map(placed => placed.end()).max() else 0 }

fn line_of(line: [Placed], layout: Layout, is_continued: Bool) -> ModelLine {
  ascent = line.map(placed => placed.shape.design.ascent).max() else 0
  descent = line.map(placed => placed.shape.design.descent).max() else 0

  // A centered line leans left if it can't have the same room on both sides. An indented one stops
  // at the width.
  var margin = 0
  while match layout.align {
    :left => is_continued and margin < layout.indent and margin + width_of(line) < layout.width
    :center => 2 * (margin + 1) + width_of(line) <= layout.width
    :right => margin + width_of(line) < layout.width
  } {
    margin += 1
  }

  rows = List.filled_by(ascent + descent, y => {
    var row = List.filled_by(layout.width, x => {
      shown(pile_at(line, y - ascent, x - margin))
        else panic("the model made a pile that isn't allowed")
    })

    while row.last() is some((_, none)) { _ = row.pop() }
    row
  })

  ModelLine { rows, ascent, width: width_of(line) }
}

fn Design.empty_line(self) -> ModelLine {
  ModelLine { rows: List.filled(@ascent + @descent, Row()), ascent: @ascent, width: 0 }
}

fn paragraph_lines(shapes: [Shape], layout: Layout) -> List<ModelLine> fails NoFit {
  has_only_spaces = shapes.all(shape => shape.is_space())
  if has_only_spaces and layout.wrap is not :nowhere and width_of(slide(shapes)) > layout.width {
    return [shapes[0].design.empty_line()]
  }

  wrapped_lines(shapes, layout, false)
}

fn wrapped_lines(shapes: [Shape], layout: Layout, is_continued: Bool) -> List<ModelLine>
    fails NoFit {
  if shapes.is_empty() { return [] }
  var fitting = List<Int>()
  for end in 1..=shapes.size {
    if width_of(slide(shapes[..end])) <= layout.width { fitting.push(end) }
  }

  word_ends = fitting.filter(end => {
    end == shapes.size or (shapes[end].is_space() and not shapes[end - 1].is_space())
  })

  longest = match layout.wrap {
    :nowhere => if fitting.has(shapes.size) { some(Int(shapes.size)) } else { none }
    :between_words => word_ends.max()
    :anywhere => word_ends.max() else fitting.max()
  }

  end = longest else fail :too_wide
  var rest = shapes[end..]
  follows_word = shapes[..end].any(shape => not shape.is_space())
  while follows_word and rest.first() is some(next) and next.is_space() { rest = rest[1..] }
  [line_of(slide(shapes[..end]), layout, is_continued)] + wrapped_lines(rest, layout, true)
}

// `designs` has the one that each piece is drawn in.
pub fn model_lines(pieces: [Piece], designs: [Design], layout: Layout) -> List<ModelLine>
    fails NoFit {
  var lines = List<ModelLine>(), paragraph = List<Shape>()
  for span, piece in pieces {
    design = designs[span]
    for key in piece.keys {
      if key.letter != "\n" {
        paragraph.push(shape_of(key, design, span))
      } else if paragraph.is_empty() {
        lines.push(design.empty_line())
      } else {
        lines += paragraph_lines(paragraph, layout)
        paragraph.clear()
      }
    }
  }

  lines + paragraph_lines(paragraph, layout)
}

pub fn model_rows(pieces: [Piece], designs: [Design], layout: Layout) -> List<Row> fails NoFit {
  rows = model_lines(pieces, designs, layout).flat_map(line => line.rows)
  if rows.size > (layout.height else rows.size) { fail :too_tall(rows.size) }
  rows
}

// Returns the position of the design that each piece is drawn in, for each try in turn. There are
// no tries if a piece has no font.
pub fn tries(pieces: [Piece], preference: Preference) -> List<List<Position>> {
  // Each piece has a queue of fonts, and draws in the one at its front.
  var queues = pieces.map(piece => if piece.fonts.is_empty() { preference } else { piece.fonts })
  if queues.any(queue => queue.is_empty()) { return [] }

  var fronts = List<List<Position>>()
  loop {
    fronts.push(queues.map(queue => queue[0]))
    if queues.all(queue => queue.size == 1) { return fronts }
    for edit queue in queues {
      if queue.size > 1 { _ = queue.remove(0) }
    }
  }
}

// `chosen` has the position of each piece's design, which is also the name of its font.
pub fn missing_letters(pieces: [Piece], designs: [Design], chosen: [Position]) -> List<Missing> {
  var missing = List<Missing>()
  for at, piece in pieces {
    for key in piece.keys.filter(key => designs[chosen[at]].lacks(key)) {
      missing.push_unique(Missing { letter: key.letter, font: "{chosen[at]}" })
    }
  }

  missing
}

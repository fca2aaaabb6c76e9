// Compares the package with a slow model, on generated fonts and texts. The model keeps a pile of
// characters for each cell, and pushes each letter left one column at a time.
import lettering { Align, Banner, Font, Layout, Missing, NoFit, Rule, Span, Wrap, render }
import random

// There's something for every rule to merge.
pub table Dot | char: Char {
  blank       | ' '
  protected   | '$'
  no_dots     | '\u{2800}'
  bar         | '|'
  floor       | '_'
  slash       | '/'
  backslash   | '\\'
  opening     | '['
  closing     | ']'
  greater     | '>'
  less        | '<'
  left_tee    | '┤'
  right_tee   | '├'
}

pub table ProtectedBlank | char: Char {
  dollar                 | '$'
  space                  | ' '
  no_dots                | '\u{2800}'
}

// `letter` is the name that a font knows it by, and that it's reported by.
pub table Key        | text: Str  | letter: Str {
  a                  | "a"        | "a"
  accented           | "\u{e9}"   | "\u{e9}"
  family             | "👩‍👩‍👧"       | "👩‍👩‍👧"
  space              | " "        | " "
  unknown            | "x"        | "x"
  line_break         | "\n"       | "\n"
  decomposed         | "e\u{301}" | "\u{e9}"
  question           | "?"        | "?"
  tab                | "\t"       | " "
  no_break_space     | "\u{a0}"   | " "
  unknown_accented   | "\u{f1}"   | "\u{f1}"
  unknown_decomposed | "n\u{303}" | "\u{f1}"
  windows_line_break | "\r\n"     | "\n"
}

pub type Merging =
  | equal
  | underscore
  | hierarchy
  | opposite
  | cross
  | overwrite
  | custom
  | tees
  | classic

pub type Rules = List<Merging> where it.size <= 3
pub type Drawing = [[Dot; 4]; 4]
type Width = Size where it <= 24
pub type Word = List<Key> where it.size <= 8

// Every font has the first three of these, and may have the others.
const drawn_letters: List<Text> = ["a", "\u{e9}", "👩‍👩‍👧", " ", "?", "\u{fffd}"]

// The font has the first `ascent + descent` rows of each drawing.
pub data Design {
  drawings: [Drawing; 3],
  extras: [Drawing?; 3],
  ascent: Size,
  descent: Size,
  rules: Rules,
  protected_blank: ProtectedBlank,
} where 1 <= ascent <= 3 and descent <= 1

// A list of preferred fonts, by their designs' positions.
pub type Preference = List<Position> where it.size <= 4
pub type Position = Size where it <= 3

// A span's style is its position.
pub data Piece { keys: Word, fonts: Preference }
type Pieces = List<Piece> where it.size <= 4

data Spot { level: Int, column: Int, char: Char }
data Shape { key: Key, spots: List<Spot>, is_apart: Bool, design: Design, span: Int }
data Placed { shape: Shape, column: Int }
data Deposit { char: Char, rules: Rules, span: Int }
pub type Row = List<(Char, Int?)>

// `width` is that of the letters, without the margin.
pub data ModelLine { rows: List<Row>, ascent: Int, width: Int }

fn Design.drawing(self, letter: Str) -> Drawing? {
  at = try drawn_letters.find_where(drawn => drawn == letter)
  if at < 3 { @drawings[at] } else { @extras[at - 3] }
}

pub fn Design.lacks(self, key: Key) -> Bool {
  not key.letter.is_blank() and @drawing(key.letter) is none
}

fn Design.spots(self, letter: Str) -> List<Spot>? {
  drawing = try @drawing(letter)
  var spots = List<Spot>()
  for y in 0..@ascent + @descent {
    for x, dot in drawing[y] {
      char: Char = if dot is not :no_dots {
        dot.char
      } else if @protected_blank is :no_dots {
        '$'
      } else {
        ' '
      }

      spots.push(Spot { level: y - @ascent, column: x, char })
    }
  }

  if @protected_blank is :space or spots.all(spot => spot.char == ' ') {
    for edit spot in spots {
      if spot.char == ' ' { spot.char = '$' }
    }
  }

  spots.filter(spot => spot.char != ' ')
}

fn Design.column(self, char: Char) -> List<Spot> {
  List.filled_by(@ascent, y => Spot { level: y - @ascent, column: 0, char })
}

fn Design.substitute(self) -> List<Spot> {
  if @spots("\u{fffd}") is some(spots) and is_visible(spots) { return spots }
  if @spots("?") is some(spots) and is_visible(spots) { return spots }
  @column('?')
}

fn is_visible(spots: [Spot]) -> Bool { spots.any(spot => spot.char != '$') }

fn shape_of(key: Key, design: Design, span: Int) -> Shape {
  var spots = if design.lacks(key) {
    design.substitute()
  } else {
    design.spots(key.letter) else design.column('$')
  }

  margin = spots.map(spot => spot.column).min() else panic("every shape has a spot")
  for edit spot in spots { spot.column -= margin }
  is_apart = if key.letter == " " {
    is_visible(spots) or Set.of(spots.map(spot => spot.level)).size < design.ascent + design.descent
  } else {
    design.lacks(key) or not is_visible(spots)
  }

  Shape { key, spots, is_apart, design, span }
}

fn Shape.shares_no_column_with(self, other: Shape) -> Bool {
  is_outgrown = other.design.ascent > @design.ascent or other.design.descent > @design.descent
  @is_apart or (@key.letter == " " and is_outgrown)
}

fn Shape.is_space(self) -> Bool { @key is :space | :tab }

fn Placed.end(self) -> Int {
  @column + 1 + (@shape.spots.map(spot => spot.column).max() else 0)
}

// Each of these lists a left stroke, a right stroke and what they become.
table listed_merges(rule: Merging) -> Str {
  :underscore => `_|| _// _\\ _[[ _]] _>> _<< |_| /_/ \_\ [_[ ]_] >_> <_<`
  :opposite   => `[]| ][|`
  :cross      => `/\| \/Y ><X`
  :custom     => `|_L`
  :tees       => `┤├┼`
  else        => ""
}

fn class_of(char: Char) -> Int? {
  [`|`, `/\`, `[]`, `<>`].find_where(class => class.contains("{char}"))
}

fn merged_by(rule: Merging, left: Char, right: Char) -> Char? {
  match rule {
    :classic => merged([:equal, :underscore, :hierarchy, :opposite, :cross], left, right)
    :equal => if left == right { left } else { none }
    :overwrite => right
    :hierarchy => {
      lead = (try class_of(left)) - (try class_of(right))
      if lead > 0 { left } else if lead < 0 { right } else { none }
    }
    else => {
      entry =
        try listed_merges(rule).words().first_where(entry => entry.starts_with("{left}{right}"))
      entry.char_list()[2]
    }
  }
}

fn merged(rules: [Merging], left: Char, right: Char) -> Char? {
  if left == '$' or right == '$' { return none }
  try rules.filter_map(rule => merged_by(rule, left, right)).first()
}

fn pile_at(line: [Placed], level: Int, column: Int) -> List<Deposit> {
  var pile = List<Deposit>()
  for placed in line {
    for spot in placed.shape.spots {
      if spot.level == level and placed.column + spot.column == column {
        pile.push(Deposit {
          char: spot.char,
          rules: placed.shape.design.rules,
          span: placed.shape.span,
        })
      }
    }
  }

  pile
}

// Returns what a cell shows, or none if its pile isn't allowed.
fn shown(pile: [Deposit]) -> (Char, Int?)? {
  match pile {
    [] => (' ', none)
    [only] => (if only.char == '$' { ' ' } else { only.char }, only.span)
    [left, right] => {
      char = try merged(left.rules, left.char, right.char)
      if merged(right.rules, left.char, right.char) != char { return none }
      (char, if char == right.char or char != left.char { right.span } else { left.span })
    }
    else => none
  }
}

fn is_allowed(line: [Placed], next: Placed) -> Bool {
  previous = line.last() else return next.column >= 0
  if next.column <= previous.column or next.end() <= previous.end() { return false }
  are_apart = next.shape.shares_no_column_with(previous.shape)
    or previous.shape.shares_no_column_with(next.shape)
  if are_apart and next.column < previous.end() { return false }

  has_room = next.shape.spots.all(spot => {
    column = next.column + spot.column
    deposit = Deposit { char: spot.char, rules: next.shape.design.rules, span: next.shape.span }
    shown(pile_at(line, spot.level, column) + [deposit]) is not none
      and pile_at(line, spot.level, column + 1).is_empty()
  })

  has_room and are_all_noticed(line + [next])
}

// Each visible letter must have a cell in its style whose character changes if it's taken away.
fn are_all_noticed(line: [Placed]) -> Bool {
  var numbered = copy line
  for at, edit placed in numbered { placed.shape.span = at }
  numbered.all(placed => {
    others = numbered.filter(other => other.shape.span != placed.shape.span)
    not is_visible(placed.shape.spots) or placed.shape.spots.any(spot => {
      column = placed.column + spot.column
      shown(pile_at(numbered, spot.level, column)) is some((char, owner))
        and owner == placed.shape.span
        and shown(pile_at(others, spot.level, column)) is some((without, _))
        and char != without
    })
  })
}

fn slide(shapes: [Shape]) -> List<Placed> {
  var line = List<Placed>()
  for shape in shapes {
    var column = width_of(line) + 1
    while is_allowed(line, Placed { shape, column: column - 1 }) { column -= 1 }
    line.push(Placed { shape, column })
  }

  line
}

fn width_of(line: [Placed]) -> Int { line.map(placed => placed.end()).max() else 0 }

fn line_of(line: [Placed], layout: Layout, is_continued: Bool) -> ModelLine {
  ascent = line.map(placed => placed.shape.design.ascent).max() else 0
  descent = line.map(placed => placed.shape.design.descent).max() else 0

  // A centered line leans left if it can't have the same room on both sides. An indented one stops
  // at the width.
  var margin = 0
  while match layout.align {
    :left => is_continued and margin < layout.indent and margin + width_of(line) < layout.width
    :center => 2 * (margin + 1) + width_of(line) <= layout.width
    :right => margin + width_of(line) < layout.width
  } {
    margin += 1
  }

  rows = List.filled_by(ascent + descent, y => {
    var row = List.filled_by(layout.width, x => {
      shown(pile_at(line, y - ascent, x - margin))
        else panic("the model made a pile that isn't allowed")
    })

    while row.last() is some((_, none)) { _ = row.pop() }
    row
  })

  ModelLine { rows, ascent, width: width_of(line) }
}

fn Design.empty_line(self) -> ModelLine {
  ModelLine { rows: List.filled(@ascent + @descent, Row()), ascent: @ascent, width: 0 }
}

fn paragraph_lines(shapes: [Shape], layout: Layout) -> List<ModelLine> fails NoFit {
  has_only_spaces = shapes.all(shape => shape.is_space())
  if has_only_spaces and layout.wrap is not :nowhere and width_of(slide(shapes)) > layout.width {
    return [shapes[0].design.empty_line()]
  }

  wrapped_lines(shapes, layout, false)
}

fn wrapped_lines(shapes: [Shape], layout: Layout, is_continued: Bool) -> List<ModelLine>
    fails NoFit {
  if shapes.is_empty() { return [] }
  var fitting = List<Int>()
  for end in 1..=shapes.size {
    if width_of(slide(shapes[..end])) <= layout.width { fitting.push(end) }
  }

  word_ends = fitting.filter(end => {
    end == shapes.size or (shapes[end].is_space() and not shapes[end - 1].is_space())
  })

  longest = match layout.wrap {
    :nowhere => if fitting.has(shapes.size) { some(Int(shapes.size)) } else { none }
    :between_words => word_ends.max()
    :anywhere => word_ends.max() else fitting.max()
  }

  end = longest else fail :too_wide
  var rest = shapes[end..]
  follows_word = shapes[..end].any(shape => not shape.is_space())
  while follows_word and rest.first() is some(next) and next.is_space() { rest = rest[1..] }
  [line_of(slide(shapes[..end]), layout, is_continued)] + wrapped_lines(rest, layout, true)
}

// `designs` has the one that each piece is drawn in.
pub fn model_lines(pieces: [Piece], designs: [Design], layout: Layout) -> List<ModelLine>
    fails NoFit {
  var lines = List<ModelLine>(), paragraph = List<Shape>()
  for span, piece in pieces {
    design = designs[span]
    for key in piece.keys {
      if key.letter != "\n" {
        paragraph.push(shape_of(key, design, span))
      } else if paragraph.is_empty() {
        lines.push(design.empty_line())
      } else {
        lines += paragraph_lines(paragraph, layout)
        paragraph.clear()
      }
    }
  }

  lines + paragraph_lines(paragraph, layout)
}

fn model_rows(pieces: [Piece], designs: [Design], layout: Layout) -> List<Row> fails NoFit {
  rows = model_lines(pieces, designs, layout).flat_map(line => line.rows)
  if rows.size > (layout.height else rows.size) { fail :too_tall(rows.size) }
  rows
}

fn real_rules(rule: Merging) -> List<Rule> {
  match rule {
    :equal => [:equal]
    :underscore => [:underscore]
    :hierarchy => [:hierarchy]
    :opposite => [:opposite]
    :cross => [:cross]
    :overwrite => [:overwrite]
    :custom => [:pair('|', '_', 'L')]
    :tees => [:pair('┤', '├', '┼')]
    :classic => lettering.classic_rules
  }
}

pub fn font_of(name: Str, design: Design) -> Font {
  protected_blank = design.protected_blank.char
  rules = design.rules.flat_map(rule => real_rules(rule))
  var font = Font.new(name, design.ascent, design.descent, rules, protected_blank)
  for letter in drawn_letters {
    drawing = design.drawing(letter) else continue
    rows = drawing[..font.height()].map(
      row => row.map(dot => "{dot.char}").join("").replace("$", "{protected_blank}")
    )
    font.add(letter, rows.map(row => row[..]))
  }

  font
}

fn failure_of(spans: [Span<Int>], fonts: [Font], layout: Layout) -> NoFit? {
  _ = render(spans, fonts, layout) catch reason { return reason }
  none
}

pub fn expect_rows(banner: Banner<Int>, rows: [Row]) {
  expect banner.rows.map(row => row.map(cell => (cell.char, cell.style))) == rows
  expect banner.width() == (rows.map(row => row.size).max() else 0)
  expect banner.text() == rows.map(row => text_of(row)).join("\n")
  expect banner.runs().map(row => row.map(run => (run.text, run.style)))
    == rows.map(row => row.chunks_by(cell => cell.1).map(run => (text_of(run), run[0].1)))
}

fn text_of(cells: [(Char, Int?)]) -> Text { cells.map(cell => "{cell.0}").join("") }

fn expect_same(designs: [Design], preference: Preference, pieces: [Piece], layout: Layout) {
  all_fonts = List.filled_by(4, at => font_of("{at}", designs[at]))
  fonts = preference.map(at => all_fonts[at])
  own_fonts = pieces.map(piece => piece.fonts.map(at => all_fonts[at]))
  texts = pieces.map(piece => piece.keys.map(key => key.text).join(""))
  spans = List.filled_by(pieces.size, at => Span {
    text: texts[at],
    style: Int(at),
    fonts: own_fonts[at],
  })

  // Each piece has a queue of fonts, and draws in the one at its front.
  var queues = pieces.map(piece => if piece.fonts.is_empty() { preference } else { piece.fonts })
  if queues.any(queue => queue.is_empty()) {
    expect failure_of(spans, fonts, layout) == :no_font
    return
  }

  for choice in 0..4 {
    expected = model_rows(pieces, queues.map(queue => designs[queue[0]]), layout) catch reason {
      if queues.all(queue => queue.size == 1) {
        expect failure_of(spans, fonts, layout) == reason
        return
      }

      for edit queue in queues {
        if queue.size > 1 { _ = queue.remove(0) }
      }

      continue
    }

    banner = render(spans, fonts, layout)
    expect banner.choice == choice and banner.width() <= layout.width
    expect_rows(banner, expected)

    var lacking = List<Missing>()
    for at, piece in pieces {
      font = queues[at][0]
      for key in piece.keys {
        if designs[font].lacks(key) {
          lacking.push_unique(Missing { letter: key.letter, font: "{font}" })
        }
      }
    }

    expect banner.missing == lacking
    return
  }

  panic("no queue has more than four fonts")
}

test "it agrees with the model" (
  designs: [Design; 4],
  preference: Preference,
  pieces: Pieces,
  width: Width,
  wrap: Wrap,
  align: Align,
  indent: Size,
) {
  // A generated list is often empty, and then nothing is drawn.
  expect_same(designs, each(preference, [0, 1]), pieces, Layout {
    width,
    height: each(none, some(Size(6))),
    wrap,
    align,
    indent,
  })
}

fn random_drawing(edit rng: random.Rng, dots: [Dot]) -> Drawing {
  var drawing = [[Dot.blank; 4]; 4]
  for edit row in drawing {
    for edit dot in row {
      if rng.below(2) == 0 { dot = dots[rng.below(dots.size)] }
    }
  }

  drawing
}

pub fn random_design(edit rng: random.Rng, dots: [Dot]) -> Design {
  var drawings = [[[Dot.blank; 4]; 4]; 3], extras: [Drawing?; 3] = [none; 3]
  for edit drawing in drawings { drawing = random_drawing(edit rng, dots) }
  for edit extra in extras {
    if rng.below(2) == 0 {
      extra = random_drawing(edit rng, if rng.below(4) == 0 { dots[..2] } else { dots })
    }
  }

  Design {
    drawings,
    extras,
    ascent: 1 + rng.below(3),
    descent: rng.below(2),
    rules: List.filled_by(rng.below(4), _ => Merging.all[rng.below(Merging.all.size)]),
    protected_blank: match rng.below(8) {
      0 => :space
      1 => :no_dots
      else => :dollar
    },
  }
}

// Each run has only a few of the strokes, so that letters often meet in ways that a rule covers.
pub fn random_dots(edit rng: random.Rng) -> List<Dot> {
  blank: Dot = if rng.below(3) == 0 { :no_dots } else { :blank }
  first = 3 + rng.below(Dot.all.size - 4)
  [blank, :protected, Dot.all[first], Dot.all[first + 1], Dot.all[3 + rng.below(Dot.all.size - 3)]]
}

pub fn random_preference(edit rng: random.Rng) -> Preference {
  List.filled_by(1 + rng.below(4), _ => Position(rng.below(4)))
}

pub fn random_piece(edit rng: random.Rng, keys: Word) -> Piece {
  Piece { keys, fonts: if rng.below(5) == 0 { random_preference(edit rng) } else { [] } }
}

// Generated inputs lean toward short texts and empty letters, in which little merges.
test "it agrees with the model on crowded lines" (seed: u64) {
  var rng = random.new(seed)
  dots = random_dots(edit rng)
  designs = List.filled_by(4, _ => random_design(edit rng, dots))
  var pieces = List<Piece>()

  // Some texts begin with spaces, which may be wider than a line.
  if rng.below(4) == 0 {
    pieces.push(Piece { keys: List.filled(rng.below(9), Key.space), fonts: [] })
  }

  for _ in 0..12 {
    key = Key.all[rng.below([3, 3, 6, Key.all.size][rng.below(4)])]
    pieces.push(random_piece(edit rng, [key]))
  }

  layout = Layout {
    width: rng.below(30),
    height: if rng.below(2) == 0 { none } else { rng.below(16) },
    wrap: Wrap.all[rng.below(3)],
    align: Align.all[rng.below(3)],
    indent: rng.below(6),
  }

  expect_same(designs, random_preference(edit rng), pieces, layout)
}

test "it agrees with the model on lines of spaces, in mixed fonts" (seed: u64) {
  var rng = random.new(seed)
  dots = random_dots(edit rng)
  designs = List.filled_by(4, _ => random_design(edit rng, dots))
  keys: List<Key> = [:space, :space, :space, :tab, :line_break, :line_break, :a, :no_break_space]
  pieces = List.filled_by(rng.below(12), _ => {
    key = keys[rng.below(keys.size)]
    random_piece(edit rng, List.filled(1 + rng.below(2), key))
  })

  layout = Layout {
    width: rng.below(10),
    wrap: each(Wrap.all),
    align: Align.all[rng.below(3)],
    indent: rng.below(4),
  }

  expect_same(designs, random_preference(edit rng), pieces, layout)
}

// Returns a design whose space has no strokes, and one or two protected blanks in each row.
pub fn with_sliding_space(edit rng: random.Rng, design: Design) -> Design {
  var space = [[Dot.blank; 4]; 4], extras = design.extras
  for edit row in space {
    for _ in 0..2 { row[rng.below(4)] = :protected }
  }

  extras[0] = space
  Design { ..design, extras }
}

test "it agrees with the model on spaces that slide, in mixed fonts" (seed: u64) {
  var rng = random.new(seed)
  dots = random_dots(edit rng)
  designs = List.filled_by(4, _ => {
    design = random_design(edit rng, dots)
    with_sliding_space(edit rng, design)
  })

  keys: List<Key> = [:a, :a, :accented, :family, :space, :space, :tab, :no_break_space, :unknown]
  pieces = List.filled_by(12, _ => {
    key = keys[rng.below(keys.size)]
    random_piece(edit rng, [key])
  })

  layout = Layout {
    width: rng.below(30),
    wrap: Wrap.all[rng.below(3)],
    align: Align.all[rng.below(3)],
    indent: rng.below(4),
  }

  expect_same(designs, random_preference(edit rng), pieces, layout)
}

// Compares the package with a slow model, on generated fonts and texts. The model keeps a pile of
// characters for each cell, and pushes each letter left one column at a time.
import lettering { Font, Layout, NoFit, Rule, Span, Wrap, render }
import random

// There are few of each thing, so that letters often meet in ways that a rule covers.
table Dot   | char: Char {
  blank     | ' '
  protected | '$'
  bar       | '|'
  floor     | '_'
  slash     | '/'
}

type Key = a | b | c | space | unknown | line_break
type Rules = nothing | equal | line_art | overwrite | custom
type Small = Size where it <= 2
type Width = Size where it <= 24
type Word = List<Key> where it.size <= 8

// The font has the first `ascent + descent` rows of each drawing.
data Design { drawings: [[[Dot; 4]; 4]; 3], ascent: Size, descent: Size, rules: Rules }
  where 1 <= ascent <= 3 and descent <= 1

// A span's style is its position. If it has `own_font`, it always uses the second design.
data Piece { keys: Word, own_font: Bool }
type Pieces = List<Piece> where it.size <= 4

data Spot { level: Int, column: Int, char: Char }
data Shape { key: Key, spots: List<Spot>, is_apart: Bool, design: Design, span: Int }
data Placed { shape: Shape, column: Int }
data Deposit { char: Char, rules: Rules, span: Int }
type Row = List<(Char, Int?)>

fn shape_of(key: Key, design: Design, span: Int) -> Shape {
  var spots = List<Spot>()
  for y in 0..design.ascent + design.descent {
    level = y - design.ascent
    if key is :a | :b | :c {
      for x, dot in design.drawings[Int(key)][y] {
        spots.push(Spot { level, column: x, char: dot.char })
      }
    } else if level < 0 {
      spots.push(Spot { level, column: 0, char: if key is :unknown { '?' } else { '$' } })
    }
  }

  is_gap = spots.all(spot => spot.char is ' ' | '$')
  if spots.all(spot => spot.char == ' ') { spots = spots.map(spot => Spot { ..spot, char: '$' }) }
  spots.retain(spot => spot.char != ' ')
  margin = spots.map(spot => spot.column).min() else panic("every shape has a spot")
  for edit spot in spots { spot.column -= margin }
  Shape { key, spots, is_apart: is_gap or key is :unknown, design, span }
}

fn Placed.end(self) -> Int {
  @column + 1 + (@shape.spots.map(spot => spot.column).max() else 0)
}

table merged(rules: Rules, left: Char, right: Char) -> Char? {
  _                   | '$'        | _          => none
  _                   | _          | '$'        => none
  :overwrite          | _          | _          => right
  :equal or :line_art | '|'        | '|'        => '|'
  :equal or :line_art | '_'        | '_'        => '_'
  :equal or :line_art | '/'        | '/'        => '/'
  :line_art           | '/'        | '|' or '_' => '/'
  :line_art           | '|' or '_' | '/'        => '/'
  :line_art           | '|' or '_' | '|' or '_' => '|'
  :custom             | '|'        | '_'        => 'L'
  _                   | _          | _          => none
}

fn pile_at(line: [Placed], level: Int, column: Int) -> List<Deposit> {
  var pile = List<Deposit>()
  for placed in line {
    for spot in placed.shape.spots {
      if spot.level == level and placed.column + spot.column == column {
        pile.push(Deposit {
          char: spot.char,
          rules: placed.shape.design.rules,
          span: placed.shape.span,
        })
      }
    }
  }

  pile
}

// Returns what a cell shows, or none if its pile isn't allowed.
fn shown(pile: [Deposit]) -> (Char, Int?)? {
  match pile {
    [] => (' ', none)
    [only] => (if only.char == '$' { ' ' } else { only.char }, only.span)
    [left, right] => {
      char = try merged(left.rules, left.char, right.char)
      if merged(right.rules, left.char, right.char) != char { return none }
      (char, if char == right.char or char != left.char { right.span } else { left.span })
    }
    else => none
  }
}

fn is_allowed(line: [Placed], next: Placed) -> Bool {
  previous = line.last() else return next.column >= 0
  if next.column <= previous.column or next.end() <= previous.end() { return false }
  if (next.shape.is_apart or previous.shape.is_apart) and next.column < previous.end() {
    return false
  }

  next.shape.spots.all(spot => {
    column = next.column + spot.column
    deposit = Deposit { char: spot.char, rules: next.shape.design.rules, span: next.shape.span }
    shown(pile_at(line, spot.level, column) + [deposit]) is not none
      and pile_at(line, spot.level, column + 1).is_empty()
  })
}

fn slide(shapes: [Shape]) -> List<Placed> {
  var line = List<Placed>()
  for shape in shapes {
    var column = width_of(line) + 1
    while is_allowed(line, Placed { shape, column: column - 1 }) { column -= 1 }
    line.push(Placed { shape, column })
  }

  line
}

fn width_of(line: [Placed]) -> Int { line.map(placed => placed.end()).max() else 0 }

fn rows_of(line: [Placed]) -> List<Row> {
  ascent = line.map(placed => placed.shape.design.ascent).max() else 0
  descent = line.map(placed => placed.shape.design.descent).max() else 0
  List.filled_by(ascent + descent, y => {
    var row = List.filled_by(width_of(line), x => {
      shown(pile_at(line, y - ascent, x)) else panic("the model made a pile that isn't allowed")
    })

    while row.last() is some((_, none)) { _ = row.pop() }
    row
  })
}

fn paragraph_rows(shapes: [Shape], layout: Layout) -> List<Row> fails NoFit {
  if shapes.is_empty() { return [] }
  var fitting = List<Int>()
  for end in 1..=shapes.size {
    if width_of(slide(shapes[..end])) <= layout.width { fitting.push(end) }
  }

  word_ends = fitting.filter(end => {
    end == shapes.size or (shapes[end].key is :space and shapes[end - 1].key is not :space)
  })

  longest = match layout.wrap {
    :nowhere => if fitting.has(shapes.size) { some(Int(shapes.size)) } else { none }
    :between_words => word_ends.max()
    :anywhere => word_ends.max() else fitting.max()
  }

  end = longest else fail :too_wide
  var rest = shapes[end..]
  follows_word = shapes[..end].any(shape => shape.key is not :space)
  while follows_word and rest.first()?.key == :space { rest = rest[1..] }
  rows_of(slide(shapes[..end])) + paragraph_rows(rest, layout)
}

fn model_rows(pieces: [Piece], first: Design, own: Design, layout: Layout) -> List<Row>
    fails NoFit {
  var rows = List<Row>(), paragraph = List<Shape>()
  for span, piece in pieces {
    design = if piece.own_font { own } else { first }
    for key in piece.keys {
      if key is not :line_break {
        paragraph.push(shape_of(key, design, span))
      } else if paragraph.is_empty() {
        rows.grow_by(design.ascent + design.descent, [])
      } else {
        rows += paragraph_rows(paragraph, layout)
        paragraph.clear()
      }
    }
  }

  rows += paragraph_rows(paragraph, layout)
  if rows.size > (layout.height else rows.size) { fail :too_tall(rows.size) }
  rows
}

fn font_of(name: Str, design: Design) -> Font {
  rules: List<Rule> = match design.rules {
    :nothing => []
    :equal => [:equal]
    :line_art => lettering.classic_rules
    :overwrite => [:overwrite]
    :custom => [:pair('|', '_', 'L')]
  }

  var font = Font.new(name, design.ascent, design.descent, rules)
  for at, drawing in design.drawings {
    rows = drawing[..font.height()].map(row => row.map(dot => "{dot.char}").join(""))
    font.add("abc"[at..at + 1], rows.map(row => row[..]))
  }

  font
}

fn failure_of(spans: [Span<Int>], fonts: [Font], layout: Layout) -> NoFit? {
  _ = render(spans, fonts, layout) catch reason { return reason }
  none
}

fn expect_same(designs: [Design; 2], pieces: [Piece], layout: Layout) {
  fonts = [font_of("0", designs[0]), font_of("1", designs[1])]
  texts = pieces.map(piece => piece.keys.map(key => "abc x\n"[Int(key)..Int(key) + 1]).join(""))
  spans = List.filled_by(pieces.size, at => Span {
    text: texts[at],
    style: Int(at),
    fonts: fonts[if pieces[at].own_font { 1 } else { 2 }..],
  })

  for choice, design in designs {
    expected = model_rows(pieces, design, designs[1], layout) catch reason {
      if choice == 1 { expect failure_of(spans, fonts, layout) == reason }
      continue
    }

    banner = render(spans, fonts, layout)
    expect banner.choice == choice and banner.width() <= layout.width
    expect banner.rows.map(row => row.map(cell => (cell.char, cell.style))) == expected

    lacking = pieces.filter(piece => piece.keys.has(:unknown))
    expect Set.of(banner.missing.map(missing => "{missing.letter}{missing.font}"))
      == Set.of(lacking.map(piece => "x{if piece.own_font { 1 } else { choice }}"))
    return
  }
}

test "it agrees with the model" (designs: [Design; 2], pieces: Pieces, width: Width, wrap: Wrap) {
  expect_same(designs, pieces, Layout { width, height: each(none, some(Size(6))), wrap })
}

fn random_design(edit rng: random.Rng) -> Design {
  var drawings = [[[Dot.blank; 4]; 4]; 3]
  for edit drawing in drawings {
    for edit row in drawing {
      for edit dot in row {
        if rng.below(2) == 0 { dot = Dot.all[rng.below(5)] }
      }
    }
  }

  Design {
    drawings,
    ascent: 1 + rng.below(3),
    descent: rng.below(2),
    rules: Rules.all[rng.below(5)],
  }
}

// Generated inputs lean toward short texts and empty letters, in which little merges.
test "it agrees with the model on crowded lines" (seed: u64) {
  var rng = random.new(seed)
  designs = [random_design(edit rng), random_design(edit rng)]
  var pieces = List<Piece>()
  for _ in 0..12 {
    key = Key.all[rng.below(if rng.below(2) == 0 { 3 } else { 6 })]
    pieces.push(Piece { keys: [key], own_font: rng.below(5) == 0 })
  }

  expect_same(designs, pieces, Layout { width: rng.below(30), wrap: Wrap.all[rng.below(3)] })
}

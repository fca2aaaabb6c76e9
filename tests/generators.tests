// Makes random fonts, texts and columns, in the models' terms.
import lettering { Align, Column, Wrap }
import random
import ./model { Design, Dot, Drawing, Key, Merging, Piece, Position, Preference, Word }

fn random_drawing(edit rng: random.Rng, dots: [Dot]) -> Drawing {
  var drawing = [[Dot.blank; 4]; 4]
  for edit row in drawing {
    for edit dot in row {
      if rng.below(2) == 0 { dot = dots[rng.below(dots.size)] }
    }
  }

  drawing
}

pub fn random_design(edit rng: random.Rng, dots: [Dot]) -> Design {
  var drawings = [[[Dot.blank; 4]; 4]; 3], extras: [Drawing?; 3] = [none; 3]
  for edit drawing in drawings { drawing = random_drawing(edit rng, dots) }
  for edit extra in extras {
    if rng.below(2) == 0 {
      extra = random_drawing(edit rng, if rng.below(4) == 0 { dots[..2] } else { dots })
    }
  }

  Design {
    drawings,
    extras,
    ascent: 1 + rng.below(3),
    descent: rng.below(2),
    rules: List.filled_by(rng.below(4), _ => Merging.all[rng.below(Merging.all.size)]),
    protected_blank: match rng.below(8) {
      0 => :space
      1 => :no_dots
      else => :dollar
    },
  }
}

// Returns a design whose space has no strokes, and one or two protected blanks in each row.
pub fn with_sliding_space(edit rng: random.Rng, design: Design) -> Design {
  var space = [[Dot.blank; 4]; 4], extras = design.extras
  for edit row in space {
    for _ in 0..2 { row[rng.below(4)] = :protected }
  }

  extras[0] = space
  Design { ..design, extras }
}

// Each run has only a few of the strokes, so that letters often meet in ways that a rule covers.
pub fn random_dots(edit rng: random.Rng) -> List<Dot> {
  blank: Dot = if rng.below(3) == 0 { :no_dots } else { :blank }
  first = 3 + rng.below(Dot.all.size - 4)
  [blank, :protected, Dot.all[first], Dot.all[first + 1], Dot.all[3 + rng.below(Dot.all.size - 3)]]
}

pub fn random_preference(edit rng: random.Rng) -> Preference {
  List.filled_by(1 + rng.below(4), _ => Position(rng.below(4)))
}

pub fn random_piece(edit rng: random.Rng, keys: Word) -> Piece {
  Piece { keys, fonts: if rng.below(5) == 0 { random_preference(edit rng) } else { [] } }
}

// A third of the letters are spaces, so that there's often somewhere to wrap.
pub fn random_field(edit rng: random.Rng) -> List<Piece> {
  List.filled_by(rng.below(4), _ => {
    keys = List.filled_by(rng.below(4), _ => {
      if rng.below(3) == 0 {
        Key.space
      } else {
        Key.all[rng.below([3, Key.all.size][rng.below(2)])]
      }
    })

    random_piece(edit rng, keys)
  })
}

pub fn random_column(edit rng: random.Rng) -> Column {
  Column {
    align: Align.all[rng.below(3)],
    wrap: Wrap.all[rng.below(3)],
    least_width: if rng.below(3) == 0 { rng.below(10) } else { 0 },
    indent: rng.below(5),
  }
}

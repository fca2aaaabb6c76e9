// Checks what a reader sees of narrow letters, which have the fewest strokes to lose. It looks only
// at the finished banners, and knows nothing of where letters belong.
import lettering { Banner, Font, Layout, Rule, Span, classic_rules, render }
import random

const names: List<Text> = ["a", "b", "c"]

fn random_row(edit rng: random.Rng, width: Size) -> Text {
  dots = [" ", " ", "$", "|", "|", "_", "<", ">"]
  List.filled_by(width, _ => dots[rng.below(dots.size)]).join("")
}

// Every letter has a stroke, and is at most three columns wide.
fn random_font(edit rng: random.Rng, rules: [Rule]) -> Font {
  var font = Font.new("narrow", 1 + rng.below(2), rng.below(2), rules)
  for name in names {
    width = 1 + rng.below(3)
    var rows = List<Text>()
    while rows.join("").replace("$", "").is_blank() {
      rows = List.filled_by(font.height(), _ => random_row(edit rng, width))
    }

    font.add(name, rows.map(row => row[..]))
  }

  font
}

// Returns each character that's in view, with its distance from the baseline and its column.
fn strokes_in(banner: Banner<Int>, ascent: Int) -> List<(Int, Int, Char)> {
  var strokes = List<(Int, Int, Char)>()
  for y, row in banner.rows {
    for x, cell in row {
      if cell.char != ' ' { strokes.push((y - ascent, x, cell.char)) }
    }
  }

  strokes
}

test "every letter adds to the picture, and keeps a stroke in its own style" (seed: u64) {
  var rng = random.new(seed)
  rules: List<Rule> = each(classic_rules, [:overwrite], [:underscore, :overwrite])
  fonts = List.filled_by(2, _ => random_font(edit rng, rules))
  spans = List.filled_by(8, at => {
    font = rng.below(2)
    Span { text: names[rng.below(names.size)], style: Int(at), fonts: fonts[font..font + 1] }
  })

  var before = List<(Int, Int, Char)>(), ascent = 0
  for last, span in spans {
    banner = render(spans[..last + 1], [], Layout { width: 80 })
    for style in 0..=last {
      expect banner.rows.any(row => row.any(cell => cell.char != ' ' and cell.style == style))
    }

    ascent = max(ascent, span.fonts[0].ascent)
    strokes = strokes_in(banner, ascent)
    expect strokes != before
    before = strokes
  }
}

// Builds large terminal banners from fonts of multiline letters.
//
// Make a Font, add its letters, and pass it to `render` with spans of styled text. The letters
// slide together as far as the font's rules allow, and come back as rows of characters in their
// styles. `render_board` does the same for many texts, which it sets out in columns.

pub module

part lettering_board, lettering_laws, lettering_spec

import ./src/banner
import ./src/board { Block }
import ./src/column { BoardLetters, EntryLetters, FieldLetters }
import ./src/font
import ./src/letter { Letter, letters_of_span, lists_missing, missing_among, split_into_letters }
import ./src/line { Line, plans_in }
import ./src/plan { Plan, are_all_seen, columns_of }
import ./src/rules
import ./src/unseen { without_invisible }
import ./src/wrap

pub type Font = font.Font
pub type Ascent = font.Ascent
pub type BadLetter = font.BadLetter
pub type LetterProblem = font.LetterProblem
pub type Stroke = rules.Stroke
pub type Rule = rules.Rule
pub type Wrap = wrap.Wrap
pub type Align = banner.Align
pub type Banner<Style: Owned> = banner.Banner<Style>
pub type Cell<Style: Owned> = banner.Cell<Style>
pub type Run<Style: Owned> = banner.Run<Style>
pub type Missing = letter.Missing

// The rules that most line-art fonts are drawn for.
pub const classic_rules: List<Rule> = rules.classic

// A piece of text in one style, which can be of any type, or `()` for none. If the span has fonts
// of its own, they take the place of the banner's.
pub data Span<Style: Owned> { text: Str, style: Style, fonts: [Font] = [] }

// The room that a banner has, in columns and rows, and how to use it.
pub data Layout {
  width: Size,
  height: Size? = none,
  wrap: Wrap = :between_words,
  align: Align = :left,
  // How far a left-aligned line moves right if it starts because the text wrapped. It stops at
  // `width`.
  indent: Size = 0,
}

// Says why there's no banner. If several fonts were tried, it's about the last.
pub type NoFit =
  | no_font
  | too_wide
  // Holds the number of rows that the text needs.
  | too_tall(Int)

NoFit is Shown {
  fn text(self) -> Text {
    match self {
      :no_font => "there's no font to draw the text in"
      :too_wide => "no font fits: the text is too wide"
      :too_tall(rows) => "no font fits: the text needs {rows.with_noun("row", "rows")}"
    }
  }
}

// Draws the spans in the first of the fonts that fits. Spans with fonts of their own step through
// those at the same time, and one that runs out stays with its last.
pub fn render<Style: Owned + Copy>(
  spans: [Span<Style>],
  fonts: [Font],
  layout: Layout,
) -> Banner<Style> fails NoFit {
  claim if succeeds {
    every row in result.rows { row.size <= layout.width }
  }

  claim if succeeds and layout.height is some(max_height) { result.rows.size <= max_height }

  // The blank Braille pattern never passes for a stroke, whether a font or a rule offers it.
  claim if succeeds { banner.has_no_braille_blank(result.rows) }

  // The rows show every letter's ink in its span's style, and nothing else. Strokes share a cell
  // only by a rule, no letter is merged away, and `missing` lists just the letters that are drawn
  // with a substitute.
  claim if succeeds {
    is_banner_of(result, letters_of_text(spans, fonts, result.choice), spans, layout)
  }

  // The fonts that were used fit, and none that were preferred to them do.
  claim if succeeds {
    is_choice(result.choice, spans, fonts)
      and fits(letters_of_text(spans, fonts, result.choice), layout)
  }

  claim if succeeds {
    every earlier in 0..result.choice { not fits(letters_of_text(spans, fonts, earlier), layout) }
  }

  // It fails only if a span has no font, or if no choice fits. The reason is true of the last one.
  spec lacks_font = spans.any(span => span.fonts.is_empty() and fonts.is_empty())
  claim (fails :no_font) == lacks_font
  claim if not lacks_font and fails reason {
    every choice: Size {
      if is_choice(choice, spans, fonts) {
        not fits(letters_of_text(spans, fonts, choice), layout)
          and (is_choice(choice + 1, spans, fonts)
            or is_true_of(reason, letters_of_text(spans, fonts, choice), layout))
      }
    }
  }

  last_choice = last_choice_for(spans, fonts)
  for choice in 0..last_choice {
    return render_choice(spans, fonts, choice, layout) catch _ { continue }
  }

  render_choice(spans, fonts, last_choice, layout)
}

fn last_choice_for<Style: Owned>(spans: [Span<Style>], fonts: [Font]) -> Size fails NoFit {
  if spans.any(span => span.preferred(fonts).is_empty()) { fail :no_font }
  spans.map(span => span.preferred(fonts).size - 1).max() else 0
}

fn Span.preferred(self, fonts: [Font]) -> [Font] {
  if @fonts.is_empty() { fonts } else { @fonts }
}

fn render_choice<Style: Owned + Copy>(
  spans: [Span<Style>],
  fonts: [Font],
  choice: Size,
  layout: Layout,
) -> Banner<Style> fails NoFit {
  spec chosen = letters_of_text(spans, fonts, choice)

  claim succeeds == fits(chosen, layout)
  claim if fails reason { is_true_of(reason, chosen, layout) }
  claim if succeeds { banner.has_no_braille_blank(result.rows) }
  claim if succeeds {
    result.choice == choice and is_banner_of(result, chosen, spans, layout)
  }

  letters = letters_of_text(spans, fonts, choice)
  lines = wrap.lines_of(letters, layout.width, layout.wrap) else fail :too_wide
  height = lines.sum(line => line.canvas.rows.size)
  proof heights_add_up(lines)
  if layout.height is some(max_height) and height > max_height { fail :too_tall(height) }

  rows = banner.paint(lines, styles_of(spans), layout.width, layout.align, layout.indent)
  Banner { rows, choice, missing: missing_among(letters) }
}

// Returns the letters of a banner's or a field's spans, each in its span's font for this choice.
fn letters_of_text<Style: Owned>(
  spans: [Span<Style>],
  fonts: [Font],
  choice: Size,
) -> List<Letter> {
  claim every at, span in spans {
    result.filter(letter => letter.span == at).map(letter => letter.text[..])
      == split_into_letters(without_invisible(span.text))
  }

  claim every at in 1..result.size { result[at - 1].span <= result[at].span }
  claim every letter in result {
    spans.get(letter.span) is some(span)
      and (if span.fonts.is_empty() { fonts } else { span.fonts }).first_items(choice + 1).last()
        is some(font)
      and letter.is_drawn_in(font)
  }

  var letters = List<Letter>()
  for at, span in spans {
    invariant every letter in letters { letter.span < at }
    invariant every done in 0..at {
      letters.filter(letter => letter.span == done).map(letter => letter.text[..])
        == split_into_letters(without_invisible(spans[done].text))
    }

    preferred = span.preferred(fonts)
    letters.append(letters_of_span(span.text, preferred[min(choice, preferred.size - 1)], at))
  }

  letters
}

// The claims call this too. With the `map` written out in them, they can't be proved for `()`.
fn styles_of<Style: Owned + Copy>(spans: [Span<Style>]) -> List<Style> {
  claim result.size == spans.size and every at, span in spans { identical(result[at], span.style) }

  spans.map(span => span.style)
}

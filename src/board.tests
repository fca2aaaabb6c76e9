import ./banner { Banner }
import ./font { Font }
import ./letter { letters_of_span }

// Shows the rows of three columns of three cells, with a dot for a blank. The font has no letters,
// so each is a column of question marks. In the middle column it's a row higher, and a row deeper.
fn painted(texts: [List<Text>], align: Align, gap: Size) -> Text {
  fonts = [Font.new("low", 1), Font.new("high", 2, descent: 1)]
  letters = texts.map(
    entry => List.filled_by(entry.size, at => letters_of_span(entry[at], fonts[at % 2], 0))
  )
  entries = letters.map(entry => List.filled_by(entry.size, at => {
    Block.new(entry[at], [()], Column { align }, Place { start: 4 * at, width: 3 })
  }))

  rows = paint(entries, gap)
  expect height_of(entries, gap) == rows.size
  Banner { rows, choice: 0, missing: [] }.text().replace(" ", ".")
}

test painted {
  [["a", "", "ab"]], :left, 0            => "?.......??"
  [["a", "", "ab"]], :center, 0          => ".?......??"
  [["a", "", "ab"]], :right, 0           => "..?......??"
  [["ab c", "d", "e\n\nf"]], :left, 0    => "....?\n??..?...?\n\n?\n........?"
  [["a", "\n"]], :left, 0                => "\n?\n"
  [[], ["a"], [""], ["b"], []], :left, 2 => "?\n\n\n?"
}

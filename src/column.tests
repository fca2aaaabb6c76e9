import ./font { Font }
import ./letter { letters_of_span }

test "a column's range covers its least width and each of its fields" {
  font = Font.new("test", 1)
  texts: List<List<Text>> = [["a bcd", "a bcd", "a bcd", "a bcd"], [], ["ef gh ", "ef gh"]]
  entries = texts.map(entry => entry.map(text => letters_of_span(text, font, 0)))
  columns = [
    Column {},
    Column { wrap: :nowhere },
    Column { wrap: :anywhere },
    Column { least_width: 4 },
    Column { least_width: 7 },
    Column {},
  ]

  expect ranges_of(entries, columns).map(range => (range.least, range.most))
    == [(3, 6), (5, 5), (1, 5), (4, 5), (7, 7), (0, 0)]
}

// Shows the start and the width of three columns, of which the last can't narrow.
fn placed(gap: Size, width: Size, align: Align) -> Text {
  ranges = [Range { least: 2, most: 8 }, Range { least: 2, most: 8 }, Range { least: 9, most: 9 }]
  places = places_of(ranges, gap, width, align) else return "too wide"
  places.map(place => "{place.start}+{place.width}").join(" ")
}

test placed {
  2, 32, :left   => "0+8 10+8 20+9"
  2, 32, :center => "1+8 11+8 21+9"
  2, 32, :right  => "3+8 13+8 23+9"
  2, 28, :right  => "0+8 10+7 19+9"
  2, 27, :left   => "0+7 9+7 18+9"
  2, 17, :left   => "0+2 4+2 8+9"
  2, 16, :left   => "too wide"
  0, 13, :left   => "0+2 2+2 4+9"
  9, 17, :left   => "too wide"
}

expect places_of([], 2, 0, :right) == List<Place>()

test "huge gaps and least widths are too wide, however many there are" {
  huge = Size.largest()
  (least, gap) = each((huge, Size(0)), (Size(0), huge))
  expect places_of(List.filled(1000, Range { least, most: least }), gap, huge, :left) is none
}

type Cells = Size where it <= 6

// Follows the rule to the letter.
fn narrowed_cell_by_cell(ranges: [Range], room: Size) -> List<Size>? {
  var widths = ranges.map(range => range.most)
  while widths.sum() > room {
    narrowable = List.filled_by(ranges.size, at => at).filter(at => widths[at] > ranges[at].least)
    widest = try narrowable.max_by(at => (widths[at], at))
    widths[widest] -= 1
  }

  widths
}

test "columns end as they would if they narrowed cell by cell" (sizes: [(Cells, Cells); 5]) {
  ranges = sizes[..each(0..=5)].map(((least, extra)) => Range { least, most: least + extra })
  for room in 0..=61 {
    expect widths_within(ranges, room) == narrowed_cell_by_cell(ranges, room)
  }
}

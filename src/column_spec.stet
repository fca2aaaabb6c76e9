// Says where a board's columns belong. None of this is compiled.
part of column

pub spec fn Place.end(self) -> Int { @start + @width }
pub spec fn Place.has(self, x: Int) -> Bool { @start <= x < @end() }

// Says whether each column starts as wide as its widest line or its least width, and no wider.
pub spec fn are_ranges_of(ranges: [Range], entries: [EntryLetters], columns: [Column]) -> Bool {
  ranges.size == columns.size and every at, range in ranges {
    is_called_for(range, entries, at, columns[at]) and holds_fields(range.most, entries, at)
  }
}

// Each end of a range is the column's least width, or else some field calls for that much.
spec fn is_called_for(range: Range, entries: [EntryLetters], at: Size, column: Column) -> Bool {
  range.least >= column.least_width
    and (range.least == column.least_width
      or has_too_wide_field(entries, at, range.least - 1, column.wrap))
    and (range.most == column.least_width or has_line_as_wide(entries, at, range.most))
}

spec fn has_too_wide_field(entries: [EntryLetters], at: Size, width: Int, how: Wrap) -> Bool {
  any entry in entries { at < entry.size and wrap.is_too_wide(entry[at], width, how) }
}

spec fn has_line_as_wide(entries: [EntryLetters], at: Size, width: Int) -> Bool {
  any entry in entries {
    at < entry.size and measure.has_paragraph_as_wide(entry[at], width)
  }
}

spec fn holds_fields(width: Int, entries: [EntryLetters], at: Size) -> Bool {
  every entry in entries { at >= entry.size or holds_every_paragraph(entry[at], width) }
}

// Says whether the columns are in order, share no cell, and are all within the width.
pub spec fn are_apart(places: [Place], width: Int) -> Bool {
  (every place in places { place.end() <= width }) and every right in 0..places.size {
    every left in 0..right { places[left].end() <= places[right].start }
  }
}

// Says whether the columns and their gaps would be too wide even if each were at its narrowest.
pub spec fn are_too_wide(ranges: [Range], gap: Int, width: Int) -> Bool {
  ranges.sum(range => range.least) + all_gaps(ranges.size, gap) > width
}

// Says whether the columns have their shares of the width, one gap apart, and are aligned as a
// block.
pub spec fn are_placed(
  places: [Place],
  ranges: [Range],
  gap: Int,
  width: Int,
  align: Align,
) -> Bool {
  widths = places.map(place => place.width)
  room = width - all_gaps(ranges.size, gap)
  margin = match align {
    :left => 0
    :center => (room - widths.sum()) / 2
    :right => room - widths.sum()
  }

  are_shares(widths, ranges, room) and every at, place in places {
    place.start == if at == 0 { margin } else { places[at - 1].end() + gap }
  }
}

spec fn all_gaps(column_count: Int, gap: Int) -> Int { gap * max(column_count - 1, 0) }

// The columns lose just enough cells to fit. None lost a cell while a wider one could have, or one
// that's as wide and further right.
spec fn are_shares(widths: [Size], ranges: [Range], room: Int) -> Bool {
  widths.size == ranges.size
    and (every at, range in ranges { range.least <= widths[at] <= range.most })
    and widths.sum() == min(room, ranges.sum(range => range.most))
    and every cut in 0..widths.size {
      every other in 0..widths.size {
        if widths[cut] < ranges[cut].most and widths[other] > ranges[other].least {
          widths[other] <= widths[cut] + if other < cut { 1 } else { 0 }
        }
      }
    }
}

spec fn sum_under(ranges: [Range], cap: Int) -> Int {
  ranges.sum(range => max(range.least, min(cap, range.most)))
}

// If the cap is as wide as the room, the columns either fill the room or aren't cut at all.
proof fn whole_room_cuts_none(ranges: [Range], room: Int) {
  require room >= 0
  decreases ranges.size

  claim sum_under(ranges, room) >= min(room, ranges.sum(range => range.most))

  if ranges.size > 0 { whole_room_cuts_none(ranges[..ranges.size - 1], room) }
}

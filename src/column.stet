// Shares out a board's width among its columns.
part column_spec

import ./banner { Align }
import ./letter { Letter }
import ./measure { Range, holds_every_paragraph }
import ./wrap { Wrap }

// How one of a board's columns sets out its fields. With a `least_width`, a field can change
// without moving its neighbors. The `indent` is as in a banner, and stops at the column's edge.
pub data Column {
  align: Align = :left,
  wrap: Wrap = :between_words,
  least_width: Size = 0,
  indent: Size = 0,
}

// Where a column is. `start` is its first cell in every row, counting from 0.
pub data Place { start: Size, width: Size }

// A board's letters, by entry and then by field.
pub type BoardLetters = List<EntryLetters>
pub type EntryLetters = List<FieldLetters>
pub type FieldLetters = List<Letter>

// Returns each column's range, which covers its least width and each of its fields.
pub fn ranges_of(entries: [EntryLetters], columns: [Column]) -> List<Range> {
  claim are_ranges_of(result, entries, columns)

  var ranges = columns.map(column => Range { least: column.least_width, most: column.least_width })
  for done, entry in entries {
    for at, letters in entry {
      // Widening a column for this entry leaves it wide enough for the earlier ones.
      invariant every other, range in ranges { holds_fields(range.most, entries[..done], other) }

      // This entry's fields so far fit in their columns too.
      invariant every other in 0..at {
        other < ranges.size and holds_every_paragraph(entry[other], ranges[other].most)
      }

      field = measure.range_of(letters, columns[at].wrap)
      ranges[at] = Range {
        least: max(ranges[at].least, field.least),
        most: max(ranges[at].most, field.most),
      }
    }
  }

  ranges
}

// Returns each column's place, or none if they can't narrow enough to fit in the width.
pub fn places_of(ranges: [Range], gap: Size, width: Size, align: Align) -> List<Place>? {
  claim (result is none) == are_too_wide(ranges, gap, width)
  claim if result is some(found) { are_placed(found, ranges, gap, width, align) }
  claim if result is some(found) { are_apart(found, width) }

  room = try Size.of(width - i128(gap) * max(ranges.size - 1, 0))
  widths = try widths_within(ranges, room)
  var places = List<Place>(), start: Int = align.margin(room - widths.sum())
  spec margin = start
  for at, column_width in widths {
    invariant places.map(place => place.width) == widths[..at]
    invariant start == margin + widths[..at].sum() + at * gap
    invariant start == if at == 0 { margin } else { places[at - 1].end() + gap }
    invariant every done, place in places {
      place.start == if done == 0 { margin } else { places[done - 1].end() + gap }
    }

    invariant are_apart(places, min(start, width))

    places.push(Place { start, width: column_width })
    start += column_width + gap
  }

  places
}

// The rule is that the widest column that may still narrow loses a cell, or the rightmost in a tie,
// until they all fit. Doing that cell by cell would be slow with many columns. It ends with them
// cut down to one cap, except that the leftmost of those that were cut have a cell more.
fn widths_within(ranges: [Range], room: Size) -> List<Size>? {
  claim (result is none) == (ranges.sum(range => range.least) > room)
  claim if result is some(found) { are_shares(found, ranges, room) }

  if total_under(ranges, 0) > room { return none }
  cap = highest_cap(ranges, room)
  var widths = List<Size>(), spare = room - total_under(ranges, cap)
  for at, range in ranges {
    invariant widths.size == at and spare >= 0
    invariant widths.sum() + sum_under(ranges[at..], cap) + spare == room
    invariant spare == 0 or widths.sum() == sum_under(ranges[..at], cap + 1)
    invariant every done in 0..at {
      widths[done] == ranges[done].width_under(cap + 1)
        or (spare == 0
          and every later in done..at { widths[later] == ranges[later].width_under(cap) })
    }

    width = range.width_under(if spare > 0 { cap + 1 } else { cap })
    spare -= width - range.width_under(cap)
    widths.push(width)
  }

  proof whole_room_cuts_none(ranges, room)
  widths
}

// Returns the highest cap, up to `room`, under which the columns fit in it.
fn highest_cap(ranges: [Range], room: Size) -> Size {
  proved require sum_under(ranges, 0) <= room

  claim sum_under(ranges, result) <= room
  claim result == room or sum_under(ranges, result + 1) > room

  var low: Size = 0, high = room
  while low < high {
    // They fit under `low`.
    invariant low <= high and sum_under(ranges, low) <= room

    // They fit under no cap that's above `high`.
    invariant high == room or sum_under(ranges, high + 1) > room

    middle = (low + high + 1) / 2
    if total_under(ranges, middle) <= room { low = middle } else { high = middle - 1 }
  }

  low
}

// Huge least widths can add up to more than an Int holds.
fn total_under(ranges: [Range], cap: Int) -> i128 {
  claim result == sum_under(ranges, cap)

  ranges.sum(range => i128(range.width_under(cap)))
}

// The terms in which the claims of `render` and `render_board` are written. None of this is
// compiled.
part of lettering

// Says whether a banner's rows show these letters, and its list has just the missing ones.
spec fn is_banner_of<Style: Owned + Copy>(
  found: Banner<Style>,
  letters: [Letter],
  spans: [Span<Style>],
  layout: Layout,
) -> Bool {
  wrap.plans_for(letters, layout.width, layout.wrap) is some(plans)
    and identical(wrap.shown_on(plans), wrap.shown(letters))
    and plans.all(planned => are_all_seen(planned.letters, columns_of(planned.letters)))
    and banner.shows(found.rows, plans, styles_of(spans), layout.width, layout.align, layout.indent)
    and lists_missing(found.missing, letters)
}

spec fn fits(letters: [Letter], layout: Layout) -> Bool {
  plans = wrap.plans_for(letters, layout.width, layout.wrap) else return false
  max_height = layout.height else return true
  height_of(plans) <= max_height
}

spec fn is_true_of(reason: NoFit, letters: [Letter], layout: Layout) -> Bool {
  match reason {
    :no_font => false
    :too_wide => wrap.is_too_wide(letters, layout.width, layout.wrap)
    :too_tall(height) => wrap.plans_for(letters, layout.width, layout.wrap) is some(plans)
      and height == height_of(plans)
      and layout.height is some(max_height)
      and height > max_height
  }
}

spec fn height_of(plans: [Plan]) -> Int { plans.sum(plan => plan.height()) }

// There are as many choices as the longest list of fonts has, and one if there are no spans.
spec fn is_choice<Style: Owned>(choice: Int, spans: [Span<Style>], fonts: [Font]) -> Bool {
  choice == 0
    or spans.any(
      span => 0 <= choice < if span.fonts.is_empty() { fonts.size } else { span.fonts.size }
    )
}

// Says whether a board's rows show these letters in its columns, and its list has just the missing
// ones.
spec fn is_board_of<Style: Owned + Copy>(
  found: Board<Style>,
  arranged: Arrangement<Style>?,
  letters: [EntryLetters],
  entries: [Entry<Style>],
  columns: [Column],
  layout: BoardLayout,
) -> Bool {
  arranged is some(arrangement)
    and arrangement.is_of(letters, entries, columns, layout)
    and found.columns == arrangement.places
    and board.shows(found.banner.rows, arrangement.blocks, layout.entry_gap)
    and lists_missing(
      found.banner.missing,
      letters.flat_map(entry => entry.flat_map(field => field)),
    )
}

spec fn Arrangement.is_of<Style: Owned + Copy>(
  self,
  letters: [EntryLetters],
  entries: [Entry<Style>],
  columns: [Column],
  layout: BoardLayout,
) -> Bool {
  @places.size == columns.size
    and column.are_apart(@places, layout.width)
    and @blocks.size == entries.size
    and every at, entry in entries {
      at < letters.size and are_blocks_of(@blocks[at], entry, letters[at], columns, @places)
    }
}

spec fn are_blocks_of<Style: Owned + Copy>(
  blocks: [Block<Style>],
  entry: [Field<Style>],
  letters: [FieldLetters],
  columns: [Column],
  places: [Place],
) -> Bool {
  blocks.size == entry.size and every at, block in blocks {
    at < min(letters.size, min(columns.size, places.size))
      and block.is_of(letters[at], styles_of(entry[at]), columns[at], places[at])
  }
}

spec fn board_fits<Style: Owned>(arranged: Arrangement<Style>?, layout: BoardLayout) -> Bool {
  arrangement = arranged else return false
  max_height = layout.height else return true
  board.rows_needed(arrangement.blocks, layout.entry_gap) <= max_height
}

spec fn is_true_of_board<Style: Owned>(
  reason: NoFit,
  arranged: Arrangement<Style>?,
  layout: BoardLayout,
) -> Bool {
  match reason {
    :no_font => false
    :too_wide => arranged is none
    :too_tall(height) => arranged is some(arrangement)
      and height == min(board.rows_needed(arrangement.blocks, layout.entry_gap), Int.max_value())
      and layout.height is some(max_height)
      and height > max_height
  }
}

proof fn heights_add_up(lines: [Line]) {
  decreases lines.size

  claim lines.sum(line => line.canvas.rows.size) == height_of(plans_in(lines))

  if lines.size > 0 { heights_add_up(lines[..lines.size - 1]) }
}

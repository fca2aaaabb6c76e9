// The terms in which `render`'s claims are written. None of this is compiled.
part of lettering

// Says whether a banner's rows show these letters, and its list has just the missing ones.
spec fn is_banner_of<Style: Owned + Copy>(
  found: Banner<Style>,
  letters: [Letter],
  spans: [Span<Style>],
  layout: Layout,
) -> Bool {
  wrap.plans_for(letters, layout.width, layout.wrap) is some(plans)
    and identical(wrap.shown_on(plans), wrap.shown(letters))
    and plans.all(planned => are_all_seen(planned.letters, columns_of(planned.letters)))
    and banner.shows(found.rows, plans, styles_of(spans), layout.width, layout.align)
    and lists_missing(found.missing, letters)
}

spec fn fits(letters: [Letter], layout: Layout) -> Bool {
  plans = wrap.plans_for(letters, layout.width, layout.wrap) else return false
  max_height = layout.height else return true
  height_of(plans) <= max_height
}

spec fn is_true_of(reason: NoFit, letters: [Letter], layout: Layout) -> Bool {
  match reason {
    :no_font => false
    :too_wide => wrap.is_too_wide(letters, layout.width, layout.wrap)
    :too_tall(height) => wrap.plans_for(letters, layout.width, layout.wrap) is some(plans)
      and height == height_of(plans)
      and layout.height is some(max_height)
      and height > max_height
  }
}

spec fn height_of(plans: [Plan]) -> Int { plans.sum(plan => plan.height()) }

// There are as many choices as the longest list of fonts has, and one if there are no spans.
spec fn is_choice<Style: Owned>(choice: Int, spans: [Span<Style>], fonts: [Font]) -> Bool {
  choice == 0
    or spans.any(
      span => 0 <= choice < if span.fonts.is_empty() { fonts.size } else { span.fonts.size }
    )
}

proof fn heights_add_up(lines: [Line]) {
  decreases lines.size

  claim lines.sum(line => line.canvas.rows.size) == height_of(plans_in(lines))

  if lines.size > 0 { heights_add_up(lines[..lines.size - 1]) }
}

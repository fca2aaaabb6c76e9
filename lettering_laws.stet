// What an indent must never do. None of this is compiled.
part of lettering

// The line that begins a banner or a field, or that follows a line break, is where it would be with
// no indent. It comes next after the lines of the text before it.
internal proof fn indent_moves_no_own_line(
  letters: [Letter],
  start: Int,
  width: Size,
  how: Wrap,
  align: Align,
  indent: Size,
) {
  require 0 <= start < letters.size, start == 0 or letters[start - 1].kind is :line_break

  claim if wrap.plans_for(letters, width, how) is some(plans) {
    wrap.plans_for(letters[..start], width, how) is some(above)
      and plans.get(above.size) is some(own)
      and banner.margin_of(own, width, align, indent) == banner.margin_of(own, width, align, 0)
  }

  wrap.own_line_is_not_continued(letters, start, width, how)
}

// A banner has the font that it would have with no indent.
internal proof fn indent_keeps_font<Style: Owned + Copy>(
  spans: [Span<Style>],
  fonts: [Font],
  layout: Layout,
) {
  claim if render(spans, fonts, layout) returns indented {
    if render(spans, fonts, Layout { ..layout, indent: 0 }) returns plain {
      indented.choice == plain.choice
    }
  }
}

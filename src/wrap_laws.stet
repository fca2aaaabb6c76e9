// What wrapping must never do to a text, proved of the lines that wrap_spec.stet calls for. None of
// this is compiled.
part of wrap

pub spec fn shown(letters: [Letter]) -> [Letter] {
  letters.filter(letter => letter.kind is :ordinary | :missing)
}

pub spec fn shown_on(plans: [Plan]) -> [Letter] { plans.flat_map(plan => shown(plan.letters)) }

// Returns the parts that have to stay on one line, which are words, or with `nowhere`, paragraphs.
pub spec fn pieces_of(letters: [Letter], wrap: Wrap) -> [List<Letter>] {
  if letters.is_empty() { return [] }
  end = letters.find_where(letter => separates(letter, wrap)) else return [letters]
  later = pieces_of(letters[end + 1..], wrap)
  if end == 0 { later } else { [letters[..end]] + later }
}

spec fn separates(letter: Letter, wrap: Wrap) -> Bool {
  letter.kind is :line_break or (letter.kind is :space and wrap is not :nowhere)
}

spec fn pieces_on(plans: [Plan], wrap: Wrap) -> [List<Letter>] {
  plans.flat_map(plan => pieces_of(plan.letters, wrap))
}

// Says whether some paragraph is to blame for a text that's too wide. Unless wrapping is off, one
// of only spaces never is.
pub spec fn is_too_wide(letters: [Letter], max_width: Int, wrap: Wrap) -> Bool {
  any paragraph in pieces_of(letters, :nowhere) {
    has_too_wide_part(paragraph, max_width, wrap)
      and (wrap is :nowhere or paragraph.any(letter => letter.kind is not :space))
  }
}

// Says whether some part of the text that can't be split is too wide even for a line of its own.
pub spec fn has_too_wide_part(letters: [Letter], max_width: Int, wrap: Wrap) -> Bool {
  any start in 0..letters.size {
    any end in start + 1..=letters.size { is_too_wide_at(letters, start, end, max_width, wrap) }
  }
}

spec fn is_too_wide_at(
  letters: [Letter],
  start: Int,
  end: Int,
  max_width: Int,
  wrap: Wrap,
) -> Bool {
  0 <= start < end <= letters.size
    and width_of(letters[start..end]) > max_width
    and (every at in start..end { letters[at].kind is not :line_break })
    and match wrap {
      :nowhere => true
      :anywhere => end == start + 1

      // It's within one word, which has spaces before it only at the start of a paragraph.
      :between_words => (every at in start + 1..end {
        letters[at].kind is not :space or letters[at - 1].kind is :space
      })
        and (letters[start].kind is not :space
          or start == 0
          or letters[start - 1].kind is :line_break)
    }
}

proof fn pieces_stay_whole(letters: [Letter], max_width: Int, wrap: Wrap) {
  require wrap is not :anywhere
  decreases letters.size

  claim if plans_for(letters, max_width, wrap) is some(plans) {
    identical(pieces_on(plans, wrap), pieces_of(letters, wrap))
  }

  if letters.size > 0 {
    end = letters.find_where(letter => letter.kind is :line_break) else letters.size
    next = min(end + 1, letters.size)
    if loses_its_spaces(letters[..end], max_width, wrap) {
      pieces_around_gap(letters[..end], 0, end, wrap)
    } else {
      paragraph_pieces_stay_whole(letters[..end], max_width, wrap, false)
    }

    pieces_stay_whole(letters[next..], max_width, wrap)

    // No piece spans the line break, so the first paragraph's pieces and the rest's make them all.
    pieces_around_gap(letters, end, next, wrap)
  }
}

proof fn paragraph_pieces_stay_whole(
  letters: [Letter],
  max_width: Int,
  wrap: Wrap,
  is_continued: Bool,
) {
  require wrap is not :anywhere
  decreases letters.size

  claim if paragraph_plans(letters, max_width, wrap, is_continued) is some(plans) {
    identical(pieces_on(plans, wrap), pieces_of(letters, wrap))
  }

  if line_end(letters, max_width, wrap) is some(end) {
    next = next_start(letters, end)
    paragraph_pieces_stay_whole(letters[next..], max_width, wrap, true)
    pieces_around_gap(letters, end, next, wrap)
  }
}

proof fn pieces_around_gap(letters: [Letter], end: Int, next: Int, wrap: Wrap) {
  require 0 <= end <= next <= letters.size, end < next or end == letters.size
  require every at in end..next { separates(letters[at], wrap) }
  decreases next - end

  claim identical(
    pieces_of(letters, wrap),
    pieces_of(letters[..end], wrap) + pieces_of(letters[next..], wrap),
  )

  if end < letters.size {
    pieces_around_separator(letters, end, wrap)
    if end + 1 < next {
      pieces_around_gap(letters[end + 1..], 0, next - end - 1, wrap)
    }
  }
}

proof fn pieces_around_separator(letters: [Letter], at: Int, wrap: Wrap) {
  require 0 <= at < letters.size, separates(letters[at], wrap)
  decreases at

  claim identical(
    pieces_of(letters, wrap),
    pieces_of(letters[..at], wrap) + pieces_of(letters[at + 1..], wrap),
  )

  first = letters.find_where(letter => separates(letter, wrap)) else at
  if first < at {
    pieces_around_separator(letters[first + 1..], at - first - 1, wrap)
  }
}

proof fn only_too_wide_is_refused(letters: [Letter], max_width: Int, wrap: Wrap) {
  decreases letters.size

  claim if plans_for(letters, max_width, wrap) is none { is_too_wide(letters, max_width, wrap) }

  if letters.size > 0 {
    end = letters.find_where(letter => letter.kind is :line_break) else letters.size
    next = min(end + 1, letters.size)
    only_too_wide_paragraph_is_refused(letters[..end], max_width, wrap, false)
    only_too_wide_is_refused(letters[next..], max_width, wrap)
  }
}

proof fn only_too_wide_paragraph_is_refused(
  letters: [Letter],
  max_width: Int,
  wrap: Wrap,
  is_continued: Bool,
) {
  require every letter in letters { letter.kind is not :line_break }
  decreases letters.size

  claim if paragraph_plans(letters, max_width, wrap, is_continued) is none {
    has_too_wide_part(letters, max_width, wrap)
  }

  if line_end(letters, max_width, wrap) is some(end) {
    next = next_start(letters, end)
    only_too_wide_paragraph_is_refused(letters[next..], max_width, wrap, true)
    too_wide_within(letters, next, letters.size, max_width, wrap)
  } else {
    if letters.size > 0 {
      // No line fits, so the shortest one that's allowed is too wide.
      end = 1
        + (range_list(1, letters.size)
            .find_where(end => 0 < end < letters.size and may_end(letters, end, wrap))
          else letters.size - 1)
      prove every at in 1..end {
        range_list(1, letters.size)[at - 1] == at and not may_end(letters, at, wrap)
      }

      prove not is_line(letters, end, max_width, wrap)
    }
  }
}

pub proof fn too_wide_within(letters: [Letter], from: Int, to: Int, max_width: Int, wrap: Wrap) {
  require 0 <= from <= to <= letters.size
  require wrap is not :between_words
    or from == 0
    or from == to
    or letters[from - 1].kind is :line_break
    or letters[from].kind is not :space

  claim if has_too_wide_part(letters[from..to], max_width, wrap) {
    has_too_wide_part(letters, max_width, wrap)
  }
}

// The line that begins the text, or that follows one of its line breaks, is never a continued one.
pub proof fn own_line_is_not_continued(letters: [Letter], start: Int, max_width: Int, wrap: Wrap) {
  require 0 <= start < letters.size, start == 0 or letters[start - 1].kind is :line_break
  decreases letters.size

  claim if plans_for(letters, max_width, wrap) is some(plans) {
    plans_for(letters[..start], max_width, wrap) is some(above)
      and plans.get(above.size) is some(own)
      and not own.is_continued
  }

  if start > 0 {
    next = 1 + (letters.find_where(letter => letter.kind is :line_break) else letters.size)
    own_line_is_not_continued(letters[next..], start - next, max_width, wrap)
  }
}

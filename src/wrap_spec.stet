// Says where a text's lines belong. It's written to be plainly right, and the code is proved to
// agree with it. None of this is compiled.
part of wrap

// Returns what belongs on each line, or none if the text is too wide.
pub spec fn plans_for(letters: [Letter], max_width: Int, wrap: Wrap) -> [Plan]? {
  decreases letters.size

  if letters.is_empty() { return [] }
  end = letters.find_where(letter => letter.kind is :line_break) else letters.size
  first = if end == 0 or loses_its_spaces(letters[..end], max_width, wrap) {
    [empty_plan(letters[0].font)]
  } else {
    try paragraph_plans(letters[..end], max_width, wrap, false)
  }

  followed_by(first, plans_for(letters[min(end + 1, letters.size)..], max_width, wrap))
}

// A paragraph of only spaces becomes an empty line if they don't fit, unless wrapping is off.
spec fn loses_its_spaces(paragraph: [Letter], max_width: Int, wrap: Wrap) -> Bool {
  wrap is not :nowhere
    and (every letter in paragraph { letter.kind is :space })
    and width_of(paragraph) > max_width
}

// Every line of a paragraph but its first is continued. `is_continued` says whether these letters
// are what's left of one after it has wrapped.
spec fn paragraph_plans(
  letters: [Letter],
  max_width: Int,
  wrap: Wrap,
  is_continued: Bool,
) -> [Plan]? {
  decreases letters.size

  if letters.is_empty() { return [] }
  end = try line_end(letters, max_width, wrap)
  followed_by(
    [Plan { ..plan_of(letters[..end]), is_continued }],
    paragraph_plans(letters[next_start(letters, end)..], max_width, wrap, true),
  )
}

// Each line takes as many whole words as fit. Only if none does may it take a part of one.
spec fn line_end(letters: [Letter], max_width: Int, wrap: Wrap) -> Int? {
  claim if result is some(end) { 0 < end <= letters.size }

  most_that_fit(
    letters,
    max_width,
    if wrap is :nowhere { :nowhere } else { :between_words },
    letters.size,
  ) else most_that_fit(letters, max_width, wrap, letters.size)
}

// Returns the most letters, up to `limit`, that fit on a line and that it may end after.
spec fn most_that_fit(letters: [Letter], max_width: Int, wrap: Wrap, limit: Int) -> Int? {
  require limit <= letters.size
  decreases limit
  claim if result is some(end) { 0 < end <= limit and is_line(letters, end, max_width, wrap) }
  claim every end in (result else 0) + 1..limit + 1 { not is_line(letters, end, max_width, wrap) }

  if limit <= 0 { return none }
  if is_line(letters, limit, max_width, wrap) {
    limit
  } else {
    most_that_fit(letters, max_width, wrap, limit - 1)
  }
}

spec fn is_line(letters: [Letter], end: Int, max_width: Int, wrap: Wrap) -> Bool {
  0 < end <= letters.size and may_end(letters, end, wrap) and width_of(letters[..end]) <= max_width
}

spec fn may_end(letters: [Letter], end: Int, wrap: Wrap) -> Bool {
  require 0 < end <= letters.size

  end == letters.size or match wrap {
    :nowhere => false
    :between_words => letters[end - 1].kind is not :space and letters[end].kind is :space
    :anywhere => true
  }
}

// A break takes the place of the spaces after a word, and of no others.
spec fn next_start(letters: [Letter], end: Int) -> Int {
  require 0 < end <= letters.size
  claim end <= result <= letters.size

  if letters[end - 1].kind is :space { return end }
  end + (letters[end..].find_where(letter => letter.kind is not :space) else letters.size - end)
}

spec fn followed_by(first: [Plan], rest: [Plan]?) -> [Plan]? { first + try rest }

spec fn is_as_planned(found: List<Line>?, plans: [Plan]?) -> Bool {
  lines = found else return plans is none
  plans is some(planned) and identical(plans_in(lines), planned)
}

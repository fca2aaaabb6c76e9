test "plain blanks around a glyph are left out, and those inside it are kept" {
  glyph = try Glyph.from_rows([
    [:blank, :blank, :stroke('a'), :blank, :protected, :blank],
    [],
    [:blank, :stroke('b')],
  ])

  expect glyph.width == 4 and glyph.spacing is :ordinary
  expect glyph.strips == [
    Strip { offset: 1, ink: [:stroke('a'), :blank, :protected] },
    Strip { offset: 0, ink: [] },
    Strip { offset: 0, ink: [:stroke('b')] },
  ]
}

expect Glyph.from_rows([[:blank], []]) is none

fn spacing(rows: [List<Ink>], is_space: Bool) -> Spacing? {
  Glyph.from_rows(rows, is_space)?.spacing
}

test spacing {
  [[:stroke('a')], []], false          => :ordinary
  [[:protected]], false                => :apart
  [[:protected], [:protected]], true   => :sliding_space
  [[:protected], [:blank]], true       => :apart
  [[:protected], [:stroke('.')]], true => :apart
}

test "a glyph keeps all of its ink in place" (rows: List<List<Ink>>) {
  var drawn = List<(Int, Int, Ink)>(), kept = List<(Int, Int, Ink)>()
  for y, row in rows {
    for x, ink in row {
      if ink is not :blank { drawn.push((x, y, ink)) }
    }
  }

  glyph = Glyph.from_rows(rows) else {
    expect drawn.is_empty()
    return
  }

  margin = try drawn.map(cell => cell.0).min()
  for y, strip in glyph.strips {
    for x, ink in strip.ink {
      if ink is not :blank { kept.push((margin + strip.offset + x, y, ink)) }
    }
  }

  expect kept == drawn
  expect drawn.map(cell => cell.0).max() == margin + glyph.width - 1
}

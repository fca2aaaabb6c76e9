test "plain blanks around a glyph are left out, and those inside it are kept" {
  glyph = try Glyph.from_rows([
    [:blank, :blank, :stroke('a'), :blank, :protected, :blank],
    [],
    [:blank, :stroke('b')],
  ])

  expect glyph.width == 4 and not glyph.stands_apart
  expect glyph.strips == [
    Strip { indent: 1, ink: [:stroke('a'), :blank, :protected] },
    Strip { indent: 0, ink: [] },
    Strip { indent: 0, ink: [:stroke('b')] },
  ]
}

expect Glyph.from_rows([[:blank], []]) is none
expect Glyph.from_rows([[:protected]])?.stands_apart == true

test "a glyph keeps all of its ink in place" (rows: List<List<Ink>>) {
  var drawn = List<(Int, Int, Ink)>(), kept = List<(Int, Int, Ink)>()
  for y, row in rows {
    for x, ink in row {
      if ink is not :blank { drawn.push((x, y, ink)) }
    }
  }

  glyph = Glyph.from_rows(rows) else {
    expect drawn.is_empty()
    return
  }

  margin = try drawn.map(cell => cell.0).min()
  for y, strip in glyph.strips {
    for x, ink in strip.ink {
      if ink is not :blank { kept.push((margin + strip.indent + x, y, ink)) }
    }
  }

  expect kept == drawn
  expect drawn.map(cell => cell.0).max() == margin + glyph.width - 1
}

test is_stroke {
  '|'        => true
  '█'        => true
  '\u{e0b0}' => true  // Icon fonts use private characters.
  ' '        => false
  '\u{a0}'   => false
  '\u{2800}' => false
  '\u{2801}' => true
  '\t'       => false
  '\u{1b}'   => false
  '\u{301}'  => false
  '\u{ad}'   => false
  '\u{202e}' => false
  '漢'       => false
}

// Lists all that a rule merges in printable ASCII, each as the left, the right and the result.
fn merges(rule: Rule) -> Text {
  var found = List<Text>()
  for left in u8('!')..='~' {
    for right in u8('!')..='~' {
      if merge([rule], Char(left), Char(right)) is some(merged) {
        found.push("{Char(left)}{Char(right)}{merged}")
      }
    }
  }

  found.join(" ")
}

expect merges(:cross) == `/\| ><X \/Y`
expect merges(:opposite) == `()| )(| []| ][| {}| }{|`
expect merges(:pair('a', 'b', '+')) == "ab+"
expect merges(:equal).words().map(word => word.count(word[..1])) == List.filled(94, 3)

expect merges(:underscore)
  == `(_( )_) /_/ <_< >_> [_[ \_\ ]_] _(( _)) _// _<< _>> _[[ _\\ _]] ` + `_{{ _|| _}} {_{ |_| }_}`

test "the later class of the hierarchy wins from either side" {
  classes = [`|`, `/\`, `[]`, `{}`, `()`, `<>`]
  high = each(0..6)
  low = each(0..=high)
  for strong in classes[high].chars {
    expect merge([:hierarchy], strong, '_') is none
    for weak in classes[low].chars {
      expected: Char? = if low == high { none } else { strong }
      expect merge([:hierarchy], weak, strong) == expected
      expect merge([:hierarchy], strong, weak) == expected
    }
  }
}

test "the first rule that covers two strokes decides" {
  expect merge([:pair('|', '|', '‖'), :equal], '|', '|') == '‖'
  expect merge([:equal, :pair('|', '|', '‖')], '|', '|') == '|'
  expect merge([:cross, :overwrite], 'a', 'b') == 'b'
}

expect merge([], '|', '|') is none
expect merge(classic, 'a', 'b') is none

// Says which characters may share a cell where two letters meet, and what that cell then shows.
import unicode

// A visible character of a letter. It takes exactly one column, so a row of n cells is n columns
// wide, and a font can't send commands to the terminal.
pub type Stroke = Char where is_stroke(it)

// Braille art uses this for its blanks, though Unicode doesn't call it a space.
pub const braille_blank: Char = '\u{2800}'

pub fn is_stroke(char: Char) -> Bool {
  unicode.char_width(char) == 1
    and not char.is_space()
    and char != braille_blank
    and not char.is_unsafe_to_print()
    and not unicode.is_default_ignorable(char)
}

pub type Rule =
  // Two of the same character become one.
  | equal
  // An underscore gives way to any of | / \ [ ] { } ( ) < >.
  | underscore
  // Of the classes | then /\ then [] then {} then () then <>, an earlier gives way to a later.
  | hierarchy
  // Opposite brackets, braces or parentheses become |.
  | opposite
  // /\ becomes |, \/ becomes Y, and >< becomes X.
  | cross
  // Any stroke gives way to the later letter's.
  | overwrite
  // The first character, on the left, and the second, on the right, become the third.
  | pair(Stroke, Stroke, Stroke)

// The rules that most line-art fonts are drawn for.
pub const classic: List<Rule> = [:equal, :underscore, :hierarchy, :opposite, :cross]

// Returns what two strokes become under the first rule that covers them, or none if no rule does.
pub fn merge(rules: [Rule], left: Stroke, right: Stroke) -> Stroke? {
  claim (result is none) == rules.all(rule => rule.apply(left, right) is none)
  claim if rules.first_where(rule => rule.apply(left, right) is not none) is some(first) {
    result == first.apply(left, right)
  }

  for rule in rules {
    if rule.apply(left, right) is some(merged) { return merged }
  }

  none
}

fn Rule.apply(self, left: Stroke, right: Stroke) -> Stroke? {
  match self {
    :equal => if left == right { left } else { none }
    :underscore => {
      if left == '_' and rank(right) is not none { return right }
      if right == '_' and rank(left) is not none { left } else { none }
    }
    :hierarchy => {
      left_rank = try rank(left)
      right_rank = try rank(right)
      if left_rank == right_rank { none } else if left_rank > right_rank { left } else { right }
    }
    :opposite => if are_opposite(left, right) or are_opposite(right, left) { '|' } else { none }
    :cross => crossed(left, right)
    :overwrite => right
    :pair(first, second, merged) => if left == first and right == second { merged } else { none }
  }
}

table rank(char: Char) -> Int? {
  '|'         => 1
  '/' or '\\' => 2
  '[' or ']'  => 3
  '{' or '}'  => 4
  '(' or ')'  => 5
  '<' or '>'  => 6
  else        => none
}

fn are_opposite(opening: Char, closing: Char) -> Bool {
  (opening, closing) is ('[', ']') | ('{', '}') | ('(', ')')
}

table crossed(left: Char, right: Char) -> Stroke? {
  '/'  | '\\' => '|'
  '\\' | '/'  => 'Y'
  '>'  | '<'  => 'X'
  _    | _    => none
}

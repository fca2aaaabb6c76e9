// Builds large terminal banners from fonts of multiline letters.

pub module

import ./src/font
import ./src/rules

pub type Font = font.Font
pub type Ascent = font.Ascent
pub type BadLetter = font.BadLetter
pub type LetterProblem = font.LetterProblem
pub type Stroke = rules.Stroke
pub type Rule = rules.Rule

// The rules that most line-art fonts are drawn for.
pub const classic_rules: List<Rule> = rules.classic

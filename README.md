# lettering
This Stet package draws large letters in a terminal, for titles, clocks and status boards. You give
it fonts and styled text. It slides the letters together as far as the font's merging rules allow,
sets them on one baseline, and wraps between words. You get back rows of styled characters, in the
first of your fonts that fits. The package prints nothing itself.

```
   ___   _____       _   _ _____
  |_  | |  _  |  _  | | | |___  |
    | | | | | | |_| | |_| |  / /┌─┐┌┬┐
   _| |_| |_| |  _  |___  | / / ├─┘│││
  |_____|_____| |_|     |_|/_/  ╵  ╵ ╵
```

Add it to your program with `stet add PATH/TO/THIS/FOLDER local/lettering`. To see it in color, run
`stet run demo/main.stet` in this folder. demo/fonts.stet has three fonts that you can start from.

## Drawing a banner
Make a font, and pass it to `render` with your text. The text is a list of spans, each of which has
one style. A style is a value of any type that you like, or `()` if you need none.

```stet
import local/lettering { Font, Layout, Span }

type Color = red | green

fn main() {
  var font = Font.new("sticks", ascent: 3, rules: lettering.classic_rules)
  font.add("L", ["|", "|", "|___"])
  font.add("T", ["-----", "  |", "  |"])

  spans = [Span { text: "L", style: Color.red }, Span { text: "TL", style: Color.green }]
  banner = lettering.render(spans, [font], Layout { width: 80 })
  Console.print(banner.text())
  for missing in banner.missing { Log.line("{missing.font} has no {missing.letter}") }
}
```
```text
|-----|
|  |  |
|__|  |___
```

`render(spans, fonts, layout)` tries the fonts in order. If none fits, it fails with a `NoFit`,
which gives the last one's reason. To mix fonts, give a span its own `fonts`. Each try moves every
span on to its next font, and a span that runs out stays with its last.

The `Layout` says how much room there is, and how to use it.
- `width` is the most cells that a row may have, and `height` is the most rows, if there's a limit.
- `wrap` is `:between_words` by default. `:anywhere` also splits a word that's wider than a line,
  and `:nowhere` turns wrapping off. A `\n` always starts a line.
- `align` is `:left` by default, or else `:center` or `:right`, within the width.
- `indent` moves a left-aligned line that many cells to the right if it's a continued one, which
  means that it starts because the text wrapped. It's 0 by default. **A line that has no room for
  the whole indent moves only as far as it can.**

The `Banner` holds the result.
- `rows` has each cell's `char` and `style`. Margins, indents, gaps and other plain blanks have no
  style, and rows aren't padded on the right.
- `text()` returns the rows as plain text, and `runs()` returns them as runs of one style, for
  printing in color. `width()` returns the width of the widest row.
- `choice` says which try fit, counting from 0.
- `missing` lists each letter that a font lacked. Such a letter is drawn with a substitute, which is
  the font's U+FFFD, or else its `?`, or else a column of `?`.

## Drawing a board
A board sets out many texts in columns. It's a list of entries, from top to bottom. An `Entry` has a
`Field` for each column, and a field is a list of spans. This example's font has only one row, to
keep it short.

```stet
import local/lettering { BoardLayout, Column, Entry, Font, Span }

fn entry(texts: [Str]) -> Entry<()> { texts.map(text => [Span { text, style: () }]) }

fn main() {
  var font = Font.new("plain", ascent: 1)
  for char in "ABCDEFGHIJKLMNOPQRSTUVWXYZ0123456789".chars { font.add("{char}", ["{char}"]) }

  entries = [entry(["API", "UP", "7"]), entry(["MAIL QUEUE", "DOWN", "120"])]
  columns = [Column { indent: 2 }, Column { align: :center }, Column { align: :right }]
  board = lettering.render_board(entries, columns, [font], BoardLayout { width: 18 })
  Console.print(board.banner.text())
}
```
```text
API       UP     7
MAIL     DOWN  120
  QUEUE
```

Each column starts as wide as its longest line. While the board is too wide, the widest column that
can still narrow loses a cell, or the rightmost in a tie. A field is then drawn in its column as a
banner would be. The first lines of an entry's fields share a baseline, and are as high and as deep
as their fonts. The same goes for their later lines.

The whole board uses the first choice of font that fits, and fails with a `NoFit` if none does. An
entry may leave out its last fields, and one with no text takes no rows and no gap. If an entry has
more fields than there are columns, the board fails with `TooManyFields` before anything else, and
that has the position of the first such entry.

- A `Column` has an `align`, a `wrap` and an `indent`, which work as a banner's do within the
  column. An indent never widens it. It's never narrower than its `least_width`, which is 0 by
  default, so a changing count needn't move its neighbors.
- The `BoardLayout` has a `width` and a `height`, and the gaps count toward both. Its `align` places
  the columns as one block, and is `:left` by default. There are `column_gap` cells between columns,
  2 by default, and `entry_gap` rows between entries, 0 by default.
- The `Board` has the whole picture as an ordinary `banner`, whose `missing` is in order of entry
  and then field. Its `columns` give each column's `start` and `width`, so you can add headings.

## Fonts
`Font.new(name, ascent, descent, rules, protected_blank)` makes a font. `ascent` counts its rows
down to the baseline, and `descent` counts those below it. `add(letter, rows)` draws a letter, or
replaces it. That fails, and leaves the font as it was, if the name isn't one letter, if the rows
are empty or of the wrong height, or if they have a character that isn't visible and one cell wide.

In a row, a space is a plain blank, which neighbors may slide into. `$` is a protected blank, which
they may not, and any other character is a stroke. With `protected_blank: ' '` and no rules, every
letter keeps its whole width, so a clock's digits hold still.

To read a FIGlet font, import `local/lettering/figlet` and call `figlet.parse(name, bytes)`. A
letter that can't be drawn, such as one with a tab or a wide character, is left out.

### Merging rules
With no rules, letters slide until they touch. They overlap by one more column if every pair of
strokes that would meet has a rule, unless that would leave nothing to be seen of a narrow letter.
The first rule that covers a pair decides. `classic_rules` has the first five of these.

| Rule | What it does |
|-|-|
| `:equal` | Two of the same character become one. |
| `:underscore` | `_` gives way to any of `\|/\[]{}()<>`. |
| `:hierarchy` | Of `\|`, `/\`, `[]`, `{}`, `()` and `<>`, an earlier class gives way to a later. |
| `:opposite` | Opposite brackets, braces or parentheses become `\|`. |
| `:cross` | `/\` becomes `\|`, `\/` becomes `Y`, and `><` becomes `X`. |
| `:overwrite` | Any stroke gives way to the later letter's. |
| `:pair('┤', '├', '┼')` | Your own left and right characters become the third. |

Strokes of two fonts merge only if both fonts' rules give the same character. A merged cell has the
style of the letter whose stroke shows, or of the later letter if both or neither do.

### Spaces and unseen characters
White space slides as a letter does if it has no strokes, and has a protected blank in every row of
its font. That keeps a slanted font's words close. It still shares no column with a neighbor whose
font is higher or deeper than its own. Other white space shares no column with any neighbor, and nor
does a substitute.

White space that a font lacks, such as a tab, is drawn as its space, and isn't reported. In a
letter's rows, the blank Braille pattern, U+2800, means just what a space does, unless you make it
the protected blank.

A banner or a board is just what it would be without U+200B, U+200E, U+200F, U+2060 and U+FEFF, even
if the font has drawings for them. So a line doesn't wrap at a zero-width space. If a font lacks a
letter that ends with the variation selector U+FE0E or U+FE0F, but has it without that character,
that drawing is used and nothing is reported. Only these seven characters are treated so. Any other,
such as a soft hyphen, is a letter or a part of one, which a font may lack.

## Limits
- A missing letter doesn't make the next font be tried. A font that has none of your letters is
  still used if its substitutes fit, so look at `missing`.
- `choice` counts tries, so it may be past the end of `fonts` if a span has more of its own.
- Each line takes all the words that fit, and the height plays no part in a column's width. So a
  font may be refused as too tall, though other line breaks or other widths would have saved rows.
- Margins, gaps and the room in a column are made of cells, so huge ones can run out of memory
  unless the `width` or the `height` refuses them. Use `:left` with a huge width.
- Only read FIGlet fonts that you trust, since a small file can be made to take a lot of memory.
- A FIGlet font's print direction is ignored, so text is always drawn from left to right.
- A FIGlet header's count of comments is trusted, and the first 102 letters go by position, so a
  faulty file can draw the wrong letters. Whether a file was cut off is a guess.
- Each line of a FIGlet file is read as UTF-8 if it's valid, and otherwise as Latin-1. So a Latin-1
  line that happens to be valid UTF-8 is misread, and its `Ã©` becomes `é`.

## What's proved
These hold for every call that returns, provided that the first five jobs in the next section are
right. *Ink* means strokes and protected blanks. `stet prove --list-claims` lists the exact claims.

- `Font.add` draws a letter just as your rows say, and the font's other letters stay as they were.
  It refuses a letter only for the reasons above.
- No row has more cells than the width, and there are no more rows than the height.
- Every letter but a space or a line break is drawn, in order, in its span's font. One that the font
  lacks gets a visible substitute, and `missing` lists just those. White space and variation
  selectors are the exceptions that are described above.
- Two letters' ink shares a cell only where both fonts' rules merge two strokes. All other ink is
  shown as it was drawn, in its letter's style. None is added, and no letter is merged away.
- Letters slide as far left as the rules allow, and share a baseline. Lines are aligned and indented
  as described above, and an indent changes neither a banner's font nor where it wraps.
- Each line takes as many whole words as fit, and only `:anywhere` splits one. Spaces are dropped
  only after a line's last word, or from a line of only spaces that doesn't fit.
- You get the first font that fits. One is passed over only if a part that can't be split is too
  wide for a line of its own, if a board's columns are too wide at their narrowest, or if the
  wrapped text is too tall.
- Each field of a board is drawn as a banner would be, wholly inside its own column. The columns
  share no cell, are where `columns` says, and lose just enough cells to fit, widest first.

That a column never narrows too far for its fields is checked on every call.

## What's only tested
The proofs rely on the first five of these, so a mistake in one could still give a wrong banner.
- FIGlet fonts are read correctly. That was tried on handwritten and generated files, and not on
  published fonts.
- Each rule covers the right pairs of strokes, and makes the right character of them.
- A text loses its invisible characters, and is split into the right letters, spaces and breaks.
- A font picks the right substitute, and starts with the right shapes for that and for its space.
- The right characters count as strokes. That each stroke is one of them is checked on every call of
  `Font.add`.
- `text()`, `runs()` and `width()` agree with the rows, `missing` is in order, and `Font.add` gives
  the right reason.
- A column can narrow to just the least width at which its fields would fit as banners. It may stop
  sooner in a rare font, whose sliding space makes the next word narrower than it is alone.
- An entry has rows just if it has text.
- Indents change neither a board's font and columns, nor whether and why it fails.
- Calls don't panic, and their time grows in step with the text.

## Working on the package
Run `stet prove --thorough`, and then `stet test --thorough --scripts`. NOTES.md has the rules that
must always hold, and the smaller ones that this page leaves out.

The code is proved to agree with plain definitions, which are in src/plan.stet and in the files
whose names end with `_spec`. tests/agreement.tests also compares whole banners and boards with the
slow models in tests/model.tests and tests/board_model.tests, on generated fonts and texts. Keep the
definitions and the models apart from the code, however alike they look, or one slip could change
both. The scripts in test/ run this page's examples, time large inputs, and check that a program
which imports the package can prove claims of its own from these.

# lettering
A Stet package that builds large terminal banners. You supply fonts and styled text. It slides each
letter as close to the others as the font's merging rules allow, sets different fonts on one
baseline, wraps between words, and returns rows of styled characters in the first font that fits.
It can also set out a whole status board in columns.

```
   ___   _____       _   _ _____
  |_  | |  _  |  _  | | | |___  |
    | | | | | | |_| | |_| |  / /┌─┐┌┬┐
   _| |_| |_| |  _  |___  | / / ├─┘│││
  |_____|_____| |_|     |_|/_/  ╵  ╵ ╵
```

## Using it
Add it to your program with `stet add PATH/TO/THIS/FOLDER local/lettering`.

```stet
import local/lettering { Font, Layout, Span }

type Color = red | green

fn main() {
  var font = Font.new("sticks", ascent: 3, rules: lettering.classic_rules)
  font.add("L", ["|", "|", "|___"])
  font.add("T", ["-----", "  |", "  |"])

  spans = [Span { text: "L", style: Color.red }, Span { text: "TL", style: Color.green }]
  banner = lettering.render(spans, [font], Layout { width: 80 })
  Console.print(banner.text())
  for missing in banner.missing { Log.line("{missing.font} has no {missing.letter}") }
}
```
```
|-----|
|  |  |
|__|  |___
```

A style is a value of any type you like, or `()` for none, and the package prints nothing itself.
demo/main.stet prints a banner and a board in color, with three fonts that you can start from in
demo/fonts.stet. Build it with `stet build demo/main.stet -o tmp/demo`, and run `tmp/demo`.

### Fonts
`Font.new(name, ascent, descent, rules, protected_blank)` makes a font, and `add(letter, rows)` draws
a letter in it. `ascent` counts the rows down to the baseline, and `descent` those below it. In a
row, a space is a blank that neighbors may slide into, and `$` is a protected blank, which they may
not. With `protected_blank: ' '` and no rules, every letter keeps its whole width, so a clock's
digits hold still. The blank Braille pattern, U+2800, means just what a space does in a row, unless
you make it the protected blank.

A space slides as a letter does if it has no strokes, and has a protected blank in every row of its
font. The next letter then slides up to those blanks, so a slanted font's words stay close. The same
goes for other white space. Such a space still shares no column with a substitute, or with a
neighbor whose font is higher or deeper than its own. Any other space shares none at all.

To read a FIGlet font, import `local/lettering/figlet` and call `figlet.parse(name, bytes)`. A
letter that can't be drawn, such as one with a tab or a wide character, is left out. Only read fonts
that you trust, since a small file can be made to take a lot of memory.

Each line of the file is read by itself, as UTF-8 if it's valid and otherwise as Latin-1. So a
Latin-1 line that happens to be valid UTF-8 is read as UTF-8, and its `Ã©` becomes `é`.

With no rules, letters slide until they touch. They overlap by one more column if every pair of
strokes that would meet has a rule, unless that would leave nothing to be seen of a narrow letter.
The first rule that covers a pair decides.

| Rule | What merges |
|-|-|
| `:equal` | Two of the same character become one. |
| `:underscore` | `_` gives way to any of `\|/\[]{}()<>`. |
| `:hierarchy` | Of `\|`, `/\`, `[]`, `{}`, `()` and `<>`, an earlier class gives way to a later. |
| `:opposite` | Opposite brackets, braces or parentheses become `\|`. |
| `:cross` | `/\` becomes `\|`, `\/` becomes `Y`, and `><` becomes `X`. |
| `:overwrite` | Any stroke gives way to the later letter's. |
| `:pair('┤', '├', '┼')` | Your own left and right characters become the third. |

`classic_rules` has the first five.

### Rendering
`render(spans, fonts, layout)` tries the fonts in order, and fails with a `NoFit` if none fits. To
mix fonts, give a span its own `fonts`. Each try moves every span on to its next font, and a span
that runs out stays with its last.

| In the `Layout` | Meaning |
|-|-|
| `width` | The most columns that a row may have. |
| `height` | The most rows, if there's a limit. |
| `wrap` | `:between_words` (the default), `:nowhere`, or `:anywhere`, which also splits a word that's wider than a line. `\n` always starts a line. |
| `align` | `:left` (the default), `:center` or `:right`, within `width`. The margin is made of cells, so use `:left` with a huge width. |
| `indent` | How many cells further right a left-aligned line starts if it's a continued one. It's 0 by default. |

A continued line is one that starts because the text wrapped, between words or within one. The first
line isn't one, and nor is a line after a `\n`. The indent is made of blanks with no style, and has
no effect on text that's centered or right-aligned. It only moves lines, so the font and the
wrapping are the same as without it. **A line that has no room for the whole indent moves only as
far as it can,** and one that fills the width doesn't move.

| In the `Banner` | Meaning |
|-|-|
| `rows` | Each cell's `char` and `style`. An unprotected blank has no style, and rows aren't padded on the right. |
| `runs()`, `text()` | The rows as runs of one style, or as plain text. |
| `width()` | The width of the widest row. |
| `choice` | Which of the preferred fonts was used, from 0. |
| `missing` | Each letter that a font lacked. It's drawn as the font's U+FFFD, or else its `?`, or else a column of `?`. |

The invisible characters U+200B, U+200E, U+200F, U+2060 and U+FEFF aren't letters. A banner or a
board is just what it would be without them, even if the font has drawings for them. So a line
doesn't wrap at a zero-width space. If a font lacks a letter that ends with the variation selector
U+FE0E or U+FE0F, but draws it without that last character, that drawing is used and nothing is
reported. Only these seven characters are treated so. Another invisible one, such as a soft hyphen,
is a letter or a part of one, which a font may lack.

### Boards
`render_board(entries, columns, fonts, layout)` sets out entries from top to bottom. An `Entry` is a
list of fields, one for each column, and a `Field` is a list of spans.

```stet
import local/lettering { BoardLayout, Column, Entry, Font, Span }

fn entry(texts: [Str]) -> Entry<()> { texts.map(text => [Span { text, style: () }]) }

fn print_board(fonts: [Font]) {
  entries = [entry(["API", "UP", "7"]), entry(["MAIL QUEUE", "DOWN", "120"])]
  columns = [Column { indent: 2 }, Column { align: :center }, Column { align: :right }]
  board = lettering.render_board(entries, columns, fonts, BoardLayout { width: 44 })
  Console.print(board.banner.text())
}
```
With the demo's capitals, that prints:
```
┌─┐┌─┐╷                 ╷ ╷┌─┐           ╶─┐
├─┤├─┘│                 │ │├─┘             │
╵ ╵╵  ╵                 └─┘╵               ╵
┌┬┐┌─┐╷╷             ┌─╮┌─┐╷ ╷┌┐╷  ╶┐ ╶─╮╭─╮
│││├─┤││             │ ││ │││││││   │ ╭─╯│ │
╵ ╵╵ ╵╵└─╴           └─╯└─┘└┴┘╵└┘  ╶┴╴└─╴╰─╯
  ┌─┐╷ ╷┌─╴╷ ╷┌─╴
  │╷││ │├╴ │ │├╴
  └┼┘└─┘└─╴└─┘└─╴
```

Each column starts as wide as its longest line. While the board is too wide, the widest column that
can still narrow loses a cell, or the rightmost in a tie. A field is drawn in its column as a banner
would be. The first lines of an entry's fields share a baseline, and so do their later ones.

The whole board uses the first choice of font that fits, and fails with a `NoFit` if none does. An
entry may leave out its last fields, and one with no text takes no rows and no gap. One with more
fields than there are columns fails with `TooManyFields`, which has its position.

| In a `Column` | Meaning |
|-|-|
| `align`, `wrap` | As in a `Layout`, but within the column. |
| `indent` | As in a `Layout`, going by the column's `align`. It never widens the column, so a line stops at the column's edge. |
| `least_width` | The column is never narrower, so a changing count needn't move its neighbors. It's 0 by default. |

| In the `BoardLayout` | Meaning |
|-|-|
| `width`, `height` | As in a `Layout`. The gaps count toward both. |
| `align` | Where the columns go within `width`, as one block. It's `:left` by default. |
| `column_gap` | The cells between columns, 2 by default. |
| `entry_gap` | The rows between entries, 0 by default. |

Gaps and the room in a column take memory, as a margin does. So a huge gap or least width can run
out of it, unless the `width` or the `height` refuses the board.

| In the `Board` | Meaning |
|-|-|
| `banner` | The whole board, as an ordinary `Banner`. Its `missing` is in order of entry and then field. |
| `columns` | Each column's `start`, which is its first cell, and its `width`, so that you can add headings. |

## What's proved
These hold for every call that returns. That calls don't panic is only tested, and a huge margin, gap
or font can run out of memory. Here, *ink* means strokes and protected blanks, and a *paragraph* is
the text between line breaks.

The proofs rely on a few jobs that are only tested, such as what each rule makes of two strokes, and
reading a FIGlet file. The next section lists them.

**From your rows to a font**
- `Font.add` draws a letter just as your rows say, so no stroke or protected blank is lost or moved,
  and U+2800 is read as a space unless it's the protected blank. It replaces that letter in all its
  Unicode spellings, and the font's other letters stay.
- It refuses a letter only if the name isn't one letter, or the rows have the wrong height, no
  columns or a character that can't be a stroke. The font is then unchanged.
- The first of a font's rules that covers two strokes decides what they become.

**From your spans to the banner's `rows`**
- No row has more cells than the width, and there are no more rows than the height.
- Every letter but a space or a line break is drawn, in order, in its span's font.
- Two letters' ink shares a cell only where two strokes meet, and both fonts merge them into the same
  character. That cell has the style of the letter whose stroke shows, or of the later one if both or
  neither do.
- All other ink is shown as it was drawn, in its letter's style. None is added, and no cell has
  U+2800.
- No letter is merged away. Each one that has strokes keeps a cell in its own style, which would
  show something else without it.
- Each letter starts and ends to the right of the one before it. It slides as far left as these rules
  allow, but never through another letter's ink, which includes a space's protected blanks.
- White space that you add to a font slides just if it has no strokes, and a protected blank in every
  row. It shares no column with a neighbor whose font is higher or deeper.
- Different fonts share the baseline, and lines are aligned as you asked.
- A letter that the font lacks gets a substitute that has a visible stroke, and shares no column with
  its neighbors. `missing` has just those letters, once for each font's name. White space that the
  font lacks, such as a tab, is drawn as its space instead, and isn't reported. Nor is a letter that
  the font draws only without its last U+FE0E or U+FE0F, which gets that drawing.
- Each line takes as many whole words as fit. Only `:anywhere` splits a word, and `:nowhere` changes
  no paragraph. Wrapping always ends.
- Spaces are dropped only after a line's last word, or from a paragraph of only spaces that doesn't
  fit. Unless wrapping is off, that paragraph becomes one empty line, as high as the font of its
  first space, so it never makes a font too wide.
- You get the first font that fits. One is passed over only if a part of the text that can't be split
  is too wide for a line of its own, or if the wrapped lines are too tall. No other line breaks are
  tried, though with mixed fonts they might save rows. If no font fits, you get the last one's reason.
- A left-aligned continued line moves right by the indent, but stops at the width, so a full line
  doesn't move. No other line moves, so the first line never does, nor one after a `\n`. The text
  wraps as it would with no indent, and you get the same font.

**From your entries to a board's `rows` and `columns`**
- No row has more cells than the width, there are no more rows than the height, and no cell has
  U+2800.
- Every field's ink is inside its own column, which is where `columns` says in every entry. Columns
  share no cell, and everything outside them is a blank with no style.
- Each field's letters are drawn, slid, wrapped, aligned and indented just as in a banner of its
  column's width, and none of its ink is hidden or cut off. `missing` has just the board's missing
  letters, once for each font's name.
- The first lines of an entry's fields share a baseline, and are as high and as deep as their fonts.
  The same goes for their second lines, and so on. The gap between entries lies only between those
  that have rows.
- A column starts as wide as its widest line, or its least width if that's more. The columns lose
  just enough cells to fit, widest and then rightmost first, and are aligned as one block.
- A column refuses to narrow only at its least width, or where a part of a field that can't be split
  would no longer fit on a line of its own. That it never narrows too far for its fields is checked
  on every call.
- You get the first font that fits. One is passed over only if the columns are too wide at their
  narrowest, or the rows and gaps are too tall at the widths that the columns get. No other widths
  are tried, though they might save rows. If no font fits, you get the last one's reason.
- If an entry has too many fields, the board is refused before anything else, and you're told the
  first such entry.

The code is proved to agree with plain definitions of a line (src/plan.stet), of wrapping
(src/wrap_spec.stet), of the rows (src/banner_spec.stet), and of a board's columns and rows
(src/column_spec.stet and src/board_spec.stet). `stet prove --list-claims` lists the claims.

## What's only tested
The proofs rely on the first five of these, so a mistake in one could still give a wrong banner.
- Reading FIGlet fonts, including which of their letters are left out. That was tried on handwritten
  and generated files, and not on published fonts.
- Which pairs each rule covers, and what it makes of them.
- Dropping a text's invisible characters, splitting it into letters, and which of those are spaces,
  no-break spaces and line breaks.
- Which drawing is a font's substitute, and the shapes of the space and the substitute that a font
  starts with.
- Which characters can be strokes. That each stroke is one of them, so one column wide and safe to
  print, is checked at run time as a letter is added.
- A banner's `text()`, `runs()` and `width()`, the order of `missing`, and the reason that
  `Font.add` gives.
- That a column can narrow to just the least width at which its fields would fit as banners, and
  that an entry has rows just if it has text. A column may stop sooner in a rare font, whose sliding
  space makes the next word narrower than it is alone.
- That indents change neither a board's font and columns, nor whether and why it fails.
- That time grows in step with the text.

tests/agreement.tests also compares whole banners with a slow model, on generated fonts and texts. It
covers every rule, wrap and alignment, indents, up to four preferred fonts, letters beyond ASCII,
lines of spaces, spaces that slide, and fonts that draw their own space or substitute, or use
U+2800. It does the same for boards, with columns that narrow one cell at a
time. tests/indent.tests compares boards with and without their indents. tests/narrow.tests looks
for lost letters in finished banners. tests/invisible.tests compares banners and boards with and
without invisible characters. test/importer.sh checks that a program which imports the package can
prove claims of its own from these.

# Notes

## Open questions
None.

## Rules that must always hold
1. Two visible strokes share a cell only when a merging rule permits it.
2. A protected blank is never squeezed out or drawn over, even in a space that slides.
3. No row is wider than I asked for.
4. Every letter of my text appears, in order. One that I can't be shown gets a substitute that I can
   see, and I'm told about it.
5. Each stroke keeps its own letter's color, even where letters overlap.
6. Letters sit as close as the rules allow, and on one baseline.
7. I get the first of my preferred fonts that fits, wrapped between words.
8. A blank never takes the place of a visible stroke.
9. Unless wrapping is off, a line of only spaces never makes a font too wide.
10. Every field of a board stays inside its own column, which is in the same place in every entry.
11. A board keeps every rule that a banner must. Its letters are in order, and close, within each
    field. Those of different fields never slide together or merge, even with no gap.
12. An indent never moves a line that I began myself.
13. An indent never changes the font that I get, or where my text wraps.
14. A continued line moves only as far as it has room, so a full one doesn't move.
15. How one line of a font file is encoded never changes how another is read.
16. U+200B, U+200E, U+200F, U+2060 and U+FEFF aren't letters, and never change my banner or my
    board.

## Other rules that a user would notice
- If no font fits, rendering fails, since a clipped banner could show the wrong word or number.
- Fonts are the caller's own, and trusted. Short rows are padded to a letter's longest, so a small
  FIGlet file can be made to take a lot of memory. README.md has to warn of that.
- A banner is aligned within its `width`, and the margin is made of cells, so `:center` or `:right`
  with a huge width runs out of memory. README.md has to warn of that too.
- A merged cell has the color of the letter whose character is left showing. If that's both letters
  or neither, it has the later letter's.
- Rules belong to a font, so strokes of two fonts merge only if both fonts' rules give the same
  character.
- A cell that has merged takes no third stroke.
- Where a merge would leave nothing to be seen of some letter, the later letter stays one column
  further right. A stroke that two letters have alike counts for neither, so a narrow letter may
  merge on its left and then not on its right.
- Nothing slides over or under a substitute, a blank letter that isn't white space, or a space that
  has a stroke or a row with no protected blank, even from a taller font.
- The neighbors of a space that slides are the letters just before and after it. It's their fonts'
  rows that count, and not their ink. A letter that's further off may share a column with it.
- A break replaces the spaces at which a line wraps, so those aren't protected blanks.
- Each line takes all the words that fit, even if an earlier break would save rows. So a banner of
  mixed fonts may be too tall for a `height` that a cleverer wrap would meet.
- The spaces before a paragraph's first word count as part of it, so they're never dropped to make
  it fit, though `:anywhere` may split them. Those after its last word are kept if they all fit, and
  with `:nowhere` they have to.
- A paragraph of only spaces keeps them if they all fit, and with `:nowhere` they have to. Otherwise
  it becomes one empty line, as high as the font of its first space. Tabs count as spaces here, but
  no-break spaces make a word.
- A line doesn't wrap at a no-break space, or where the style changes within a word.
- White space that a font lacks, such as a tab, is drawn as its space and isn't reported. A font's
  space is one column wide until you draw another.
- A final `\n` adds no line, and empty text has no rows. An empty line is as high as its font.
- A continued line that has no room for the whole indent moves right until it ends at the width, or
  at its column's edge. All its rows move together, and any spaces that it keeps take room. Other
  lines still get the whole indent.
- If `:anywhere` splits the spaces that begin a paragraph, each line after the first is a continued
  one, and its indent comes before the spaces that are on it.
- A centered line leans left if it can't have the same room on both sides.
- A line is as high as the fonts on it, and lines have no gap between them.
- A letter is what a person sees as one character, and both spellings of an accented letter match.
  So do the others that Unicode counts as one, such as K and the Kelvin sign. Case matters. A letter
  doesn't continue into the next span.
- Only one variation selector is left out of a letter, so one with two is missing from a font that
  has it with none. A missing letter is reported with its selector. A space with a selector is drawn
  as a space, but is a part of a word, as a no-break space is.
- A missing letter doesn't make the next font be tried. It's reported once for each font's name, in
  Unicode's composed form (NFC).
- Only a space and U+2800 are plain blanks, however blank another character looks.
- The plain blanks at a letter's sides are dropped. A letter of only spaces keeps all of them.
- The blank Braille pattern, U+2800, means a space in a FIGlet letter too, even after a row's end
  mark, unless it's the hardblank. It's not a `Stroke`, so a `:pair` rule can't have it. In the text
  that's rendered, it's an ordinary letter, which a font may lack.
- A FIGlet font's two hardblanks never merge, and its blank letters count as missing. If its
  baseline is outside its rows, its last row is used. If it draws both K and the Kelvin sign, or
  another such pair, the usual letter's drawing is used for both.
- A FIGlet font is read as if a letter weren't in the file, if the letter has a character that can't
  be a stroke, or a code that isn't a character's, however large. So an earlier drawing of it stays.
  A bad header, or a code that isn't a number, refuses the whole font.
- After a FIGlet header's first five numbers, the first word that isn't a number ends them, and the
  rest of the line is ignored. A decimal integer is a number, however large.
- At the end of a FIGlet file, the bytes 1A and 00 count as white space, in any mix with it. So they
  can't be the last row's end mark. Other text after the last letter is refused, even after a 1A.
- A FIGlet file that's cut off within a letter is refused, unless its last row happens to stop at a
  stroke that's also its end mark. One that ends between letters is read, and the rest count as
  missing.

### Boards
- A column starts as wide as its widest line when nothing wraps, spaces included, or its least width
  if that's more. It never narrows below its least width, or so far that one of its fields would be
  too wide as a banner with its wrap. A word counts as wide as it is alone, even if a space that
  slides makes it narrower, unless its field is narrower than that when nothing wraps.
- While the columns and gaps are too wide, the widest column that may still narrow loses a cell, and
  in a tie the rightmost does. The height plays no part in that, so a board may be too tall for a
  `height` that other widths would meet.
- A column keeps that width even if its wrapped lines are shorter, and an empty one keeps its gaps.
  So a board with no text can still be too wide.
- The columns and gaps are aligned as one block, which leans left when it's centered.
- The first lines of an entry's fields share a baseline, and are as high and as deep as their fonts.
  So do the second lines, and so on. A field that has run out of lines adds nothing.
- An entry with no text takes no rows and no gap. A space or a `\n` counts as text.
- An entry with too many fields is refused before anything else, even if the extra ones are empty.
  I'm told the first such entry, counted from 0.
- Gaps lie only between columns and between entries. Gaps and margins have no style, and rows aren't
  padded on the right.
- The whole board makes one choice of font, and its gaps count toward its width and height. Missing
  letters are reported once for the board, in order of entry and then field.
- Gaps and least widths take memory as margins do, so huge ones can run out of it, unless the width
  or the height refuses them. README.md has to warn of that. A board that needs more rows than an
  Int can count is said to need the largest Int.

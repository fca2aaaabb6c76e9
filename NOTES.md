# Notes

## Open questions
None.

## Rules that must always hold
1. Two visible strokes share a cell only when a merging rule permits it, and a blank never takes the
   place of one.
2. A protected blank is never squeezed out or drawn over, even in a space that slides.
3. No row is wider than I asked for.
4. Every letter of my text appears, in order. One that I can't be shown gets a substitute that I can
   see, and I'm told about it.
5. Each stroke keeps its own letter's color, even where letters overlap.
6. Letters sit as close as the rules allow, and on one baseline.
7. I get the first of my preferred fonts that fits, wrapped between words. If none fits, rendering
   fails, since a clipped banner could show the wrong word or number.
8. Unless wrapping is off, a line of only spaces never makes a font too wide. It keeps its spaces if
   they all fit, and otherwise becomes one empty line, as high as the font of its first space. Tabs
   count as spaces here, but no-break spaces make a word.
9. An indent never changes my font or where my text wraps, and never moves a line that I began
   myself. A continued line moves only as far as it has room, so a full one doesn't move. All its
   rows move together, and any spaces that it keeps take room and come after the indent.
10. A board keeps every rule that a banner must, within each field. Every field stays inside its own
    column, which is in the same place in every entry. Letters of different fields never slide
    together or merge, even with no gap.
11. How one line of a font file is encoded never changes how another is read.
12. U+200B, U+200E, U+200F, U+2060 and U+FEFF aren't letters, and never change my banner or my
    board.

## Other rules that a user would notice
- Fonts and layouts are the caller's own, and trusted, so nothing limits the memory that they take.
  README.md has to warn of huge margins, gaps and least widths, and of FIGlet files.

### Letters
- A letter is what a person sees as one character, and doesn't continue into the next span. All the
  spellings that Unicode counts as one match, such as K and the Kelvin sign. Case matters.
- A missing letter is reported once for each font's name, even in a board. It's given in Unicode's
  composed form (NFC), with any variation selector.
- Only one variation selector is left out of a letter, so one with two is missing from a font that
  has it with none.
- A font's space is one column wide until you draw another. A letter's short rows are padded to its
  longest.
- The plain blanks at a letter's sides are dropped, unless the letter has nothing else.
- U+2800 isn't a `Stroke`, so a `:pair` rule can't have it, and no cell shows it.

### Sliding and merging
- Each letter starts and ends to the right of the one before it, and never slides through another's
  stroke or protected blank.
- A cell that has merged takes no third stroke.
- Where a merge would leave nothing to be seen of some letter, the later letter stays one column
  further right. A stroke that two letters have alike counts for neither, so a narrow letter may
  merge on its left and then not on its right.
- Nothing slides over or under a blank letter that isn't white space, even from a taller font.
- The neighbors of a space that slides are the letters just before and after it. It's their fonts'
  rows that count, and not their ink. A letter that's further off may share a column with it.

### Lines
- A line doesn't wrap at a no-break space, at a space that has a variation selector, or where the
  style changes within a word.
- A break replaces the spaces at which a line wraps, so those aren't protected blanks.
- The spaces before a paragraph's first word count as part of it, so they're never dropped, though
  `:anywhere` may split them into continued lines. Those after its last word are kept if they all
  fit, and with `:nowhere` they have to.
- A final `\n` adds no line, and empty text has no rows.
- A line is as high as the fonts on it, even if it's empty, and lines have no gap between them.
- A centered line, or a centered block of columns, leans left if it can't have the same room on both
  sides.

### Boards
- A column's starting width counts its lines' spaces. It never narrows so far that one of its fields
  would be too wide as a banner with its wrap. A word counts as wide as it is alone, even if a space
  that slides makes it narrower, unless its field is narrower than that when nothing wraps.
- A column keeps its width even if its wrapped lines are shorter, and an empty one keeps its gaps.
  So a board with no text can still be too wide.
- A field that has run out of lines adds nothing to the height of its entry's later lines.
- A space or a `\n` counts as text, so an entry that has only that takes rows and a gap.
- Extra fields count as too many even if they're empty, and their entry is counted from 0.
- A board that needs more rows than an Int can count is said to need the largest Int.

### FIGlet files
- Two hardblanks never merge, and a blank letter counts as missing.
- If a font's baseline is outside its rows, its last row is used.
- If a font draws both K and the Kelvin sign, or another such pair, the usual letter's drawing is
  used for both.
- U+2800 means a space, even after a row's end mark, unless it's the hardblank.
- A letter that can't be drawn, or whose code isn't a character's, however large, is read as if it
  weren't in the file. So an earlier drawing of it stays. A bad header, or a code that isn't a
  number, refuses the whole font.
- After a header's first five numbers, the first word that isn't a number ends them, and the rest of
  the line is ignored. A decimal integer is a number, however large.
- At the end of a file, the bytes 1A and 00 count as white space, in any mix with it. So they can't
  be the last row's end mark. Other text after the last letter is refused, even after a 1A.
- A file that's cut off within a letter is refused, unless its last row happens to stop at a stroke
  that's also its end mark. One that ends between letters is read, and the rest count as missing.

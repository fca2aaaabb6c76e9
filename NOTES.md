# Notes

## Open questions
- **Is a space at a line break a protected blank?** I took it not to be: the break replaces the
  spaces at which a line wraps, and those that end a paragraph and don't fit. A line of only spaces
  becomes empty if they don't fit. All other spaces are kept.
- **Does a font fit if only an earlier break would make it?** I took it not to: each line takes all
  the words that fit. Where fonts of different heights are mixed, breaking sooner can save rows, so
  such a banner may be too tall for a `height` that a cleverer wrap would meet.
- **Must a font from a stranger be safe to read?** It isn't now. Short rows are padded to a letter's
  longest, so a FIGlet file of 24 KB can be made to take 500 MB. Refusing uneven rows would stop
  that, and would refuse sloppy fonts too.
- **What is a banner centered in, if there's no real limit on its width?** It's still `width`, and
  the margin is made of cells, so `:center` or `:right` with `Size.largest()` runs out of memory.
  The alternative is to let the caller align lines within the widest one.
- **What if no font fits?** The spec doesn't say. Rendering fails, since a clipped banner could
  show the wrong word or number.
- **Whose color does a merged cell have?** It has the color of the letter whose character is left
  showing. If that's both letters or neither, it has the later letter's.
- **Whose rules apply between two fonts?** Rules belong to a font, so strokes of two fonts merge
  only if both fonts' rules give the same character.

## Rules that must always hold
1. Two visible strokes share a cell only when a merging rule permits it.
2. A protected blank is never squeezed out or drawn over.
3. No row is wider than I asked for.
4. Every letter of my text appears, in order. One that I can't be shown gets a substitute that I can
   see, and I'm told about it.
5. Each stroke keeps its own letter's color, even where letters overlap.
6. Letters sit as close as the rules allow, and on one baseline.
7. I get the first of my preferred fonts that fits, wrapped between words.
8. A blank never takes the place of a visible stroke.
9. Unless wrapping is off, a line of only spaces never makes a font too wide.

## Other rules that a user would notice
- A cell that has merged takes no third stroke.
- Where a merge would leave nothing to be seen of some letter, the later letter stays one column
  further right. A stroke that two letters have alike counts for neither, so a narrow letter may
  merge on its left and then not on its right.
- Nothing slides over or under a space or a substitute, even from a taller font, and even if the
  space is drawn with strokes.
- The spaces before a paragraph's first word count as part of it, so they're never dropped to make
  it fit, though `:anywhere` may split them. Those after its last word are kept if they all fit, and
  with `:nowhere` they have to.
- A paragraph of only spaces keeps them if they all fit, and with `:nowhere` they have to. Otherwise
  it becomes one empty line, as high as the font of its first space. Tabs count as spaces here, but
  no-break spaces make a word.
- A line doesn't wrap at a no-break space, or where the style changes within a word.
- White space that a font lacks, such as a tab, is drawn as its space and isn't reported. A font's
  space is one column wide until you draw another.
- A final `\n` adds no line, and empty text has no rows. An empty line is as high as its font.
- A centered line leans left if it can't have the same room on both sides.
- A line is as high as the fonts on it, and lines have no gap between them.
- A letter is what a person sees as one character, and both spellings of an accented letter match.
  So do the others that Unicode counts as one, such as K and the Kelvin sign. Case matters. A letter
  doesn't continue into the next span.
- A missing letter doesn't make the next font be tried. It's reported once for each font's name, in
  Unicode's composed form (NFC).
- The plain blanks at a letter's sides are dropped. A letter of only spaces keeps all of them.
- The blank Braille pattern, U+2800, is also dropped after a FIGlet row's end mark, as a space is.
  It's not a `Stroke`, so a `:pair` rule can't have it. In the text that's rendered, it's an
  ordinary letter, which a font may lack.
- A FIGlet font's two hardblanks never merge, and its blank letters count as missing. If its
  baseline is outside its rows, its last row is used. If it draws both K and the Kelvin sign, or
  another such pair, the usual letter's drawing is used for both.
- A FIGlet font is read as if a letter weren't in the file, if the letter has a character that can't
  be a stroke, or a code that isn't a character's, however large. So an earlier drawing of it stays.
  A bad header, or a code that isn't a number, refuses the whole font.
- A FIGlet file that's cut off within a letter is refused, unless its last row happens to stop at a
  stroke that's also its end mark. One that ends between letters is read, and the rest count as
  missing.

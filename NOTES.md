# Notes

## Open questions
- **Is a space at a line break a protected blank?** I took it not to be: the break replaces the
  spaces at which a line wraps. All other spaces are kept.
- **What if no font fits?** The spec doesn't say. Rendering fails, since a clipped banner could
  show the wrong word or number.
- **Whose color does a merged cell have?** It has the color of the letter whose character is left
  showing. If that's both letters or neither, it has the later letter's.
- **Whose rules apply between two fonts?** Rules belong to a font, so strokes of two fonts merge
  only if both fonts' rules give the same character.

## Rules that must always hold
1. Two visible strokes share a cell only when a merging rule permits it.
2. A protected blank is never squeezed out or drawn over.
3. No row is wider than I asked for.
4. Every letter of my text appears, in order. One that the font lacks gets a visible substitute,
   and I'm told about it.
5. Each stroke keeps its own letter's color, even where letters overlap.
6. Letters sit as close as the rules allow, and on one baseline.
7. I get the first of my preferred fonts that fits, wrapped between words.

# Reviews

## 2027-01-09, at 9a2e619
**No bug was found.** The cases below are for the owner to decide.

### What was tried
All of it was run from a program that imports the package.
- 10,000 generated banners and boards, compared cell by cell with a new model that was written for
  this review. They had generated FIGlet fonts, mixed fonts, and every wrap and alignment, with
  indents, gaps and heights. None differed, in rows, styles, font, columns, missing letters or
  failure.
- FIGlet files that are cut at every byte, doubled, in other encodings, or with odd hardblanks, end
  marks, comments and codes. No published font was at hand.
- Odd text: CR LF, other white space, control characters, accents, flags and joined emoji. Also
  letters that are replaced, optional styles, a width of 0, the largest gaps, and README's examples.
- 300,000 letters, accents or spans, a font of 60,000 letters, and letters of 100 by 100 cells. None
  took over 1.5 s.

### For the owner to decide
Those that could hurt most come first. In rows, `·` is a space, and the font has one cell for each
letter unless a case says otherwise.

1. **One byte that isn't UTF-8 spoils a whole UTF-8 FIGlet font, with no error.** The lines
   `flf2a$ 1 1 8 0 1`, `© me`, `$@` and `⣿⣤@` should draw "!" as `⣿⣤`. If the comment's © is the
   Latin-1 byte A9, "!" is drawn as `â£¿â£¤`, and nothing is reported. Likewise, a font of block
   characters draws "OK" as `??` once it has a code 160 that's drawn with the byte A0, though that
   letter is never used. Only the comment on `figlet.parse` says that such a file is read as Latin-1.
   Should one comment or letter decide that for the whole file?
2. **A continued line can still look like a new one.** This is the open question in NOTES.md, since
   the ticket's rules 2 and 5 can't both hold within the width. It comes up in ordinary use. All of
   these have an indent of 2:
   - README's own board, at width 40 in place of 44, starts QUEUE right under MAIL, which is what the
     ticket complains of.
   - "mail queue unreachable\napi down" at width 11 gives `mail·queue`, `unreachable` and
     `api·down`, which reads as three alerts.
   - "abcdefghij" with `:anywhere` at width 4 gives `abcd`, `efgh` and `··ij`.
   - "aaaa bb···" at width 5 gives `aaaa` and `bb···`. Here the letters have room to move, but the
     final spaces take it.
3. **A font can be refused as too tall, though it could fit.** Both of these follow the owner's
   rules.
   - Two columns have the entries "aa bb cc dd", "e\nf" and "x", "long words". At width 17 and height
     3, the board "needs 4 rows". If the second column has a least width of 10, it fits in 3.
   - "abc " and then "A B" in the demo's capitals, at width 8 and height 4, "needs 6 rows". With a
     `\n` after "abc", it fits in 4.
4. **Whether a FIGlet file was cut off is a guess, which can be wrong either way.** The whole font
   `flf2a$ 1 1 8 0 0\n$@\n@#`, whose last letter has its own end mark, "ends too soon" until it gets
   a final `\n`. The cut font `flf2a$ 2 2 8 0 0\n$@\n$@@\n|   @\n|__` is read if it gets one, and its
   letter loses the `__`. As NOTES.md says, one that's cut between letters, or at a stroke that's
   also its end mark, is read too.
5. **A right-to-left FIGlet font is drawn from left to right.** With the header
   `flf2a$ 1 1 8 0 0 1 64`, the text's first letter is leftmost, so Hebrew would read backward. Only
   the comment at the top of figlet.stet says that the direction is ignored.
6. **Memory can run out, as README.md warns.** "a", centered in a width of 2^56, ends the program. A
   FIGlet file of 30 KB took about 150 MB. The owner has accepted both.

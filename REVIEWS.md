# Reviews

## 2027-01-09, at 9a2e619
**No bug was found.** The cases below are for the owner to decide.

### What was tried
All of it was run from a program that imports the package.
- 10,000 generated banners and boards, compared cell by cell with a new model that was written for
  this review. They had generated FIGlet fonts, mixed fonts, and every wrap and alignment, with
  indents, gaps and heights. None differed, in rows, styles, font, columns, missing letters or
  failure.
- FIGlet files that are cut at every byte, doubled, in other encodings, or with odd hardblanks, end
  marks, comments and codes. No published font was at hand.
- Odd text: CR LF, other white space, control characters, accents, flags and joined emoji. Also
  letters that are replaced, optional styles, a width of 0, the largest gaps, and README's examples.
- 300,000 letters, accents or spans, a font of 60,000 letters, and letters of 100 by 100 cells. None
  took over 1.5 s.

### For the owner to decide
Those that could hurt most come first. In rows, `·` is a space, and the font has one cell for each
letter unless a case says otherwise.

1. **One byte that isn't UTF-8 spoils a whole UTF-8 FIGlet font, with no error.** The lines
   `flf2a$ 1 1 8 0 1`, `© me`, `$@` and `⣿⣤@` should draw "!" as `⣿⣤`. If the comment's © is the
   Latin-1 byte A9, "!" is drawn as `â£¿â£¤`, and nothing is reported. Likewise, a font of block
   characters draws "OK" as `??` once it has a code 160 that's drawn with the byte A0, though that
   letter is never used. Only the comment on `figlet.parse` says that such a file is read as Latin-1.
   Should one comment or letter decide that for the whole file?
2. **A continued line can still look like a new one.** This is the open question in NOTES.md, since
   the ticket's rules 2 and 5 can't both hold within the width. It comes up in ordinary use. All of
   these have an indent of 2:
   - README's own board, at width 40 in place of 44, starts QUEUE right under MAIL, which is what the
     ticket complains of.
   - "mail queue unreachable\napi down" at width 11 gives `mail·queue`, `unreachable` and
     `api·down`, which reads as three alerts.
   - "abcdefghij" with `:anywhere` at width 4 gives `abcd`, `efgh` and `··ij`.
   - "aaaa bb···" at width 5 gives `aaaa` and `bb···`. Here the letters have room to move, but the
     final spaces take it.
3. **A font can be refused as too tall, though it could fit.** Both of these follow the owner's
   rules.
   - Two columns have the entries "aa bb cc dd", "e\nf" and "x", "long words". At width 17 and height
     3, the board "needs 4 rows". If the second column has a least width of 10, it fits in 3.
   - "abc " and then "A B" in the demo's capitals, at width 8 and height 4, "needs 6 rows". With a
     `\n` after "abc", it fits in 4.
4. **Whether a FIGlet file was cut off is a guess, which can be wrong either way.** The whole font
   `flf2a$ 1 1 8 0 0\n$@\n@#`, whose last letter has its own end mark, "ends too soon" until it gets
   a final `\n`. The cut font `flf2a$ 2 2 8 0 0\n$@\n$@@\n|   @\n|__` is read if it gets one, and its
   letter loses the `__`. As NOTES.md says, one that's cut between letters, or at a stroke that's
   also its end mark, is read too.
5. **A right-to-left FIGlet font is drawn from left to right.** With the header
   `flf2a$ 1 1 8 0 0 1 64`, the text's first letter is leftmost, so Hebrew would read backward. Only
   the comment at the top of figlet.stet says that the direction is ignored.
6. **Memory can run out, as README.md warns.** "a", centered in a width of 2^56, ends the program. A
   FIGlet file of 30 KB took about 150 MB. The owner has accepted both.

## 2027-01-09, at c8c84f6
**No bug was found.** This review looked where the one above didn't. Its six cases still stand, and
there are six more below.

### What was tried
- 200,000 generated texts, in fonts that also draw their own tabs, line breaks and other spaces.
  Each gave the same banner as one span, as a span for each letter, and as a board of one field. One
  more cell of width never gave a later font, or a failure. `runs()`, `text()` and `width()` agreed
  with `rows`. As many boards of two columns, with mixed fonts, gave no panic.
- 300,000 FIGlet files with bytes changed, added or removed, and numbers up to the largest Int. None
  panicked. Also slanted fonts, wrong comment counts, and text after the header or the last letter.
  Again, no published font was at hand.
- Every Unicode character as a stroke. Each that's accepted is one column wide by
  `unicode.display_width`, alone or doubled. Box-drawing, block, Braille and Powerline characters
  are accepted, apart from U+2800.
- Other ways to use the package: fonts as constants, one font shared by 200 tasks, and a banner and
  a board in JavaScript and WebAssembly builds. The answers were the same. Also `stet release`,
  which passes, and the demo's colors in a terminal.
- Time, as one argument grows: 200 preferred fonts, 16,384 rules, letters of 200 rows, and 400,000
  characters of flags, unsorted accents, joined emoji or different missing letters. The rules were
  slowest, at 2.6 s for 40,000 letters. A call takes no longer with a font of 60,000 letters than
  with one of 95.

### For the owner to decide
Those that could hurt most come first. In rows, `·` is a space.

1. **A font that has none of the text's letters still wins.** With the demo's outline, lines and
   plain fonts preferred in that order, "DOWN" at width 80 is five rows of `????`, though both later
   fonts can draw it. The letters are in `missing`, and NOTES.md gives the rule, but README.md
   doesn't say that later fonts aren't tried. Should a font that has every letter be preferred?
2. **A slanted font's words are too far apart.** Take a font of three rows whose space is `··$` over
   `·$·` over `$··`, and whose "l" is `··/` over `·/·` over `/··`. The top row of "ll ll" is
   `··//·····//`. Sliding up to the protected blanks would give `··//·//`. So it takes 11 cells in
   place of 7, and wraps at width 8. With a slanted font of six rows, whose space is two cells in
   each, the gap was ten. This follows the rule in NOTES.md that nothing slides over or under a
   space. Should a space that has a protected blank in every row be an exception?
3. **A faulty FIGlet file can be read as other letters, with no error.** Both of these have one row
   and draw ASCII as itself, with the header `flf2a$ 1 1 8 0 0`.
   - If the header counts one comment line that isn't there, "HAL 123" is drawn as `IBM!234`, and
     nothing is missing. With two rows, the same happens if it counts two.
   - If the seven German letters are left out, and `233` and `e@@` come straight after "~", then
     "éÄÖ" is drawn as `?2e`, and only "é" is missing.
4. **Text around a good FIGlet font can refuse it, or change its rules.**
   - After the 102 letters, a DOS end-of-file byte (1A), NUL padding or the line `Drawn by me, 1994`
     refuses the whole font: "a character's code was expected". That's the owner's rule for a code
     that isn't a number, though no letter follows here.
   - The font `flf2a$ 1 1 8 0 0\n$@\n|!|@\n` draws "!!" as `|!||!|`. With ` March 1995` at the end
     of its header, it draws `|!|!|`. The year is taken for its layout, though the word before it
     isn't a number.
5. **Characters that can't be seen are drawn as `?`, and can take a letter with them.** In the
   demo's plain font, a byte order mark and "OK" give `?OK`, and "O", U+200B, "K" gives `O?K`. "1"
   with the variation selector U+FE0F gives just `?`, though the font has "1". Each is reported, but
   text that's pasted or read from a file can have these without its user knowing.
6. **`choice` may not be a position in `fonts`.** Give "10:47" the demo's three fonts as its own,
   follow it with " UP", and pass only the plain font to `render`. At width 8, `choice` is 2, so a
   caller's `fonts[banner.choice]` is out of range. README.md calls it "which of the preferred fonts
   was used".

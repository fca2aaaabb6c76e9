# lettering
A Stet package that builds large terminal banners. You supply fonts and styled text. It slides each
letter as close to the others as the font's merging rules allow, sets different fonts on one
baseline, wraps between words, and returns rows of styled characters in the first font that fits.

```
   ___   _____       _   _ _____
  |_  | |  _  |  _  | | | |___  |
    | | | | | | |_| | |_| |  / /┌─┐┌┬┐
   _| |_| |_| |  _  |___  | / / ├─┘│││
  |_____|_____| |_|     |_|/_/  ╵  ╵ ╵
```

## Using it
Add it to your program with `stet add PATH/TO/THIS/FOLDER local/lettering`.

```stet
import local/lettering { Font, Layout, Span }

type Color = red | green

fn main() {
  var font = Font.new("sticks", ascent: 3, rules: lettering.classic_rules)
  font.add("L", ["|", "|", "|___"])
  font.add("T", ["-----", "  |", "  |"])

  spans = [Span { text: "L", style: Color.red }, Span { text: "TL", style: Color.green }]
  banner = lettering.render(spans, [font], Layout { width: 80 })
  Console.print(banner.text())
  for missing in banner.missing { Log.line("{missing.font} has no {missing.letter}") }
}
```
```
|-----|
|  |  |
|__|  |___
```

A style is a value of any type you like, or `()` for none, and the package prints nothing itself.
demo/main.stet prints a status board in color, with three fonts that you can start from in
demo/fonts.stet. Build it with `stet build demo/main.stet -o tmp/demo`, and run `tmp/demo`.

### Fonts
`Font.new(name, ascent, descent, rules, protected_blank)` makes a font, and `add(letter, rows)` draws
a letter in it. `ascent` counts the rows down to the baseline, and `descent` those below it. In a
row, a space is a blank that neighbors may slide into, and `$` is a protected blank, which they may
not. With `protected_blank: ' '`, every letter keeps its whole width, so a clock's digits hold still.

To read a FIGlet font, import `local/lettering/figlet` and call `figlet.parse(name, bytes)`.

With no rules, letters slide until they touch. They overlap by one more column if every pair of
strokes that would meet has a rule. The first rule that covers a pair decides.

| Rule | What merges |
|-|-|
| `:equal` | Two of the same character become one. |
| `:underscore` | `_` gives way to any of `\|/\[]{}()<>`. |
| `:hierarchy` | Of `\|`, `/\`, `[]`, `{}`, `()` and `<>`, an earlier class gives way to a later. |
| `:opposite` | Opposite brackets, braces or parentheses become `\|`. |
| `:cross` | `/\` becomes `\|`, `\/` becomes `Y`, and `><` becomes `X`. |
| `:overwrite` | Any stroke gives way to the later letter's. |
| `:pair('┤', '├', '┼')` | Your own left and right characters become the third. |

`classic_rules` has the first five.

### Rendering
`render(spans, fonts, layout)` tries the fonts in order, and fails with a `NoFit` if none fits. To
mix fonts, give a span its own `fonts`. Each try moves every span on to its next font, and a span
that runs out stays with its last.

| In the `Layout` | Meaning |
|-|-|
| `width` | The most columns that a row may have. |
| `height` | The most rows, if there's a limit. |
| `wrap` | `:between_words` (the default), `:nowhere`, or `:anywhere`, which also splits a word that's wider than a line. `\n` always starts a line. |
| `align` | `:left` (the default), `:center` or `:right`, within `width`. |

| In the `Banner` | Meaning |
|-|-|
| `rows` | Each cell's `char` and `style`. An unprotected blank has no style, and rows aren't padded on the right. |
| `runs()`, `text()` | The rows as runs of one style, or as plain text. |
| `width()` | The width of the widest row. |
| `choice` | Which of the preferred fonts was used, from 0. |
| `missing` | Each letter that a font lacked. It's drawn as the font's U+FFFD, or else its `?`, or else a column of `?`. |

## What's proved
- No row has more cells than the width, and there are no more rows than the height.
- On every line, a cell holds one letter's stroke or protected blank, or two strokes that both
  letters' fonts have a rule to merge, or nothing. No other letter has anything there, so no stroke
  or protected blank is lost, and each cell knows whose it is. Different fonts share the baseline.
- Each letter starts and ends to the right of the one before it.
- Wrapping always ends, and drops or reorders nothing but spaces and line breaks.
- A letter that the font lacks gets a substitute that has a visible stroke, and shares no column with
  its neighbors. The list of missing letters has just those.
- No font is passed over if the layout succeeds in it.

## What's only tested
- Turning a line's cells into the banner's characters and styles, and the code that hands the text
  from one of those steps to the next.
- That letters come as close as they may, that lines break at the best place, and so that a font is
  found to fit whenever it can. These are compared with a slow model, on generated fonts and texts.
- What each rule merges, reading a letter's rows, splitting text into letters, and alignment.
- Reading FIGlet fonts, which was tried on handwritten samples and not on published fonts.

That each stroke is one column wide and safe to print is checked as a letter is added.

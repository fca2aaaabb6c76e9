// Prints a banner and a status board at three widths, to show them wrap and step down to smaller
// fonts.
import lettering { Banner, BoardLayout, Column, Entry, Layout, Span }
import terminal
import extra/tui { Style }
import ./fonts

fn print(banner: Banner<Style>) {
  palette = terminal.palette(:output)
  for row in banner.runs() {
    runs = row.map(run => tui.Run { text: run.text, style: run.style else Style {} })
    Console.print(tui.format_runs(runs, palette))
  }

  for missing in banner.missing {
    Console.print("(The font {missing.font} has no {missing.letter}.)")
  }
}

fn print_banners() {
  digit_fonts = [fonts.outline(), fonts.lines(), fonts.plain()]
  word_fonts = [fonts.lines(), fonts.plain()]
  spans = [
    Span { text: "10", style: Style { color: :cyan }, fonts: digit_fonts },
    Span { text: ":", style: Style { dim: true }, fonts: digit_fonts },
    Span { text: "4", style: Style { color: :yellow }, fonts: digit_fonts },
    Span { text: "7", style: Style { color: :magenta }, fonts: digit_fonts },
    Span { text: "PM ALL SYSTEMS ", style: Style {} },
    Span { text: "GO!", style: Style { color: :green, bold: true } },
  ]

  for width in [80, 40, 20] {
    Console.print("=".repeat(width))
    print(lettering.render(spans, word_fonts, Layout { width, height: 12, align: :center }))
  }
}

fn service(name: Str, state: Str, count: Str) -> Entry<Style> {
  [
    [Span { text: name, style: Style {} }],
    [Span { text: state, style: Style { color: if state == "UP" { :green } else { :red } } }],
    [Span { text: count, style: Style { color: :cyan } }],
  ]
}

fn print_boards() {
  entries = [
    service("API", "UP", "7"),
    service("BILLING", "UP", "42"),
    service("MAIL QUEUE", "DOWN", "120"),
  ]
  columns = [Column { indent: 2 }, Column { align: :center }, Column { align: :right }]
  for width in [80, 44, 20] {
    Console.print("=".repeat(width))
    layout = BoardLayout { width, align: :center }
    print(lettering.render_board(entries, columns, [fonts.lines(), fonts.plain()], layout).banner)
  }
}

fn main() {
  print_banners()
  print_boards()
}

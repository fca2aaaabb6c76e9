#!/bin/sh
# Proves claims about `render` and `render_board` in a program that imports the package. An importer
# proves the package's claims again, for its own style and with fewer assumptions, so this can fail
# even though `stet prove` passes here.
set -eu

package=$PWD
program=$(mktemp -d)
trap 'rm -rf "$program"' EXIT

stet new "$program" tool empty
cd "$program"
stet add "$package" local/lettering
rm -f src/main.tests
cat > src/main.stet <<'END'
import local/lettering { Banner, Board, BoardLayout, Column, Entry, Font, Layout, Span }

data Paint { name: Text, glow: F64 }

fn draw(spans: [Span<Paint>], fonts: [Font]) -> Banner<Paint> {
  claim if succeeds {
    every row in result.rows { row.size <= 80 }
  }

  claim if succeeds { result.missing.all_distinct(missing => missing) }
  claim if fonts.size > 0 { never fails :no_font }

  lettering.render(spans, fonts, Layout { width: 80 })
}

fn draw_board(entries: [Entry<Paint>], fonts: [Font]) -> Board<Paint> {
  claim if succeeds {
    every row in result.banner.rows { row.size <= 80 }
  }

  claim if succeeds { result.columns[0].start + result.columns[0].width <= result.columns[1].start }
  claim if succeeds { result.banner.missing.all_distinct(missing => missing) }

  lettering.render_board(entries, [Column {}, Column {}], fonts, BoardLayout { width: 80 })
}

fn main() {
  var font = Font.new("sticks", ascent: 2, rules: lettering.classic_rules)
  font.add("L", ["|", "|___"])
  spans = [Span { text: "LL", style: Paint { name: "red", glow: 0.5 } }]
  Console.print(draw(spans, [font]).text())
  entry: Entry<Paint> = [spans, spans]
  Console.print(draw_board([entry], [font]).banner.text())
}
END
stet prove --thorough

#!/bin/sh
# Runs each example in README.md in a program that imports the package, and compares what it prints
# with the block of text that follows it there.
set -eu

package=$PWD
work=$(mktemp -d)
trap 'rm -rf "$work"' EXIT

awk -v work="$work" '
  /^```stet$/ { count += 1; file = work "/" count ".example"; next }
  /^```text$/ { file = work "/" count ".expected"; next }
  /^```/ { file = ""; next }
  file != "" { print > file }
' README.md

stet new "$work/program" tool empty
cd "$work/program"
stet add "$package" local/lettering
rm -f src/main.tests
for example in "$work"/*.example; do
  cp "$example" src/main.stet
  stet run src/main.stet > "$work/printed"
  diff "${example%.example}.expected" "$work/printed"
done

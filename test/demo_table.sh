#!/bin/sh
# Runs the whole demo, and checks that it prints the very table that README.md shows.
set -eu

work=$(mktemp -d)
trap 'rm -rf "$work"' EXIT

table() { sed -n '/^noise over song/,/^A lost song/p'; }

stet build demo/main.stet -o "$work/demo"
"$work/demo" | table > "$work/printed"
table < README.md > "$work/shown"
test -s "$work/shown"
diff "$work/shown" "$work/printed"

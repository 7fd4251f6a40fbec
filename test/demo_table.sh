#!/bin/sh
# Runs the whole demo, and checks that it prints the very tables that README.md shows.
set -eu

work=$(mktemp -d)
trap 'rm -rf "$work"' EXIT

# From the first table to the end of the output, or of README.md's block.
table() { sed -n '/^noise over song/,/^```/p' | grep -v '^```'; }

stet build demo/main.stet -o "$work/demo"
"$work/demo" | table > "$work/printed"
table < README.md > "$work/shown"
test -s "$work/shown"
diff "$work/shown" "$work/printed"

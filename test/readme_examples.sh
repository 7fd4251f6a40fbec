#!/bin/sh
# Runs README.md's two examples, and checks that each prints what's shown.
set -eu

mkdir -p tmp
work=$(mktemp -d tmp/readme_XXXXXX)
trap 'rm -rf "$work"' EXIT

# The block of this kind in the section with this title.
block() {
  sed -n "/^## $2/,/^## /p" README.md | sed -n "/^\`\`\`$1/,/^\`\`\`\$/p" | grep -v '^```'
}

for section in 'Send and hear a clue' 'Listen live'; do
  # Inside the package, it's imported by its own name.
  block stet "$section" | sed 's|^import toys/birdsong|import birdsong|' > "$work/toy.stet"
  block text "$section" > "$work/shown"
  stet run "$work/toy.stet" > "$work/printed"
  diff "$work/shown" "$work/printed"
done

#!/bin/sh
# Runs README.md's listening loop, and checks that it prints what's shown.
set -eu

mkdir -p tmp
work=$(mktemp -d tmp/readme_XXXXXX)
trap 'rm -rf "$work"' EXIT

# The block of this kind in the section on listening live.
block() {
  sed -n '/^### Listening live/,/^### Limits/p' README.md \
    | sed -n "/^\`\`\`$1/,/^\`\`\`\$/p" | grep -v '^```'
}

# Inside the package, it's imported by its own name.
block stet | sed 's|^import toys/birdsong|import birdsong|' > "$work/toy.stet"
block text > "$work/shown"
stet run "$work/toy.stet" > "$work/printed"
diff "$work/shown" "$work/printed"

#!/bin/sh
# Runs each program in field/. They listen to hours of sound, so they're built with optimizing,
# which a script in test/ isn't.
set -eu

work=$(mktemp -d)
trap 'rm -rf "$work"' EXIT

for trial in field/*.stet; do
  stet build "$trial" -o "$work/trial"
  "$work/trial"
done

#!/bin/sh
# Runs programs in field/: those that are named, or else the ones with no script of their own. They
# listen to hours of sound, so they're built with optimizing, which a script in test/ isn't.
set -eu

work=$(mktemp -d)
trap 'rm -rf "$work"' EXIT

for trial in ${*:-live long_noise moving_bird restart}; do
  stet build "field/$trial.stet" -o "$work/trial"
  "$work/trial"
done

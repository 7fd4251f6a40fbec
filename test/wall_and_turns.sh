#!/bin/sh
# These two field trials run apart from the others, so that no script takes a minute.
exec sh test/field_trials.sh wall turns

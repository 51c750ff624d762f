#!/bin/sh
# Plays the built program, $PROGRAM, through a pipe. It runs in an empty folder.
set -eu

yes send | head -n 8 | "$PROGRAM" > out
grep -q 'Norbert reads letter 10' out

#!/bin/sh
# Plays the built program, $PROGRAM, through a pipe. It runs in an empty folder.
set -eu

wedding=$(dirname "$0")/wedding.txt

"$PROGRAM" < "$wedding" > first
grep -q 'THE END: More Than Adequate' first

# The same revisions get the same judgments in another run.
"$PROGRAM" < "$wedding" > second
cmp first second

if grep -n '.\{79\}' first; then
  echo "these lines are too wide for a terminal"
  exit 1
fi

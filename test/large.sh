#!/bin/sh
# A letter has no limit on its size, so this puts a very large one through each command.
set -eu

{
  printf 'add '
  yes 'I do not much like the café, but moths are adequate!' | head -n 20000 | tr '\n' ' '
  printf '\n1 '
  head -c 1000000 /dev/zero | tr '\0' 'a'
  printf '\nswap 1 b = c\ncheck\nundo\nnotes\nsend\n'
} > input

"$PROGRAM" < input > out
grep -q 'This has 20,006 sentences, where the one before had 7' out
grep -q 'THE END: Steamed Open' out

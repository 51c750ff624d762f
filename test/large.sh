#!/bin/sh
# A letter has no limit on its size, so this puts a very large one through each command.
set -eu

add_many() {
  printf 'add '
  yes 'I do not much like the café, but moths are adequate!' | head -n 20000 | tr '\n' ' '
  printf '\n'
}

{
  add_many
  printf '1 '
  head -c 1000000 /dev/zero | tr '\0' 'a'
  printf '\nswap 1 b = c\ncheck\nrehearse\nundo\nnotes\nsend\n'
} > input

"$PROGRAM" < input > out
grep -q 'Letter 3 (on the desk) would not ring true. It has 20,006 sentences' out
grep -q 'This has 20,006 sentences, where the one before had 7' out
grep -q 'THE END: Steamed Open' out

# In story 1, letter 6 goes into the flood, and the aunts judge it again behind letter 8.
{
  printf 'send\nsend\nsend\n'
  add_many
  printf 'send\nsend\nrehearse\ncheck\nsend\n'
} > input

"$PROGRAM" < input > out
grep -q 'Letter 6 (in the flood) would not ring true. It has 20,005 sentences' out
grep -A 2 'Then letter 6 arrives' out | grep -q '20,005 sentences, where the two before had 5 and 5'
grep -q 'THE END: Steamed Open' out

# The only answer is the last sentence, and it works in a love.
{
  add_many
  printf 'add My window is adequate for dancing.\nsend\n'
} > input

"$PROGRAM" < input > out
grep -q '+1  Even the answer has dancing in it. She underlines that part.' out

# One sentence has 50,000 denials, then a phrase to swap, and ends in 100,000 commas.
{
  printf '2 '
  yes 'I don’t dance,' | head -n 50000 | tr '\n' ' '
  printf 'but I don’t bake'
  yes ' ,' | head -n 100000 | tr -d '\n'
  printf "\nswap 2 don't bake = bake\nsend\n"
} > input

"$PROGRAM" < input > out
grep -q '+4  Baking!' out
test "$(grep -c 'Dancing!' out)" = 0
grep -q 'This has 50,000 commas' out

#!/bin/sh
# Plays the built program, $PROGRAM.
set -eu

printf '%s\n' a r1 b r2 c r3 d r4 g b1 h b2 e b3 f y | "$PROGRAM" --box 1 --blue human > out
grep -q '^Red wins by' out
grep -q '^The deciding piece was' out

# A line of 10 MB and one that isn't UTF-8 are each just a mistake.
{ head -c 10000000 /dev/zero; printf '\n\377\376\n'; } | "$PROGRAM" --box 1 > out
test "$(grep -c "^That isn't a piece" out)" = 2

# The computer plays a whole match with itself, whatever the box's number.
for box in 0 1 2 3 4 5 9223372036854775807 -9223372036854775808; do
  printf 'y\ny\ny\n' | "$PROGRAM" --red computer --box="$box" > out
  grep -q 'deciding piece' out
  grep -q '^Return race: ' out
done

# Input that can't be read, here a folder, is an error and not a goodbye.
code=0
"$PROGRAM" --box 1 < . > out 2> errors || code=$?
test "$code" = 2
test "$(cat errors)" = "you-pick-i-place: standard input: it's a folder"

#!/bin/sh
# Plays the built program, $PROGRAM.
set -eu

printf '%s\n' a r1 b r2 c r3 d r4 g b1 h b2 e b3 f b4 y | "$PROGRAM" --box 1 > out
grep -q '^Red wins by' out
grep -q '^The deciding piece was' out

# A line of 10 MB and one that isn't UTF-8 are each just a mistake.
{ head -c 10000000 /dev/zero; printf '\n\377\376\n'; } | "$PROGRAM" --box 1 > out
test "$(grep -c "^That isn't a piece" out)" = 2

#!/bin/sh
# Plays the built program, $PROGRAM.
set -eu

printf '%s\n' a r1 b r2 c r3 d r4 g b1 h b2 e b3 f y | "$PROGRAM" --box 1 --blue human > out
grep -q '^Red wins by' out
grep -q '^The deciding piece was' out

# A line of 10 MB and one that isn't UTF-8 are each just a mistake.
{ head -c 10000000 /dev/zero; printf '\n\377\376\n'; } | "$PROGRAM" --box 1 > out
test "$(grep -c "^That isn't a piece" out)" = 2

# The computer plays a whole match with itself, whatever the box's number.
for box in 0 1 2 3 4 5 9223372036854775807 -9223372036854775808; do
  printf 'y\ny\ny\n' | "$PROGRAM" --red computer --box="$box" > out
  grep -q 'deciding piece' out
  grep -q '^Return race: ' out
done

# When it plays itself badly, both reports say who gave up a sure win, but nobody is asked to retry.
for box in 0 1 7 11; do
  printf 'y\ny\ny\n' | "$PROGRAM" --red computer --level easy --box "$box" > out
  ending='^What would have kept it: .|never had a sure win\.$'
  grep -B 2 'had the last pick' out | head -n 1 | grep -Eq "$ending"
  tail -n 1 out | grep -Eq "$ending"
  test "$(grep -c 'Try again' out)" = 0
done

# It plays a whole match with the lowest rise, one as high as the launch is deep, and the highest.
for rise in 1 30 100; do
  for level in easy hard; do
    printf 'y\ny\ny\n' | "$PROGRAM" --red computer --level "$level" --box 7 --rise "$rise" > out
    grep -q "H rise $rise" out
    test "$(grep -c 'deciding piece' out)" = 2
  done
done

# A report takes at most three seconds, even when its search goes back to the first turn.
printf '%s\n' c b1 j r1 a b2 g r2 d b3 h r3 e b4 f y | timeout 3 "$PROGRAM" --box 7 --blue human > out
grep -q '^Red gave up a sure win in turn 1,' out

# Input that can't be read, here a folder, is an error and not a goodbye.
code=0
"$PROGRAM" --box 1 < . > out 2> errors || code=$?
test "$code" = 2
test "$(cat errors)" = "you-pick-i-place: standard input: it's a folder"

#!/bin/sh
# Plays the built program, $PROGRAM, in an empty folder.
set -eu

# Holds on when he can, and lets go when he can't.
moves() {
  for _ in $(seq 100); do printf 'h y\nl y\n'; done
}

# A game with no seed names the one that replays it.
moves | "$PROGRAM" > first
seed=$(sed -n 's/.*--seed \([0-9]*\)\.$/\1/p' first)
moves | "$PROGRAM" --seed "$seed" > second
diff first second
grep -q 'Lap 3 of 3: Winnie' first

# Every line fits a terminal.
test -z "$(awk 'length > 78' first)"

# Neither a huge line nor one that isn't text upsets it.
{ head -c 1000000 /dev/zero | tr '\0' x; printf '\n\377\376\n'; } | "$PROGRAM" > out
test "$(grep -c 'too out of breath' out)" = 2

# Input that can't be read still gets the ice cream and the score, and then an error.
status=0
"$PROGRAM" --seed 12 < . > out 2> err || status=$?
test "$status" = 1
grep -q '=== Ice cream ===' out
grep -q '=== The score ===' out
grep -q 'standard input' err

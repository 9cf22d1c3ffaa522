#!/bin/sh
# Plays with the built program, $PROGRAM, in an empty folder.
set -eu

expect_text() {
  tr '\n' ' ' < out | grep -qF -- "$1" || { echo "expected '$1' in: $(cat out)"; exit 1; }
}

# The same seed asks the same riddle, so the answer from one evening solves the next.
echo 'give up' | "$PROGRAM" --seed 3 > out
answer=$(sed -n 's/^It was \(.*\)\.$/\1/p' out)
echo "is it $answer?" | "$PROGRAM" --seed 3 > out
expect_text '1 riddle of mine solved'

# A lesson is there the next evening.
printf 'teach an oar\nit has a blade (the flat end) but never cuts and rows a boat\ndone\n' \
  | "$PROGRAM" --notebook book > out
echo 'What rows a boat?' | "$PROGRAM" --notebook book > out
expect_text 'Is it an oar?'

# What a player types can't reach the terminal as an escape code.
printf 'teach a yak\nit sings (\033[2Jbadly \377)\ndone\n' | "$PROGRAM" > out
expect_text 'badly'
if grep -q "$(printf '\033')" out; then echo 'an escape code was printed'; exit 1; fi

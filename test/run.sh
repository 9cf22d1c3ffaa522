#!/bin/sh
# Plays with the built program, $PROGRAM, in an empty folder.
set -eu

expect_text() {
  tr '\n' ' ' < out | grep -qF -- "$1" || { echo "expected '$1' in: $(cat out)"; exit 1; }
}

# The same seed asks the same riddle, so the answer from one evening solves the next.
echo 'give up' | "$PROGRAM" --seed 3 > out
answer=$(sed -n 's/^It was \(.*\)\.$/\1/p' out)
echo "is it $answer?" | "$PROGRAM" --seed 3 > out
expect_text '1 riddle of mine solved'

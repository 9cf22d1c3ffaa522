#!/bin/sh
# Gives the built program, $PROGRAM, far more than any evening would. The spec sets no limits.
set -eu

# Half of these things can't be told apart, so she has to pass them over.
awk 'BEGIN {
  printf "{\"lessons\":["
  for (n = 0; n < 5000; n++) {
    printf "%s{\"name\":\"a gadget%d\",\"facts\":[{\"property\":{\"kind\":\"has\",", n ? "," : "", n
    printf "\"words\":\"a knob%d\"},\"sense\":\"plainly\"}]}", n % 2 ? n : 0
  }
  print "]}"
}' > book

{
  yes 'riddle
a gadget7
never mind
hint' | head -n 800
  printf 'I have a knob4999'
  yes ', I have a knob4999 and never whatsit' | head -n 5000 | tr -d '\n'
  printf '\nyes\n'
} | "$PROGRAM" --seed 1 --notebook book > out

test "$(grep -c '^What am I?$' out)" -eq 201
tr '\n' ' ' < out | grep -qF 'Is it a gadget4999?'

# A denial and a choice each reach the far end of a very long list.
{
  echo 'teach a worm'
  echo "it has no $(seq -f 'fin%g,' 20000 | tr '\n' ' ')or legs"
  echo "it is $(seq -f 'shade%g,' 20000 | tr '\n' ' ')or white"
} | "$PROGRAM" --seed 1 | tr '\n' ' ' > out

grep -qF 'has no fin20000 and has no legs.' out
grep -qF 'So it is shade1 (sometimes),' out

# So do "you" and its object, and a very long line may be full of plurals and "not only".
{
  echo 'teach a ghost'
  echo "you can't $(seq -f 'poke%g,' 20000 | tr '\n' ' ')or touch it"
  seq -f 'ghosts not only moan%g but rattle.' 10000 | tr '\n' ' '
  echo
} | "$PROGRAM" --seed 1 | tr '\n' ' ' > out

grep -qF 'So it never lets you poke1 it,' out
grep -qF 'moan10000s and rattles.' out

# A very long word is ruled out again and again, though its one letter has been used.
word=$(yes z | head -n 300000 | tr -d '\n')
for _ in 1 2 3 4 5 6; do printf '%s\nno\n' "$word"; done | timeout 20 "$PROGRAM" --seed 1 > out
test "$(grep -c 'earned' out)" -eq 6

# A very long lesson is taken back a line at a time, and leaves the notebook empty.
{
  echo 'teach a worm'
  seq -f 'it has a fin%g' 300
  yes undo | head -n 300
} | "$PROGRAM" --seed 1 --notebook short > out
test "$(grep -c "^I've dropped" out)" -eq 300
test "$(cat short)" = '{"lessons":[]}'

# A climber has a very long name, far too many want to play, and a riddle lasts thousands of turns.
{
  echo "contest A, B, C, D, E and $word"
  yes 'pass
but
score' | head -n 300
  echo 'end contest'
  echo "contest $(seq -f 'climber%g,' 100000 | tr '\n' ' ')and Flo"
  echo 'contest A, B, C, D, E and F'
  yes pass | head -n 3001
  yes riddle | head -n 12
} | "$PROGRAM" --seed 1 --notebook book > out
test "$(grep -c '^The contest is over' out)" -eq 2
grep -qF 'only room for six' out
test "$(grep "^It's .'s turn, for 3" out | tail -n 1)" = "It's B's turn, for 3 points."

# A question is very long, and a contest's riddle gains a line for each of many things she's taught.
{
  echo "does it have $(seq -f 'fin%g,' 20000 | tr '\n' ' ')and legs?"
  echo "are you $(yes big | head -n 20000 | tr '\n' ' ')?"
  echo "do you $word?"
} | timeout 20 "$PROGRAM" --seed 1 --notebook book > out
test "$(grep -c "^I can't follow that question" out)" -eq 1
test "$(grep -c "^I can't say for certain" out)" -eq 2

answer=$(printf 'contest A, B\ngive up\n' | "$PROGRAM" --seed 1 | sed -n 's/^It was \(.*\)\.$/\1/p')
{
  printf 'contest A, B\nteach %s\n' "$answer"
  seq -f 'it has a fin%g.' 2000 | tr '\n' ' '
  printf '\ndone\nnever mind\n'
  seq -f 'does it have a fin%g?' 2000
  seq -f 'do you have a fin%g?' 2000
  echo "$answer"
} | timeout 60 "$PROGRAM" --seed 1 > out
test "$(grep -c '^    I have a fin' out)" -eq 2000
test "$(grep -c "^Yes, as I've told you" out)" -eq 2000
grep -qF 'A scores 3 points.' out

# A no, a reason and a lesson each go on and on.
many() { yes "$1" | head -n 20000 | tr '\n' ' '; }
{
  printf 'contest Ann and Bo\na glove\nbut\n'
  many 'I give in,'
  printf '\nthe glove %s\n' "$(many 'has a watch and')"
  printf "What has hands but can't clap?\n%s\n" "$(many 'no, not a clock, try again,')"
  printf 'never mind\nteach a newt\nit has gills\n%s\n' "$(many yes)"
  printf 'its seeds have wings %s\n' "$(many 'and fly')"
  printf 'it has eyes %s and green\n' "$(many 'that are not when you')"
  printf 'it has eyes %s\n' "$(many also)"
  printf "I'm done\nno, %s in winter\nno, %s\n" "$(many never)" "$(many never)"
} | timeout 20 "$PROGRAM" --seed 63 | tr '\n' ' ' > out
grep -qF 'Ann scores 2 points.' out
grep -qF 'It fits every line, and' out
grep -qF 'Does it swim?  Say "yes", "no"' out
if grep -qE 'So it flies|is green' out; then echo 'she learned of something else'; exit 1; fi

#!/bin/sh
# Runs the built program, $PROGRAM, as a teacher would. It starts in an empty folder.
set -eu

printf '/ / 4\n/ \\ x\n3 1 2\n' > shed.txt
"$PROGRAM" solve shed.txt > answer.txt
grep -q 'The frame can lean' answer.txt
grep -q 'costs 3: brace B3 for 1 and C3 for 2' answer.txt

"$PROGRAM" new --seed 7 -o puzzle.txt
"$PROGRAM" sheet puzzle.txt -o sheet.svg
"$PROGRAM" key puzzle.txt -o key.svg
grep -q 'Can this frame lean' sheet.svg
grep -q 'How it leans' key.svg
"$PROGRAM" new --seed 7 | "$PROGRAM" key - | cmp - key.svg

# A picture isn't saved over its puzzle, however the puzzle arrives and whatever it's called.
cp puzzle.txt kept.txt
ln -s puzzle.txt soft.txt
ln puzzle.txt hard.txt

expect_refusal() {
  code=0
  "$PROGRAM" "$@" 2> error.txt || code=$?
  cmp puzzle.txt kept.txt
  [ "$code" = 2 ]
  grep -q 'would replace the puzzle file' error.txt
}

for command in sheet key; do
  for out in puzzle.txt soft.txt hard.txt; do
    for puzzle in puzzle.txt soft.txt hard.txt - /dev/stdin; do
      expect_refusal $command $puzzle -o $out < puzzle.txt
      cat puzzle.txt | expect_refusal $command $puzzle -o $out
    done
  done
done

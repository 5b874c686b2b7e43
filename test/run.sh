#!/bin/sh
# Runs the built program, $PROGRAM, as a teacher would. It starts in an empty folder.
set -eu

printf '/ / 4\n/ \\ x\n3 1 2\n' > shed.txt
"$PROGRAM" solve shed.txt > answer.txt
grep -q 'The frame can lean' answer.txt
grep -q 'costs 3: brace B3 for 1 and C3 for 2' answer.txt

"$PROGRAM" new --seed 7 -o puzzle.txt
"$PROGRAM" sheet puzzle.txt -o sheet.svg
"$PROGRAM" key puzzle.txt -o key.svg
grep -q 'Can this frame lean' sheet.svg
grep -q 'How it leans' key.svg
"$PROGRAM" new --seed 7 | "$PROGRAM" key - | cmp - key.svg

# A picture isn't saved over its puzzle by way of a link, either.
cp puzzle.txt kept.txt
ln -s puzzle.txt soft.txt
ln puzzle.txt hard.txt
for paths in 'puzzle.txt -o soft.txt' 'soft.txt -o puzzle.txt' 'hard.txt -o puzzle.txt'; do
  code=0
  "$PROGRAM" key $paths 2> error.txt || code=$?
  [ "$code" = 2 ]
  grep -q 'would replace the puzzle file' error.txt
  cmp puzzle.txt kept.txt
done

# Nor by way of standard input.
code=0
"$PROGRAM" key - -o puzzle.txt < puzzle.txt 2> error.txt || code=$?
cmp puzzle.txt kept.txt
[ "$code" = 2 ]
grep -q 'would replace the puzzle file' error.txt

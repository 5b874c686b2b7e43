#!/bin/sh
# Runs the built program, $PROGRAM, as a teacher would. It starts in an empty folder.
set -eu

printf '/ / 4\n/ \\ x\n3 1 2\n' > shed.txt
"$PROGRAM" solve shed.txt > answer.txt
grep -q 'The frame can lean' answer.txt
grep -q 'costs 3: brace B3 for 1 and C3 for 2' answer.txt

"$PROGRAM" new --seed 7 -o puzzle.txt
"$PROGRAM" sheet puzzle.txt -o sheet.svg
"$PROGRAM" key puzzle.txt -o key.svg
grep -q 'Can this frame lean' sheet.svg
grep -q 'How it leans' key.svg
"$PROGRAM" new --seed 7 | "$PROGRAM" key - | cmp - key.svg

# A picture isn't saved over its puzzle, however the puzzle arrives and whatever it's called.
cp puzzle.txt kept.txt
ln -s puzzle.txt soft.txt
ln puzzle.txt hard.txt

expect_refusal() {
  protected=$1
  shift
  code=0
  "$PROGRAM" "$@" 2> error.txt || code=$?
  cmp puzzle.txt kept.txt
  [ "$code" = 2 ]
  grep -q "would replace the $protected file" error.txt
}

for command in sheet key; do
  for out in puzzle.txt soft.txt hard.txt; do
    for puzzle in puzzle.txt soft.txt hard.txt - /dev/stdin; do
      expect_refusal puzzle $command $puzzle -o $out < puzzle.txt
      cat puzzle.txt | expect_refusal puzzle $command $puzzle -o $out
    done
  done
done

printf 'Zoë Li: e6, b5, F4\nBen: B5 D2 F4\n' > class.txt
"$PROGRAM" mark puzzle.txt class.txt > marks.txt
grep -q '^1 of 2 right' marks.txt
"$PROGRAM" feedback puzzle.txt class.txt 'Zoë Li' -o zoe.svg
grep -q 'Zoë Li: right, for 11' zoe.svg

# A pupil's page isn't saved over the puzzle or the answers.
cp class.txt kept_class.txt
ln -s class.txt soft_class.txt
ln class.txt hard_class.txt

for out in puzzle.txt soft.txt hard.txt; do
  cat puzzle.txt | expect_refusal puzzle feedback - class.txt Ben -o $out
done

for out in class.txt soft_class.txt hard_class.txt; do
  for class in class.txt - /dev/stdin; do
    cat class.txt | expect_refusal answers feedback puzzle.txt $class Ben -o $out
    cmp class.txt kept_class.txt
  done
done

# If neither file can be read, mark stops at the first, but feedback looks both up before it reads.
ln -s loop.txt loop.txt
"$PROGRAM" mark lost.txt loop.txt 2>&1 | grep -q '"lost.txt"'
"$PROGRAM" feedback lost.txt loop.txt Ben 2>&1 | grep -q '"loop.txt"'

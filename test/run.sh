#!/bin/sh
# Runs the built program, $PROGRAM, as a teacher would. It starts in an empty folder.
set -eu

printf '/ / 4\n/ \\ x\n3 1 2\n' > shed.txt
"$PROGRAM" solve shed.txt > answer.txt
grep -q 'The frame can lean' answer.txt

#!/usr/bin/env python3
# Changes the puzzle while feedback waits for its answers, with real links and redirections.
import os
import subprocess
import tempfile
from itertools import product
from pathlib import Path

SHED = "/ / 4\n/ \\ x\n3 1 2\n"
REFUSED = (2, "scaffold: the picture would replace the puzzle file\n")

# Some editors write in place, and others put a new file where the old one was.
EDITS = ["echo edited > p.txt", "echo edited > new.txt && mv new.txt p.txt"]
SPELLINGS = ["p.txt", "./sub/../p.txt", '"$PWD/p.txt"', "here/p.txt", "soft.txt", "hard.txt"]
PUZZLES = SPELLINGS + ["- < p.txt", "/dev/stdin < p.txt"]


def shell(command):
    subprocess.run(command, shell=True, check=True, timeout=60)


# Runs in a new folder, and stays there. Opening a named pipe to write waits for its reader, so
# `meanwhile` is run after the puzzle has been read.
def feedback(puzzle, out, meanwhile, top=os.getcwd()):
    os.chdir(tempfile.mkdtemp(dir=top))
    Path("p.txt").write_text(SHED)
    shell("mkdir sub && ln -s . here && ln -s p.txt soft.txt && ln p.txt hard.txt && mkfifo class")
    command = f'exec "$PROGRAM" feedback {puzzle} class Al -o {out}'
    program = subprocess.Popen(command, shell=True, stderr=subprocess.PIPE, text=True)
    shell(f"exec > class && {meanwhile} && echo 'Al: B3'")
    _, errors = program.communicate(timeout=60)
    return program.returncode, errors


for case in product(PUZZLES, SPELLINGS, EDITS):
    assert feedback(*case) == REFUSED, case
    assert Path("p.txt").read_text() == "edited\n", case

# The output only becomes the puzzle during the run.
for puzzle, move in product(PUZZLES, ["mv", "ln", "ln -s"]):
    case = (puzzle, "al.svg", f"echo edited > p.txt && {move} p.txt al.svg")
    assert feedback(*case) == REFUSED, case
    assert Path("al.svg").read_text() == "edited\n", case

assert feedback("p.txt", "al.svg", f"{EDITS[1]} && ln p.txt al.svg") == REFUSED

# Any other file is still replaced, even one that's made just as the puzzle is removed.
for puzzle, edit in product(PUZZLES, EDITS + ["rm p.txt hard.txt"]):
    case = (puzzle, "al.svg", f"{edit} && echo other > al.svg")
    assert feedback(*case) == (0, ""), case
    assert Path("al.svg").read_text().startswith("<svg "), case

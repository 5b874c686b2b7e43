#!/usr/bin/env python3
# Runs large frames through each command, and measures the key with a real XML parser.
import re
import xml.etree.ElementTree as tree

from program import SVG, scaffold


def lengths_squared(figure, kind):
    return [
        (int(line.get("x2")) - int(line.get("x1"))) ** 2
        + (int(line.get("y2")) - int(line.get("y1"))) ** 2
        for line in figure.iter(SVG + "line")
        if line.get("class") == kind
    ]


for rows, columns, missing in [(150, 200, 40), (1, 5000, 7), (5000, 1, 5000)]:
    scaffold(f"new --rows {rows} --columns {columns} --missing {missing} --seed 1 -o puzzle.txt")
    with open("puzzle.txt") as puzzle:
        braces = sum(word in ("/", "\\") for word in puzzle.read().split())

    assert scaffold("solve puzzle.txt").count(" for ") == missing
    tree.fromstring(scaffold("sheet puzzle.txt"))

    leaning, fixed = tree.fromstring(scaffold("key puzzle.txt")).findall(SVG + "svg")[:2]
    assert lengths_squared(leaning, "pole") == [325**2] * (2 * rows * columns + rows + columns)
    assert lengths_squared(leaning, "brace") == [2 * 325**2] * braces
    assert len(lengths_squared(fixed, "new brace")) == missing

scaffold("new --rows 1000 --columns 1000 --missing 100 --spare 5000 --seed 1 -o puzzle.txt")
answer = scaffold("solve puzzle.txt")
assert answer.count(" for ") == 100 and "At most 5000 can go at once" in answer

scaffold("new --rows 1 --columns 400000 --seed 1 -o puzzle.txt")
assert "No brace is redundant" in scaffold("solve puzzle.txt")

# The time depends on how many squares there are, whatever the shape and however they're braced.
# Each run takes about a second, and would time out if it grew with the square of a side.
for rows, columns in [(1, 600_000), (600_000, 1), (2, 300_000), (300_000, 2), (750, 800)]:
    bare = rows + columns - 1
    for missing, spare in [(0, 0), (0, rows * columns), (bare // 2, 0), (bare, 0)]:
        options = f"--rows {rows} --columns {columns} --missing {missing} --spare {spare}"
        scaffold(f"new {options} --seed 1 -o puzzle.txt")
        answer = scaffold("solve puzzle.txt")
        most = min(spare, rows * columns - bare)
        assert answer.count(" for ") == missing
        assert (f"At most {most} can go" if most else "No brace is redundant") in answer


def repair_squares(options):
    scaffold(f"new {options} --seed 1 -o puzzle.txt")
    return set(re.findall(r"(\w+) for ", scaffold("solve puzzle.txt")))


# Lower prices leave the repair's squares as they were, and take little time whatever the shape.
for rows, columns in [(1000, 1000), (1, 600_000), (300_000, 2)]:
    options = f"--rows {rows} --columns {columns} --missing {(rows + columns) // 2}"
    assert repair_squares(options) == repair_squares(f"{options} --max-price 2")
    with open("puzzle.txt") as puzzle:
        puzzle.readline()
        assert set(puzzle.read().split()) <= {"/", "\\", "x", "1", "2"}

#!/usr/bin/env python3
# Marks long answers to large frames, and a large class. The first runs would time out if every one
# of a pupil's braces had to be tried on the whole frame.
import xml.etree.ElementTree as tree

from program import SVG, scaffold


def letters(column):
    return (letters(column // 26 - 1) if column >= 26 else "") + chr(ord("A") + column % 26)


# The top row and the left column cost 2 a square, and the rest cost 1. Returns the dear squares.
def save_puzzle(rows, columns):
    with open("puzzle.txt", "w") as puzzle:
        puzzle.write("2 " * columns + ("\n2" + " 1" * (columns - 1)) * (rows - 1))
    return [f"{letters(at)}1" for at in range(columns)] + [f"A{at + 1}" for at in range(1, rows)]


for rows, columns in [(2, 300_000), (300_000, 2), (1000, 1000)]:
    edge = save_puzzle(rows, columns)
    answers = f"Al: {' '.join(edge)}\nBo: {' '.join(edge[1:])}\nCy: impossible\n"
    assert scaffold("mark puzzle.txt -", answers).splitlines() == [
        f"Al: rigid for {2 * len(edge)}, which is {len(edge) - 2} too much. Swap A1 for B2 to save 1.",
        f"Bo: still leans after spending {2 * len(edge) - 2}. To finish, brace B2 for 1.",
        "Cy: wrong, it can be repaired.",
        "0 of 3 right.",
    ]

for rows, columns in [(150, 200), (1, 5000), (5000, 1)]:
    half = save_puzzle(rows, columns)[::2]
    answers = f"Al: {' '.join(half)}"
    page = tree.fromstring(scaffold("feedback puzzle.txt - Al", answers))
    assert (page.get("width"), page.get("height")) == ("210mm", "297mm")
    words = " ".join(line.text for line in page.find(SVG + "g"))
    assert words == scaffold("mark puzzle.txt -", answers).splitlines()[0]
    assert len(page.find(SVG + "svg").findall("*[@class='new brace']")) == len(half)

save_puzzle(2, 2)
answers = "".join(f"Pupil {number}: A1 B1 B2\n" for number in range(200_000))
assert scaffold("mark puzzle.txt -", answers).endswith("\n200000 of 200000 right.\n")

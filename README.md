# Will the Scaffold Stand

Makes puzzles about why triangles make frames stiff. A flat grid of hinged poles has diagonal braces
in some squares. Can it lean? Where would you add braces, at the lowest cost? Which braces are
redundant? Each brace links its row to its column, and the frame is rigid when they're all linked.

## Running it
Build it with `stet release -o out/scaffold`. Then:

    out/scaffold new --seed 7 -o puzzle.txt       # make a puzzle
    out/scaffold sheet puzzle.txt -o sheet.svg    # the pupils' A4 worksheet
    out/scaffold key puzzle.txt -o key.svg        # the key: how it leans, the fix and the links
    out/scaffold solve puzzle.txt                 # the answer in words

`new` also takes `--rows`, `--columns`, `--missing` (how many braces the repair adds, so 0 makes a
rigid frame), `--spare` and `--blocked`, which `out/scaffold new --help` explains. Without `-o`, a
command prints what it makes.

You can write a puzzle yourself, with a line for each row and a word for each square: `/` or `\` for
a brace, `x` for a blocked square, or a whole-number price. `#` starts a comment, and the file `-` is
standard input. Columns are lettered from the left, and rows are numbered from the top.

    $ printf '%s\n' '/ / 4' '/ \ x' '3 1 2' | out/scaffold solve -
    The frame can lean.
    The cheapest repair costs 3: brace B3 for 1 and C3 for 2.
    The redundant braces are A1, B1, A2 and B2. Any one of them can go, but only one.

The exit code is 2 for a bad option or puzzle, 3 if the output can't be written, 102 if memory runs
out, and 141 if the pipe that it prints to is closed.

## What's proved
These hold for the answer to every frame, once it has been read:
- It's found to be rigid exactly when its braces link all its rows and columns. Then, and only then,
  its repair is empty.
- The repair makes it rigid, uses only squares that have a price, and costs the sum of those prices.
  No other repair costs less, and one is found whenever any exists.
- The repair needs each of its squares, even a free one, and names none twice. It lists them cheapest
  first, and of two loose squares at one price, it takes the earlier in reading order.
- A brace is found to be redundant exactly when the other braces hold every square that was held
  with it. The braces that are said to be able to go at once can do so without loosening anything,
  and no larger set could. Both lists are in reading order, with no brace twice.
- Where the leaning joints are worked out, every pole keeps its exact length and every braced square
  stays square. If the frame can lean, at least one square is out of shape. None is turned inside
  out, and each keeps more than a third of its area.

And for every size, seed and choice of options, before the puzzle is written out:
- A new puzzle can be solved, and has just one cheapest repair, which adds `--missing` braces.

The proofs stop there. "Rigid" and "held" in them mean linked by braces. They cover the runs that
finish, and don't rule out a crash or running out of memory. They rely on the claims of Stet's own
libraries, such as its sorting and union-find.

## What's only tested
- That linked rows and columns really mean a stiff frame. A model of bars and joints that knows
  nothing of links checks the answers on frames of up to 4 by 4, and the ways to move at 6 by 7.
- The words of an answer, which are compared with a plain solver's on frames of up to 12 by 30.
- The pictures, which are read back out of the SVG on frames of up to 12 by 30: every pole, brace,
  slant, dash, price, name and link, and each group's color. No test renders them.
- That a new puzzle follows `--spare` and `--blocked`, and has prices of 1 to 9.
- That a seed keeps making the same puzzle. Four whole files are pinned, and a checksum of 300 more.
- Reading the options, reading and writing puzzle files, and never saving a picture over its puzzle.
- That the key says so when it has more groups than colors.
- That large frames finish within a minute: up to 1000 by 1000 or 1 by 600,000 for `new` and `solve`,
  and 150 by 200 or 1 by 5,000 for pictures.

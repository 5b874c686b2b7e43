# Will the Scaffold Stand

Makes puzzles about why triangles make frames stiff. A flat grid of hinged poles has diagonal braces
in some squares. Can it lean? Where would you add braces, at the lowest cost? Which braces are
redundant? Each brace links its row to its column, and the frame is rigid when they're all linked.

## Running it
Build it with `stet release -o out/scaffold`. Then:

    out/scaffold new --seed 7 -o puzzle.txt       # make a puzzle
    out/scaffold sheet puzzle.txt -o sheet.svg    # the pupils' A4 worksheet
    out/scaffold key puzzle.txt -o key.svg        # the key: how it leans, the fix and the links
    out/scaffold solve puzzle.txt                 # the answer in words
    out/scaffold mark puzzle.txt class.txt        # a line of marking for each pupil, and a tally
    out/scaffold feedback puzzle.txt class.txt Al -o al.svg   # an A4 page to hand back to Al

`new` also takes `--rows`, `--columns`, `--missing` (how many braces the repair adds, so 0 makes a
rigid frame), `--spare` and `--blocked`, which `out/scaffold new --help` explains. Without `-o`, a
command prints what it makes.

Prices run from 1 to 9. For pupils who pay with counters, `--max-price N`, with N from 2 to 9, brings
them down to N or less. The same seed and other options give the same frame, and its cheapest repair has
the same squares, so an older class and a younger one can share a puzzle:

    out/scaffold new --seed 7 --max-price 5 -o younger.txt

A price below N stays, and the others become N. But a square of the cheapest repair becomes N - 1 where N
would let another square tie with it, so that there's still just one right answer.

You can write a puzzle yourself, with a line for each row and a word for each square: `/` or `\` for
a brace, `x` for a blocked square, or a whole-number price. `#` starts a comment, and the file `-` is
standard input. Columns are lettered from the left, and rows are numbered from the top.

    $ printf '%s\n' '/ / 4' '/ \ x' '3 1 2' | out/scaffold solve -
    The frame can lean.
    The cheapest repair costs 3: brace B3 for 1 and C3 for 2.
    The redundant braces are A1, B1, A2 and B2. Any one of them can go, but only one.

A class's answers have a line for each pupil: a name, a colon, and squares in either case, separated by
spaces or commas. No squares means "add nothing", and `impossible` means "it can't be repaired".
Comments are as in puzzles, and either file may be `-`, but not both. In both, byte-order marks at the start
of a line are ignored, so you can join files that begin with one. With that puzzle in shed.txt:

    $ printf '%s\n' 'Zoë Li: b3, C3' 'Al: A3 C1' 'Bo: C2' 'Cy: A3 B3' 'Di: impossible' > class.txt
    $ out/scaffold mark shed.txt class.txt
    Zoë Li: right, for 3.
    Al: rigid for 7, which is 4 too much. Swap C1 for C3 to save 2.
    Bo: not allowed: C2 is blocked.
    Cy: still leans after spending 4. Wasted: A3. To finish, brace C3 for 2.
    Di: wrong, it can be repaired.
    1 of 5 right.

A pupil's page has that pupil's line, and the frame with their braces, leaning if it still can. So that
it can be photocopied, an old brace is thin, the pupil's are thick and have a price tag, and one
that's wasted or should be dropped or swapped is dotted.

A long name or line is wrapped, or set smaller, to stay within the margins. The viewer chooses the font, and
the pages allow for Helvetica and Arial. A wider font, or a character that those two lack, may still overrun.

`-o` replaces a file without asking. But `sheet`, `key` and `feedback` exit 2 if that file is the puzzle or
the answers, however its path is spelled or linked, and even if you edit it during the run. That covers
`- < puzzle.txt`, and exact copies too. A pipe doesn't say where its text came from, so a file that no longer
matches that text can't be recognized: `grep -v '#' p.txt | out/scaffold key - -o p.txt` replaces p.txt.
Standard input that's been partly read, or is open for writing too, counts as a pipe.

A wrong answer isn't an error. The exit code is 2 for a bad option, puzzle or line of answers, or an
unknown name, 3 if the output can't be written, 102 if memory runs out, and 141 if the pipe that it
prints to is closed.

## What's proved
A square is "held" if braces link its row to its column, directly or through other rows and columns.
Otherwise it's "loose". A frame is "rigid" if all its squares are held.

For every puzzle, once it has been read:
- The frame is found to be rigid exactly when it is. Then, and only then, its repair is empty.
- The repair makes it rigid, uses only squares that have a price, and costs the sum of those prices.
  No other repair costs less, and one is found whenever any exists.
- The repair needs each of its squares, even a free one, and names none twice. It lists them cheapest
  first, and of two loose squares at one price, it takes the earlier in reading order.
- A brace is found to be redundant exactly when taking out just that one loosens no square. The braces
  that "can go at once" can all come out together without loosening one, and no larger set could.
  Both lists are in reading order, with no brace twice.
- In the leaning shape, every pole keeps its exact length and every braced square stays square, a pupil's
  too. If the frame can lean, at least one square is out of shape, and otherwise it's upright. No square
  is turned inside out, and each keeps more than a third of its area. Drawing that shape is only tested.

For every pupil's answer, once it has been read:
- A repair is marked right exactly when it uses only priced squares, makes the frame rigid, and no repair
  costs less. `impossible` is right exactly when there's no repair.
- An answer is marked "not allowed" exactly when it names a square that has no price.
- What was spent and how much too much it was are correct, with a repeated square counted once.
- If the frame still leans, the pupil's squares are taken cheapest first, with ties in reading order. The
  wasted ones are exactly those that are already held when their turn comes, and are listed in that order.
- The squares named "to finish" make the frame rigid, have prices, and aren't the pupil's already. No other
  finish costs less, and its ties and order are the same as a repair's. There's always one if the puzzle
  can be repaired.
- Every repair that's too dear gets a drop or a swap that keeps it rigid and saves what it says, which is
  at least 1. No other drop or swap saves more. A tie goes to a drop, then to the earliest square taken
  out, then to the earliest put in, but that choice among ties is only tested.

For every size, seed and choice of options, before a new puzzle is written out:
- A new puzzle can be solved, and has just one cheapest repair, which adds `--missing` braces. Nothing in
  it is free.
- With `--max-price N`, every price is from 1 to N, and none is higher than without it. Every brace, slant
  and blocked square is the same, and so are the squares of the one cheapest repair.
- That option lowers a price to less than N only if another repair would tie for cheapest were the price
  1 higher.

The proofs stop there. They cover the runs that finish, and don't rule out a crash or running out of
memory. They rely on the claims of Stet's own libraries, such as its sorting and union-find.

## What's only tested
- That linked rows and columns really mean a stiff frame. A model of bars and joints that knows
  nothing of links checks the answers on frames of up to 4 by 4, and the ways to move at 6 by 7.
- The words of an answer or of the marking, which are compared with a plain solver's and marker's on
  frames of up to 12 by 30. That includes the tally, and which squares aren't allowed and why.
- The pictures, which are read back out of the SVG on frames of up to 12 by 30: every pole, brace,
  slant, dash, price, name and link, and each group's color. That includes which of a pupil's braces
  are drawn, and which are dotted. No test renders them.
- That a new puzzle follows `--spare` and `--blocked`, and has no price above 9 without `--max-price`.
- That a seed keeps making the same puzzle. Ten whole files are pinned, six of them with `--max-price`,
  and a checksum of 300 more.
- Reading the options and a class's answers, reading and writing puzzle files, and never saving a
  picture over its puzzle or the answers, even if they're edited, moved or linked during the run.
- That the key and a pupil's page warn that a loose square may look square, just when there are more than
  eight groups, and that the worksheet says how to name a square.
- That the worksheet and a pupil's page stay A4, with their sentences inside the margins. These are
  measured with a table of widths, for ASCII and a few other characters.
- That large frames finish within a minute: up to 1000 by 1000 or 1 by 600,000 for `new` and `solve`,
  1000 by 1000 or 2 by 300,000 for marking three pupils, and 150 by 200 or 1 by 5,000 for pictures.

# Will the Scaffold Stand

This program makes puzzles for a design class about why triangles make frames stiff. A flat grid of
hinged poles has diagonal braces in some squares. Pupils work out whether it can lean, where to add braces
at the lowest cost, and which braces are redundant. The trick is that each brace links its row to its
column, and the frame is rigid when they're all linked.

The program also draws the worksheet and the key, marks the class's answers, and draws a page to hand
back to each pupil. The pages are SVG files, which you can open and print in a browser.

## From a new puzzle to a pupil's page
Run these commands in order, from the top of this project. First build the program.

    $ stet release -o out/scaffold

Make a puzzle. The same seed always makes the same one.

    $ out/scaffold new --seed 7 -o puzzle.txt

Draw the pupils' A4 worksheet, and your key, which shows how the frame leans, the fix and the links.

    $ out/scaffold sheet puzzle.txt -o sheet.svg
    $ out/scaffold key puzzle.txt -o key.svg

You can also get the answer in words. Columns are lettered from the left, and rows are numbered from the top.

    $ out/scaffold solve puzzle.txt
    The frame can lean.
    The cheapest repair costs 11: brace B5 for 2, F4 for 3 and E6 for 6.
    The redundant braces are A1, B1, A6 and B6. Any one of them can go, but only one.

When the worksheets come back, put the pupils' repairs in a file, and mark them.

    $ printf '%s\n' 'Zoë Li: e6, b5, F4' 'Al: A5 F4 E6' 'Bo: C1' 'Cy: B5 D2 F4' 'Di: impossible' > class.txt
    $ out/scaffold mark puzzle.txt class.txt
    Zoë Li: right, for 11.
    Al: rigid for 13, which is 2 too much. Swap A5 for B5 to save 2.
    Bo: not allowed: C1 is blocked.
    Cy: still leans after spending 7. Wasted: D2. To finish, brace E6 for 6.
    Di: wrong, it can be repaired.
    1 of 5 right.

That file has a line for each pupil: a name, a colon, and squares in either case, separated by spaces or
commas. No squares means "add nothing", and `impossible` means "it can't be repaired".

Finally, draw an A4 page to hand back.

    $ out/scaffold feedback puzzle.txt class.txt Al -o al.svg

It has that pupil's line of marking, and the frame with their braces, leaning if it still can. So that
it can be photocopied, an old brace is thin, the pupil's are thick and have a price tag, and one
that's wasted or should be dropped or swapped is dotted.

## Other puzzles
`new` also takes `--rows`, `--columns`, `--missing` (how many braces the repair adds, so 0 makes a
rigid frame), `--spare` and `--blocked`, which `out/scaffold new --help` explains.

Prices run from 1 to 9. For pupils who pay with counters, `--max-price N`, with N from 2 to 9, brings
them down to N or less. The same seed and other options give the same frame, and its cheapest repair has
the same squares, so an older class and a younger one can share a puzzle.

    $ out/scaffold new --seed 7 --max-price 5 -o younger.txt

A price below N stays, and the others become N. But a square of the cheapest repair becomes N - 1 where N
would let another square tie with it, so that there's still just one right answer.

You can write a puzzle yourself, with a line for each row and a word for each square: `/` or `\` for
a brace, `x` for a blocked square, or a whole-number price.

    $ printf '%s\n' '/ / 4' '/ \ x' '3 1 2' > shed.txt
    $ out/scaffold solve shed.txt
    The frame can lean.
    The cheapest repair costs 3: brace B3 for 1 and C3 for 2.
    The redundant braces are A1, B1, A2 and B2. Any one of them can go, but only one.

## The fine print
**Reading.** In a puzzle or a class's answers, `#` starts a comment. Byte-order marks at the start of a line
are ignored, so you can join files that begin with one. Either file may be `-`, for standard input, but not both.

**Saving.** Without `-o`, a command prints what it makes. `-o` replaces a file without asking. But `sheet`,
`key` and `feedback` exit 2 if that file is the puzzle or the answers that they read, however its path is spelled
or linked, and even if you edit it during the run. That covers `- < puzzle.txt`, and exact copies too.

**Pipes.** A pipe doesn't say where its text came from, so a file that no longer matches that text can't be
recognized: `grep -v '#' p.txt | out/scaffold key - -o p.txt` would replace a p.txt that has a comment.
Standard input that's been partly read, or is open for writing too, counts as a pipe.

**Fonts.** A long name or line is wrapped, or set smaller, to stay within the margins. The viewer chooses the
font, and the pages allow for Helvetica and Arial. A wider font, or a character that those two lack, may
still overrun.

**Exit codes.** A wrong answer isn't an error. The exit code is 2 for a bad option, puzzle or line of answers,
or an unknown name, 3 if the output can't be written, 102 if memory runs out, and 141 if the pipe that it
prints to is closed.

## What's proved
A square is "held" if braces link its row to its column, directly or through other rows and columns.
Otherwise it's "loose". A frame is "rigid" if all its squares are held.

For every puzzle, once it has been read:
- The frame is found to be rigid exactly when it is. Then, and only then, its repair is empty.
- The repair makes it rigid, uses only squares that have a price, and costs the sum of those prices.
  No other repair costs less, and one is found whenever any exists.
- The repair needs each of its squares, even a free one, and names none twice. It lists them cheapest
  first, and of two loose squares at one price, it takes the earlier in reading order.
- A brace is found to be redundant exactly when taking out just that one loosens no square. The braces
  that "can go at once" can all come out together without loosening one, and no larger set could.
  Both lists are in reading order, with no brace twice.
- In the leaning shape, every pole keeps its exact length and every braced square stays square, a pupil's
  too. If the frame can lean, at least one square is out of shape, and otherwise it's upright. No square
  is turned inside out, and each keeps more than a third of its area. Drawing that shape is only tested.

For every pupil's answer, once it has been read:
- A repair is marked right exactly when it uses only priced squares, makes the frame rigid, and no repair
  costs less. `impossible` is right exactly when there's no repair.
- An answer is marked "not allowed" exactly when it names a square that has no price.
- What was spent and how much too much it was are correct, with a repeated square counted once.
- If the frame still leans, the pupil's squares are taken cheapest first, with ties in reading order. The
  wasted ones are exactly those that are already held when their turn comes, and are listed in that order.
- The squares named "to finish" make the frame rigid, have prices, and aren't the pupil's already. No other
  finish costs less, and its ties and order are the same as a repair's. There's always one if the puzzle
  can be repaired.
- Every repair that's too dear gets a drop or a swap that keeps it rigid and saves what it says, which is
  at least 1. No other drop or swap saves more. A tie goes to a drop, then to the earliest square taken
  out, then to the earliest put in, but that choice among ties is only tested.

For every size, seed and choice of options, before a new puzzle is written out:
- A new puzzle can be solved, and has just one cheapest repair, which adds `--missing` braces. Nothing in
  it is free.
- With `--max-price N`, every price is from 1 to N, and none is higher than without it. Every brace, slant
  and blocked square is the same, and so are the squares of the one cheapest repair.
- That option lowers a price to less than N only if another repair would tie for cheapest were the price
  1 higher.

The proofs stop there. They cover the runs that finish, and don't rule out a crash or running out of
memory. They rely on the claims of Stet's own libraries, such as its sorting and union-find.

## What's only tested
- Linked rows and columns really mean a stiff frame. A model of bars and joints that knows
  nothing of links checks the answers on frames of up to 4 by 4, and the ways to move at 6 by 7.
- The words of an answer or of the marking are compared with a plain solver's and marker's, on
  frames of up to 12 by 30. That includes the tally, and which squares aren't allowed and why.
- The pictures are read back out of the SVG on frames of up to 12 by 30: every pole, brace,
  slant, dash, price, name and link, and each group's color. That includes which of a pupil's braces
  are drawn, and which are dotted. No test renders them.
- A new puzzle follows `--spare` and `--blocked`, and has no price above 9 without `--max-price`.
- A seed keeps making the same puzzle. Ten whole files are pinned, six of them with `--max-price`,
  and so is a checksum of 300 more.
- Options, puzzles and a class's answers are read as described above, and a written puzzle reads back.
- A picture isn't saved over its puzzle or the answers, even if they're edited, moved or linked during the run.
- The key and a pupil's page warn that a loose square may look square, just when there are more than
  eight groups. The worksheet says how to name a square.
- The worksheet and a pupil's page stay A4, with their sentences inside the margins. These are
  measured with a table of widths, for ASCII and a few other characters.
- Large frames finish within a minute: up to 1000 by 1000 or 1 by 600,000 for `new` and `solve`,
  1000 by 1000 or 2 by 300,000 for marking three pupils, and 150 by 200 or 1 by 5,000 for pictures.

## Working on the code
Start at src/main.stet, which has the commands. From there, maker.stet makes a puzzle, answer.stet solves
it, marking.stet marks a pupil's answer, and pages.stet lays out the pages. They all build on frame.stet and
links.stet. The longer proofs are in src/proofs/.

A module's tests are beside it, in a .tests file. Those without a module are the tests' slow models and their
readers of SVG. The scripts in test/ try the built program. To check a change, run `stet prove --thorough`,
and then `stet test --thorough --scripts`.

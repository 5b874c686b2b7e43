# Notes

## Open questions about the spec
None.

## Rules that must always hold
1. A frame is called rigid exactly when its braces link all its rows and columns.
2. A repair uses only priced squares, never a blocked or braced one, makes the frame rigid, and costs
   the sum of its prices. The answer gives a cheapest repair, and says there's none only when that's so.
3. A brace is called redundant exactly when the frame is as stiff without just that one.
4. In a leaning picture, whether the key's or a pupil's, every pole keeps its length and every braced
   square stays square, the pupil's too. A frame that can lean is really drawn leaning.
5. Every puzzle that the program makes can be solved, and has just one cheapest repair.
6. A new puzzle's first line is a comment with a command that makes that same puzzle, in every later
   version too. If `--max-price` was given, even as 9, the command has it just before `--seed`.
7. `--max-price N` makes every price from 1 to N, and changes no brace, slant or blocked square.
8. A pupil's squares are marked right exactly when they're a repair, and no repair costs less.
9. Advice always works: a finish makes the frame rigid, and every repair that's too dear gets a change
   that keeps it rigid and saves what it says.
10. A picture is never saved over a file named as its puzzle or its answers, whatever that file holds
    by then, or over an exact copy of either, even if they came through a pipe.
11. Byte-order marks at the start of a line never change what a puzzle or a class's answers mean.
12. The worksheet and a pupil's page are each one A4 page, with all their sentences inside the margins.
    Pictures are scaled to fit, and only the key's page grows longer, if its answers need the room.

## Other rules
Puzzles and their answers:
- A puzzle file is ASCII or UTF-8. A line may end in LF, CR LF, CR or any other Unicode line break.
- A side can have up to 2^30 squares, so in practice memory is the only limit on a frame's size.
- The frame isn't pinned to the ground. Only braces link its rows and columns.
- A price may be 0.
- A puzzle that can't be repaired isn't an error. The answer says so, and the key still shows it leaning.

Making a puzzle:
- `--spare` gives fewer braces than it asks for if the groups have no squares left for them.
- `--blocked` always leaves one square open besides the repair's, if there is one, even at 100.
- Without `--missing`, a frame that needs fewer than three braces is made with none.

A class's answers:
- `impossible` may be in either case. A square's letters and digits are ASCII, and `b03` is B3. One in
  row 0, or too far out for any frame, is just outside the frame.
- A name ends at the first colon. An accent counts the same whether it's typed as one character or two.
  A byte that isn't UTF-8 is shown as U+FFFD, and on a page so is a character that SVG forbids.
- `Al` and `al` are two pupils, and `feedback` needs a name's capitals, and the spaces inside it, as the
  answers have them.
- Answers with no pupils aren't an error: the tally is `0 of 0 right.`

Pictures:
- The leaning picture holds still the group of linked rows and columns that has the most columns,
  in front of a gray outline of the upright frame. The other groups share seven tilts and seven
  colors, so with more than eight groups some look alike, and a loose square may be drawn square.
- A pupil's page leaves out the braces that aren't allowed, both from its picture and when it counts
  the groups. It doesn't draw the finish or the swap's new brace, and its poles are all one color.
- One terminal or pipe may be both an input and the output.

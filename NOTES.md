# Notes

## Open questions about the spec
None.

## Rules that must always hold
1. A frame is called rigid exactly when its braces link all its rows and columns.
2. The repair makes the frame rigid, and I'm told there's none only when there really is none.
3. No pupil can find a cheaper repair than the key's, and the key's total is the sum of its prices.
4. A repair never uses a blocked square, or one that's already braced.
5. In the leaning picture every pole keeps its length and every braced square stays square, and a
   frame that can lean is really drawn leaning.
6. A brace is called redundant exactly when the frame is as stiff without it.
7. Every puzzle that the program makes can be solved, and has just one cheapest repair.
8. The command on a saved puzzle's first line makes that same puzzle, in every later version too.
9. A pupil's repair is marked right exactly when it uses only priced squares, makes the frame rigid,
   and no repair costs less.
10. Advice always works: a finish makes the frame rigid, and every repair that's too dear gets a change
    that keeps it rigid and saves what it says.
11. In a pupil's picture every pole keeps its length, and every braced square, the pupil's too, stays
    square.
12. In a puzzle made with `--max-price N`, every price is from 1 to N.
13. That option changes nothing in the frame but prices. Every brace, its slant and every blocked square
    are as they'd be without it.
14. A picture is never saved over a file named as its puzzle or its answers, whatever that file holds
    by then.
15. Byte-order marks at the start of a line never change what a puzzle or a class's answers mean.
16. The worksheet and a pupil's page are each one A4 page, with all their sentences inside the margins.

## Other rules
- A brace is redundant if it can go alone. So all four braces of a loop are, although only one can go.
- The frame isn't pinned to the ground. Only braces link its rows and columns.
- If a hand-written puzzle has several cheapest repairs, the answer gives just one: of two squares
  at one price, it prefers the earlier in reading order. A pupil's repair at the same cost is right too.
- A puzzle file is ASCII or UTF-8. A line may end in LF, CR LF, CR or any other Unicode line break.
- A price may be 0, but a free brace is only added if it's needed.
- A puzzle that can't be repaired isn't an error. The answer says so, and the key still shows it leaning.
- The leaning picture holds still the group of linked rows and columns that has the most columns,
  in front of a gray outline of the upright frame. The other groups share seven tilts and seven
  colors, so with more than eight groups some look alike, and a loose square may be drawn square.
  The key then says so. So does a pupil's page, which counts the groups with the pupil's allowed braces.
- A new puzzle's first line is a comment with the command that makes it again. Its prices are 1 to 9,
  or to `--max-price`. If that's given, even as 9, the comment has it just before `--seed`.
- `--spare` gives fewer braces than it asks for if the groups have no squares left for them.
- `--blocked` always leaves one square open besides the repair's, if there is one, even at 100.
- Without `--missing`, a frame that needs fewer than three braces is made with none.
- A picture isn't saved over an exact copy of its puzzle or its answers, even if those came
  through a pipe. Any other file is replaced. One terminal or pipe may be both an input and the output.
- Pictures are scaled to fit A4, and the key's page grows longer if its answers need the room. A pupil's
  page is always A4, so a very long line of marking is set smaller.
- A side can have up to 2^30 squares, so in practice memory is the only limit on a frame's size.
- In a class's answers, `impossible` may be in either case. A square's letters and digits are ASCII, and
  `b03` is B3. One in row 0, or too far out for any frame, is just outside the frame.
- A name ends at the first colon. An accent counts the same whether it's typed as one character or two.
  A byte that isn't UTF-8 is shown as U+FFFD, and on a page so is a character that SVG forbids.
- `Al` and `al` are two pupils, and `feedback` needs a name's capitals, and the spaces inside it, as the
  answers have them.
- Answers with no pupils aren't an error: the tally is `0 of 0 right.`
- A pupil's squares are taken cheapest first, with ties in reading order, and one is wasted if it's
  held by then. A finish keeps them all, and has the ties and the order of `solve`.
- A repair that's too dear gets the one drop or swap that saves most. A tie goes to a drop, then to the
  earliest square taken out, then to the earliest put in.
- A pupil's page leaves out the braces that aren't allowed. It doesn't draw the finish or the swap's new
  brace, and its poles are all one color.

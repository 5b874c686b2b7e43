# Notes

## Open questions about the spec
- **What makes a brace redundant?** Here, a brace is redundant if taking it out, and leaving all the
  others in, lets nothing move that couldn't move before. So all four braces of a loop are redundant,
  although only one of them can go. The answers also say how many can go at once.
- **Is the frame fixed to the ground?** Here it isn't: it lies flat, as on a table. Pinning its feet
  would link all the columns, and the spec's rule counts only braces as links.
- **Should `--spare` be exact?** Here the groups are chosen first, and get the spare braces that fit,
  with no warning. So the usual frame with `--spare 3` has just two about a third of the time, and a
  4 by 4 with the usual `--missing 3` has none. Choosing groups to fit would need a new option (rule 8).
- **Should large frames be printable?** Here every frame is shrunk onto one page, so the key is hard
  to read at 30 columns, and has just eight colors. It could use larger paper, or number the groups.

## Rules that must always hold
1. A frame is called rigid exactly when its braces link all its rows and columns.
2. The repair makes the frame rigid, and I'm told there's none only when there really is none.
3. No pupil can find a cheaper repair than the key's, and the key's total is the sum of its prices.
4. A repair never uses a blocked square, or one that's already braced.
5. In the leaning picture every pole keeps its length and every braced square stays square, and a
   frame that can lean is really drawn leaning.
6. A brace is called redundant exactly when the frame is as stiff without it.
7. Every puzzle that the program makes can be solved, and has just one cheapest repair.
8. The command on a saved puzzle's first line makes that same puzzle, in every later version too.

## Other rules
- If a hand-written puzzle has several cheapest repairs, the answer gives just one: of two squares
  at one price, it prefers the earlier in reading order. A pupil's repair at the same cost is right too.
- A puzzle file is ASCII or UTF-8. A line may end in LF, CR LF, CR or any other Unicode line break.
- A price may be 0, but a free brace is only added if it's needed.
- A puzzle that can't be repaired isn't an error. The answer says so, and the key still shows it leaning.
- The leaning picture holds still the group of linked rows and columns that has the most columns,
  in front of a gray outline of the upright frame. The other groups share seven tilts and seven
  colors, so with more than eight groups some look alike, and a loose square may be drawn square.
  The key then says so.
- A new puzzle's first line is a comment with the command that makes it again. Its prices are 1 to 9.
- `--spare` gives fewer braces than it asks for if the groups have no squares left for them.
- `--blocked` always leaves one square open besides the repair's, if there is one, even at 100.
- Without `--missing`, a frame that needs fewer than three braces is made with none.
- A picture is never saved over its puzzle's file, or an exact copy of it, even if the puzzle came
  through a pipe. Any other file is replaced.
- Pictures are scaled to fit A4, and the key's page grows longer if its answers need the room.
- A side can have up to 2^30 squares, so in practice memory is the only limit on a frame's size.

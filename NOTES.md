# Notes

## Open questions about the spec
- **What makes a brace redundant?** Here, a brace is redundant if taking it out, and leaving all the
  others in, lets nothing move that couldn't move before. So all four braces of a loop are redundant,
  although only one of them can go. The answers also say how many can go at once.
- **Is the frame fixed to the ground?** Here it isn't: it lies flat, as on a table. Pinning its feet
  would link all the columns, and the spec's rule counts only braces as links.

## Rules that must always hold
1. A frame is called rigid exactly when its braces link all its rows and columns.
2. The repair makes the frame rigid, and I'm told there's none only when there really is none.
3. No pupil can find a cheaper repair than the key's, and the key's total is the sum of its prices.
4. A repair never uses a blocked square, or one that's already braced.
5. In the leaning picture every pole keeps its length and every braced square stays square, and a
   frame that can lean is really drawn leaning.
6. A brace is called redundant exactly when the frame is as stiff without it.
7. Every puzzle that the program makes can be solved, and has just one cheapest repair.

// Finds the braces that are in a loop of links, which are those that the others would hold.
part proofs/loops

import ./frame { Frame, Square, all_but }
import ./links { Links, column_line, group, holds, row_line }

pub spec fn is_in_loop(braces: [Square], square: Square) -> Bool {
  braces.has(square) and holds(all_but(braces, square), square)
}

fn is_on(square: Square, line: Size) -> Bool {
  row_line(square.row) == line or column_line(square.column) == line
}

// The line that this brace links to `line`.
fn far_end(brace: Square, line: Size) -> Size {
  if row_line(brace.row) == line { column_line(brace.column) } else { row_line(brace.row) }
}

// A loop that leaves a line by one brace comes back by another. So it's two of the line's braces
// whose far ends are linked by the rest of the frame.
fn through(braces: [Square], line: Size) -> Set<Square> {
  claim every square: Square {
    result.has(square) == (is_on(square, line) and is_in_loop(braces, square))
  } by {
    loop_has_a_partner(braces, line, square)
  }

  var rest = Links.of(braces.filter(brace => not is_on(brace, line)))
  own = braces.filter(brace => is_on(brace, line))
  var reached = List<Size>()
  for brace in own { reached.push(rest.group_of(far_end(brace, line))) }

  sharing_a_group(own, reached)
}

// Each brace has the group at its position.
spec fn shares_its_group(braces: [Square], groups: [Size], square: Square) -> Bool {
  any i in 0..braces.size {
    braces[i] == square
      and any j in 0..braces.size { braces[j] != square and groups[j] == groups[i] }
  }
}

fn sharing_a_group(braces: [Square], groups: [Size]) -> Set<Square> {
  require groups.size == braces.size
  claim every square: Square {
    result.has(square) == shares_its_group(braces, groups, square)
  }

  var first_in = Map<Size, Size>(), sharing = Set<Square>()
  for at, brace in braces {
    invariant every key, i in first_in { i < at and groups[i] == key }
    invariant every i in 0..at {
      first_in.get(groups[i]) is some(j)
        and (braces[j] == braces[i] or (sharing.has(braces[i]) and sharing.has(braces[j])))
    }

    invariant every square in sharing { shares_its_group(braces, groups, square) }

    first = braces[first_in.get_or_insert(groups[at], at)]
    if first != brace {
      sharing.add(first)
      sharing.add(brace)
    }
  }

  sharing
}

// This goes over the braces once for each line of the frame's shorter side.
pub fn find(frame: Frame, braces: [Square]) -> Set<Square> {
  claim every square: Square {
    if frame.has(square) { result.has(square) == is_in_loop(braces, square) }
  }

  by_rows = frame.rows <= frame.columns
  var found = Set<Square>()
  for at in 0..min(frame.rows, frame.columns) {
    invariant every square: Square {
      found.has(square)
        == (is_in_loop(braces, square)
          and if by_rows { square.row < at } else { square.column < at })
    }

    line = if by_rows { row_line(at) } else { column_line(at) }
    found.add_all(through(braces, line))
  }

  found
}

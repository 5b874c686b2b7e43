// A brace links its square's row to its column. Rows and columns that are linked, directly or by
// way of others, form a group, which can only turn as one piece.
part proofs/links

import graph
import ./frame { Frame, Index, Square }

// A line is a row or a column. Rows get the even numbers, and columns the odd ones.
pub fn row_line(row: Index) -> Size { 2 * row }
pub fn column_line(column: Index) -> Size { 2 * column + 1 }

// The code and its claims share those numbers, so this checks that no two lines have the same one.
pub proof fn lines_differ(a: Index, b: Index) {
  claim row_line(a) != column_line(b)
  claim a == b or (row_line(a) != row_line(b) and column_line(a) != column_line(b))
}

// The group that these braces put a line in, which is named after its lowest line.
pub spec fn group(braces: [Square], line: Int) -> Int {
  last = braces.last() else return line
  earlier = braces[..braces.size - 1]
  of_row = group(earlier, row_line(last.row))
  of_column = group(earlier, column_line(last.column))
  before = group(earlier, line)
  if before == of_row or before == of_column { min(of_row, of_column) } else { before }
}

// The braces link this square's row to its column, so it can't be pushed out of shape.
pub spec fn holds(braces: [Square], square: Square) -> Bool {
  group(braces, row_line(square.row)) == group(braces, column_line(square.column))
}

pub spec fn holds_all(braces: [Square], squares: [Square]) -> Bool {
  every square in squares { holds(braces, square) }
}

// The braces link every row of the frame to every column.
pub spec fn is_rigid(frame: Frame, braces: [Square]) -> Bool {
  every square: Square {
    if frame.has(square) { holds(braces, square) }
  }
}

// As these squares are braced in order, each one is still loose when its turn comes.
pub spec fn has_no_spare(braces: [Square], added: [Square]) -> Bool {
  every k in 0..added.size { not holds(braces + added[..k], added[k]) }
}

// The groups that some braces make.
pub type Links { sets: graph.UnionFind, pub readonly braces: ProofOnly<List<Square>> }
  claim every line: Int { @sets.smallest_in_set(line) == group(@braces, line) }

pub fn Links.of(braces: [Square]) -> Links {
  claim result.braces == braces

  var links = Links { sets: graph.UnionFind.new(), braces: proof_only([]) }
  for brace in braces { links.add(brace) }

  links
}

pub fn Links.add(edit self, brace: Square) {
  claim @braces == old @braces + [brace]

  _ = @sets.union(row_line(brace.row), column_line(brace.column))
  @braces = proof_only(@braces + [brace])
}

// The group of each line below `limit`.
pub fn Links.groups_below(self, limit: Size) -> List<Size> {
  claim result.size == limit and every line in 0..limit { result[line] == group(@braces, line) }

  @sets.labels(limit)
}

// This and the next two edit the links only to make later lookups quicker.
pub fn Links.group_of(edit self, line: Size) -> Size {
  claim result == group(@braces, line) and @braces == old @braces

  @sets.find(line)
}

pub fn Links.is_held(edit self, square: Square) -> Bool {
  claim result == holds(@braces, square) and @braces == old @braces

  @sets.find(row_line(square.row)) == @sets.find(column_line(square.column))
}

pub fn Links.stiffens(edit self, frame: Frame) -> Bool {
  claim result == is_rigid(frame, @braces) and @braces == old @braces

  for square in frame.squares() {
    if not @is_held(square) { return false }
  }

  true
}

// Whether the frame is rigid as it is.
pub fn stands(frame: Frame) -> Bool {
  claim result == is_rigid(frame, frame.braces())

  var links = Links.of(frame.braces())
  links.stiffens(frame)
}

// This square is the first of the candidates that the braces don't hold.
pub spec fn is_first_loose(braces: [Square], candidates: [Square], square: Square) -> Bool {
  any at in 0..candidates.size {
    candidates[at] == square and not holds(braces, square) and holds_all(braces, candidates[..at])
  }
}

// Tries the candidates in order, and keeps each one that the braces and the ones kept so far don't
// already hold.
pub fn needed(braces: [Square], candidates: [Square]) -> List<Square> {
  claim every square in result { candidates.has(square) }
  claim holds_all(braces + result, candidates) and has_no_spare(braces, result)
  claim every k in 0..result.size { is_first_loose(braces + result[..k], candidates, result[k]) }

  var links = Links.of(braces), kept = List<Square>()
  for candidate in candidates {
    invariant links.braces == braces + kept
    invariant every square in kept { candidates.has(square) }

    if not links.is_held(candidate) {
      links.add(candidate)
      kept.push(candidate)
    }
  }

  kept
}

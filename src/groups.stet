// Numbers the groups of linked rows and columns, so that a picture can give each a tilt and a
// color.
import ./frame { Frame, Index, Square }
import ./links { Links, column_line, holds, row_line }

// Group 0 is one with the most columns. A picture holds it still, so that the frame keeps as level
// a base as it can, and `anchor` is the first of its columns.
pub data Groups { of_row: List<Size>, of_column: List<Size>, anchor: Index, count: Size }

pub spec fn Groups.fit(self, frame: Frame) -> Bool {
  @of_row.size == frame.rows
    and @of_column.size == frame.columns
    and @anchor < frame.columns
    and @of_column[@anchor] == 0
}

// Whether the square's row and column are in one group.
pub fn Groups.hold(self, square: Square) -> Bool {
  @of_row[square.row] == @of_column[square.column]
}

// Returns the position of `root` in `seen`, and adds it first if it's new.
fn number(edit seen: List<Size>, root: Size) -> Size {
  claim (old seen).is_prefix_of(seen) and seen.find(root) == result

  if seen.find(root) is some(at) { return at }
  seen.push(root)
  seen.size - 1
}

fn number_all(edit seen: List<Size>, roots: [Size]) -> List<Size> {
  claim (old seen).is_prefix_of(seen) and result.size == roots.size
  claim every at in 0..roots.size { seen.find(roots[at]) == result[at] }

  var numbers = List<Size>()
  for root in roots { numbers.push(number(edit seen, root)) }

  numbers
}

pub fn Groups.of(frame: Frame, braces: [Square]) -> Groups {
  claim result.fit(frame)
  claim every square: Square {
    if frame.has(square) { result.hold(square) == holds(braces, square) }
  }

  roots = Links.of(braces).groups_below(2 * max(frame.rows, frame.columns))
  row_roots = List.filled_by(frame.rows, row => roots[row_line(row)])
  column_roots = List.filled_by(frame.columns, column => roots[column_line(column)])
  anchor = column_roots.find_max_by(root => column_roots.count(other => other == root))
    else panic("a frame has a column")

  var seen: List<Size> = [column_roots[anchor]]
  of_row = number_all(edit seen, row_roots)
  of_column = number_all(edit seen, column_roots)
  Groups { of_row, of_column, anchor, count: seen.size }
}

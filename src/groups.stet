// Numbers the groups of linked rows and columns, so that a picture can give each a tilt and a
// color.
import ./frame { Frame, Index, Square }
import ./links { Links, column_line, holds, row_line }

// Group 0 is one with the most columns. A picture holds it still, so that the frame keeps as level
// a base as it can, and `anchor` is the first of its columns.
pub data Groups { of_row: List<Size>, of_column: List<Size>, anchor: Index, count: Size }

pub spec fn Groups.fit(self, frame: Frame) -> Bool {
  @of_row.size == frame.rows
    and @of_column.size == frame.columns
    and @anchor < frame.columns
    and @of_column[@anchor] == 0
}

// Whether the square's row and column are in one group.
pub fn Groups.hold(self, square: Square) -> Bool {
  @of_row[square.row] == @of_column[square.column]
}

// Every row is then in the anchor's group, and every column is in the first row's.
pub proof fn rigid_is_one_group(frame: Frame, groups: Groups) {
  require groups.fit(frame),
    every square: Square {
      if frame.has(square) { groups.hold(square) }
    }

  claim every row in 0..frame.rows { groups.of_row[row] == 0 }
  claim every column in 0..frame.columns { groups.of_column[column] == 0 }

  prove every row in 0..frame.rows { groups.of_row[row] == 0 } by {
    square = Square { row, column: groups.anchor }
    prove frame.has(square) and groups.hold(square)
  }

  prove every column in 0..frame.columns { groups.of_column[column] == 0 } by {
    square = Square { row: 0, column }
    prove frame.has(square) and groups.hold(square)
  }
}

// Gives each root a number, in the order that they're first seen.
type Numbering { of_root: Map<Size, Size> = Map() }
  claim every root, number in @of_root {
    number < @of_root.size and every other, its in @of_root { other == root or its != number }
  }

fn Numbering.number(edit self, root: Size) -> Size {
  claim @of_root.get(root) == result and result <= (old @of_root).size
  claim every known, number in old @of_root { @of_root.get(known) == number }

  next = @of_root.size
  @of_root.get_or_insert(root, next)
}

fn Numbering.number_all(edit self, roots: [Size]) -> List<Size> {
  claim result.size == roots.size
  claim every at in 0..roots.size { @of_root.get(roots[at]) == result[at] }
  claim every known, number in old @of_root { @of_root.get(known) == number }

  var numbers = List<Size>()
  for root in roots { numbers.push(@number(root)) }

  numbers
}

pub fn Groups.of(frame: Frame, braces: [Square]) -> Groups {
  claim result.fit(frame)
  claim every square: Square {
    if frame.has(square) { result.hold(square) == holds(braces, square) }
  }

  roots = Links.of(braces).groups_below(2 * max(frame.rows, frame.columns))
  row_roots = List.filled_by(frame.rows, row => roots[row_line(row)])
  column_roots = List.filled_by(frame.columns, column => roots[column_line(column)])
  var widths = Map<Size, Int>()
  for root in column_roots { widths.increment(root) }
  anchor = column_roots.find_max_by(root => widths[root]) else panic("a frame has a column")

  var numbering = Numbering {}
  _ = numbering.number(column_roots[anchor])
  of_row = numbering.number_all(row_roots)
  of_column = numbering.number_all(column_roots)
  Groups { of_row, of_column, anchor, count: numbering.of_root.size }
}

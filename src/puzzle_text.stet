// Reads and writes a puzzle file, which has a line for each row and a word for each square.
import ./frame { Cell, Frame, Price, Side }
import ./text_lines

pub type Problem =
  | no_rows
  | too_large
  | bad_square(line: Int, position: Int)
  | uneven_row(line: Int, found: Int, expected: Int)

pub fn Problem.message(self) -> Text {
  match self {
    :no_rows => "the puzzle has no squares"
    :too_large => "the puzzle has more than {frame.max_side} rows or columns"
    :bad_square(line, position) =>
      "line {line}, square {position}: expected /, \\, x or a price from 0 to {Int.max_value()}"
    :uneven_row(line, found, expected) => "line {line}: this row has {found.with_noun("square", "squares")}, but the first has {expected}"
  }
}

fn parse_cell(word: Str) -> Cell? {
  match word {
    "/" => :braced(:rising)
    "\\" => :braced(:falling)
    "x" | "X" => :blocked
    else => :priced(try Price.of(try word.to_u64()))
  }
}

pub fn parse(text: Str) -> Frame {
  var cells = List<List<Cell>>()
  for index, line in text_lines.uncommented(text) {
    var row = List<Cell>()
    for word in line.words() {
      row.push(parse_cell(word) else fail Problem.bad_square(index + 1, row.size + 1))
    }

    if row.is_empty() { continue }
    if cells.first() is some(first) and first.size != row.size {
      fail Problem.uneven_row(index + 1, row.size, first.size)
    }

    cells.push(row)
  }

  top = cells.first() else fail Problem.no_rows
  rows = Side.of(cells.size) else fail Problem.too_large
  columns = Side.of(top.size) else fail Problem.too_large
  Frame { rows, columns, cells }
}

fn cell_word(cell: Cell) -> Text {
  match cell {
    :braced(:rising) => "/"
    :braced(:falling) => "\\"
    :blocked => "x"
    :priced(price) => "{price}"
  }
}

pub fn format(frame: Frame) -> Text {
  frame.cells.map(row => row.map(cell_word).join(" ") + "\n").join("")
}

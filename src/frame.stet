// A flat grid of hinged poles, and what each of its squares holds.

// This keeps the number of every row and column within the 32 bits that union-find works in.
pub const max_side = 1 << 30

pub type Side = Int where 1 <= it <= max_side
pub type Index = Int where 0 <= it < max_side
pub type Price = Int where it >= 0

// The way that a diagonal runs, from left to right. It makes no difference to the stiffness.
pub type Slant = rising | falling
pub type Cell = braced(Slant) | priced(Price) | blocked

// Rows count from the top and columns from the left, both from 0.
pub data Square { row: Index, column: Index }

// Reading order goes along each row from the left, and takes the rows from the top.
pub fn Square.is_before(self, other: Square) -> Bool {
  @row < other.row or (@row == other.row and @column < other.column)
}

// No square is in such a list twice.
pub spec fn in_reading_order(squares: [Square]) -> Bool {
  every later in 0..squares.size {
    every earlier in 0..later { squares[earlier].is_before(squares[later]) }
  }
}

pub spec fn all_but(braces: [Square], left_out: Square) -> [Square] {
  braces.filter(brace => brace != left_out)
}

// Names a column as a spreadsheet does: A to Z, then AA, AB and so on.
pub fn column_name(column: Index) -> Text {
  letter = "{Char(u8(Int('A') + column % 26))}"
  if column < 26 { letter } else { column_name(column / 26 - 1) + letter }
}

pub fn row_name(row: Index) -> Text { "{row + 1}" }
pub fn Square.name(self) -> Text { column_name(@column) + row_name(@row) }

expect Square { row: 1, column: 2 }.name() == "C2"
expect [25, 26, 51, 701, 702].map(at => column_name(Index(at))) == ["Z", "AA", "AZ", "ZZ", "AAA"]

pub data Frame { rows: Side, columns: Side, cells: List<List<Cell>> }
  where cells.size == rows, cells.all(row => row.size == columns)

pub fn Frame.has(self, square: Square) -> Bool {
  claim result == (@cells.get(square.row) is some(row) and row.get(square.column) is not none)

  square.row < @rows and square.column < @columns
}

// Returns none for a square that's outside the frame.
pub fn Frame.cell(self, square: Square) -> Cell? {
  claim if @has(square) { result == @cells[square.row][square.column] } else { result is none }

  if @has(square) { @cells[square.row][square.column] } else { none }
}

pub fn Frame.set(edit self, square: Square, cell: Cell) {
  require @has(square)
  claim @rows == old @rows and @columns == old @columns and @cell(square) == cell
  claim every other: Square { other == square or @cell(other) == (old self).cell(other) }

  @cells[square.row][square.column] = cell
}

pub fn Frame.is_for_sale(self, square: Square) -> Bool {
  claim result == (@has(square) and @cells[square.row][square.column] is not :braced(_) | :blocked)

  @cell(square) is some(:priced(_))
}

// What a brace costs in this square, which is nothing where none can be bought.
pub fn Frame.price(self, square: Square) -> Price {
  claim if @is_for_sale(square) { @cells[square.row][square.column] == :priced(result) }

  if @cell(square) is some(:priced(price)) { price } else { 0 }
}

// Every square, in reading order.
pub fn Frame.squares(self) -> List<Square> {
  claim every square: Square { result.has(square) == @has(square) }
  claim in_reading_order(result)

  var squares = List<Square>()
  for row in 0..@rows {
    for column in 0..@columns { squares.push(Square { row, column }) }
  }

  squares
}

// The squares that have a brace, in reading order.
pub fn Frame.braces(self) -> List<Square> {
  claim every square: Square { result.has(square) == (@cell(square) is some(:braced(_))) }
  claim in_reading_order(result)

  @squares().filter(square => @cell(square) is some(:braced(_)))
}

// The squares where a brace can be bought, in reading order.
pub fn Frame.offers(self) -> List<Square> {
  claim every square: Square { result.has(square) == @is_for_sale(square) }
  claim in_reading_order(result)

  @squares().filter(square => @is_for_sale(square))
}

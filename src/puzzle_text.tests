import ./model { SmallSide }
import ./plain { Columns, Rows }

test "reads each kind of square, and skips comments and blank lines" {
  read = parse("\u{feff}# A title\r\n\r\n/ \\\t12 # the top row\r\n x  X 0")
  expect (read.rows, read.columns) == (2, 3)
  expect read.cells[0] == [:braced(:rising), :braced(:falling), :priced(12)]
  expect read.cells[1] == [:blocked, :blocked, :priced(0)]
}

test "a price is a whole number that isn't negative" {
  word = each("-1", "+1", "1.5", "1e3", "//", "é", "9223372036854775808")
  expect parse("# note\n/ {word}") fails :bad_square(2, 2)
}

expect parse("9223372036854775807").cells[0] == [:priced(Int.max_value())]
expect parse(each("", " \n", "# only a comment")) fails :no_rows
expect parse("1 2\n\n1 2 3") fails :uneven_row(3, 3, 2)
expect parse("1 2\n1") fails :uneven_row(2, 1, 2)

test "any text is read or refused, without a panic" (text: Text) {
  _ = parse(text) catch _ { return }
}

test "what's written reads back" (rows: SmallSide, columns: SmallSide, seed: Int) {
  written = model.small_frame(rows, columns, seed)
  expect parse(format(written)) == written
}

test "wide frames and long prices read back too" (rows: Rows, columns: Columns, seed: Int) {
  written = plain.any_frame(rows, columns, seed)
  expect parse(format(written)) == written
}

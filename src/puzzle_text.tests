import ./class_text
import ./model { SmallSide }
import ./plain { Columns, Rows }

test "reads each kind of square, and skips comments and blank lines" {
  read = parse("\u{feff}# A title\r\n\r\n/ \\\t12 # the top row\r\n x  X 0")
  expect (read.rows, read.columns) == (2, 3)
  expect read.cells[0] == [:braced(:rising), :braced(:falling), :priced(12)]
  expect read.cells[1] == [:blocked, :blocked, :priced(0)]
}

test "a price is a whole number that isn't negative" {
  word = each("-1", "+1", "1.5", "1e3", "//", "é", "9223372036854775808")
  expect parse("# note\n/ {word}") fails :bad_square(2, 2)
}

expect parse("9223372036854775807").cells[0] == [:priced(Int.max_value())]
expect parse(each("", " \n", "# only a comment")) fails :no_rows
expect parse("1 2\n\n1 2 3") fails :uneven_row(3, 3, 2)
expect parse("1 2\n1") fails :uneven_row(2, 1, 2)

test "any text is read or refused, without a panic" (text: Text) {
  _ = parse(text) catch _ { return }
}

test "what's written reads back" (rows: SmallSide, columns: SmallSide, seed: Int) {
  written = model.small_frame(rows, columns, seed)
  expect parse(format(written)) == written
}

test "wide frames and long prices read back too" (rows: Rows, columns: Columns, seed: Int) {
  written = plain.any_frame(rows, columns, seed)
  expect parse(format(written)) == written
}

// These are all of Unicode's line breaks.
table Ending          | text: Str {
  lf                  | "\n"
  cr_lf               | "\r\n"
  cr                  | "\r"
  vertical_tab        | "\u{b}"
  form_feed           | "\u{c}"
  next_line           | "\u{85}"
  line_separator      | "\u{2028}"
  paragraph_separator | "\u{2029}"
}

data Layout { ending: Ending, has_comment: Bool, has_blank_line: Bool }
type Layouts = List<Layout> where 1 <= it.size <= 4

test "each line is one row, however it ends" (layouts: Layouts, columns: SmallSide, seed: Int) {
  written = model.small_frame(SmallSide(layouts.size), columns, seed)
  var file = "# Zoë’s puzzle{each(Ending.all).text}", line_count = 1
  rows = format(written)
  for at, row in rows.lines() {
    Layout { ending, has_comment, has_blank_line } = layouts[at]
    file.add("{row}{if has_comment { " # 1 x" } else { "" }}{ending.text}")
    if has_blank_line { file.add(" \t{ending.text}") }
    line_count += 1 + Int(has_blank_line)
  }

  expect parse(file) == written

  // A mistake is reported on the line that it's on.
  _ = parse(file + "?") catch problem {
    expect problem == :bad_square(line_count + 1, 1)
    return
  }

  panic("the mistake wasn't refused")
}

// How many byte-order marks a line begins with, and which of some sample lines it is.
data MarkedLine { marks: MarkCount, sample: Size, ending: Ending }
type MarkCount = Int where 0 <= it <= 3

// What a file means as a puzzle and as a class's answers, or why it's refused.
fn meanings(file: Str) -> (Text, Text) {
  as_puzzle = format(parse(file)) catch problem { problem.message() }
  as_class = "{class_text.parse(file)}" catch problem { problem.message() }
  (as_puzzle, as_class)
}

test "byte-order marks at the start of any line count for nothing" (lines: List<MarkedLine>) {
  samples = each(
    ["/ 1", " x \\ # Top", "12 0", "# Year 8", " ", "?"],
    ["Al: B3", " Bo: impossible", "Zoë: # Away", "# Year 8", " ", ": A1"],
  )

  var marked = "", unmarked = ""
  for line in lines {
    text = samples[line.sample % samples.size] + line.ending.text
    marked.add("\u{feff}".repeat(line.marks) + text)
    unmarked.add(text)
    expect meanings(marked) == meanings(unmarked)
    expect meanings(marked + "\u{feff}") == meanings(unmarked)
  }
}

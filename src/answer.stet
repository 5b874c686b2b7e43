// The answer to a puzzle, in words.
import ./frame { Frame }

pub fn report(frame: Frame) -> Text {
  rows = frame.rows.with_noun("row", "rows")
  columns = frame.columns.with_noun("column", "columns")
  "The frame has {rows}, {columns} and {frame.braces().size.with_noun("brace", "braces")}.\n"
}

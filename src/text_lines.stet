// Splits a puzzle or a class's answers into lines.
import unicode

// `lines` only splits at LF and CR LF, so any other line break would run two rows together.
fn with_plain_line_breaks(text: Str) -> Text {
  var changed = text.replace("\r\n", "\n")
  for line_break in ["\r", "\u{b}", "\u{c}", "\u{85}", "\u{2028}", "\u{2029}"] {
    changed = changed.replace(line_break, "\n")
  }

  changed
}

// Every line of a file, without its comment. Blank lines are kept, so that they're numbered too.
pub fn uncommented(text: Str) -> List<Text> {
  tidied = with_plain_line_breaks(text)
  tidied.lines().map(line => {
    // Some editors begin a file with a byte-order mark, and such files may have been joined.
    (_, unmarked) = unicode.split_prefix_where(line, c => c == '\u{feff}')
    "{unmarked.cut('#').0}"
  })
}

// What follows from the definition of a group. Together, the first two lemmas say that the groups
// are the smallest ones that keep each brace's row with its column.
part of links

pub proof fn each_brace_holds(braces: [Square]) {
  claim holds_all(braces, braces)

  if braces.size > 0 { each_brace_holds(braces[..braces.size - 1]) }
}

proof fn stays_grouped(strong: [Square], weak: [Square], a: Int, b: Int) {
  require holds_all(strong, weak), group(weak, a) == group(weak, b)
  claim group(strong, a) == group(strong, b)

  if weak.last() is some(last) {
    earlier = weak[..weak.size - 1]
    row = row_line(last.row)
    column = column_line(last.column)
    if group(earlier, a) == group(earlier, b) {
      stays_grouped(strong, earlier, a, b)
    } else if group(earlier, a) == group(earlier, row) {
      stays_grouped(strong, earlier, a, row)
      stays_grouped(strong, earlier, b, column)
    } else {
      stays_grouped(strong, earlier, a, column)
      stays_grouped(strong, earlier, b, row)
    }
  }
}

// Braces that hold the squares of some others hold all that those do.
pub proof fn holds_as_much(strong: [Square], weak: [Square]) {
  require holds_all(strong, weak)
  claim every square: Square {
    if holds(weak, square) { holds(strong, square) }
  } by {
    stays_grouped(strong, weak, row_line(square.row), column_line(square.column))
  }
}

pub proof fn more_hold_as_much(more: [Square], fewer: [Square]) {
  require every brace in fewer { more.has(brace) }
  claim every square: Square {
    if holds(fewer, square) { holds(more, square) }
  }

  each_brace_holds(more)
  holds_as_much(more, fewer)
}

// Why a brace is in a loop just when it has a partner on its line.
part of loops

spec fn off_line(braces: [Square], line: Size) -> [Square] {
  braces.filter(brace => not is_on(brace, line))
}

// The other brace is on the line too, and the braces off it link the two's far ends.
spec fn is_partner(braces: [Square], line: Size, brace: Square, other: Square) -> Bool {
  rest = off_line(braces, line)
  other != brace
    and is_on(other, line)
    and group(rest, far_end(other, line)) == group(rest, far_end(brace, line))
}

proof fn bare_line_is_alone(braces: [Square], line: Size) {
  require every brace in braces { not is_on(brace, line) }
  claim every other: Int { (group(braces, other) == line) == (other == line) }

  if braces.size > 0 { bare_line_is_alone(braces[..braces.size - 1], line) }
}

// If no brace leads out of one of `rest`'s groups, then no chain of them does.
proof fn stays_inside(braces: [Square], rest: [Square], inside: Int) {
  require every brace in braces {
    (group(rest, row_line(brace.row)) == inside)
      == (group(rest, column_line(brace.column)) == inside)
  }

  claim every line: Int {
    (group(rest, group(braces, line)) == inside) == (group(rest, line) == inside)
  }

  if braces.size > 0 { stays_inside(braces[..braces.size - 1], rest, inside) }
}

proof fn loop_has_a_partner(braces: [Square], line: Size, brace: Square) {
  claim if is_on(brace, line) {
    holds(all_but(braces, brace), brace)
      == any other in braces { is_partner(braces, line, brace, other) }
  }

  if not is_on(brace, line) { return }
  others = all_but(braces, brace)
  rest = off_line(braces, line)
  if braces.find_where(other => is_partner(braces, line, brace, other)) is some(at) {
    // The loop goes out by the partner, and through the rest to this brace's far end.
    links.each_brace_holds(others)
    links.stays_grouped(others, rest, far_end(braces[at], line), far_end(brace, line))
  } else {
    // Only this brace leads out of its far end's group, and the line isn't in that group.
    bare_line_is_alone(rest, line)
    links.each_brace_holds(rest)
    stays_inside(others, rest, group(rest, far_end(brace, line)))
  }
}

// What follows from the definition of a group. Together, the first two lemmas say that the groups
// are the smallest ones that keep each brace's row with its column.
part of links

pub proof fn each_brace_holds(braces: [Square]) {
  claim holds_all(braces, braces)

  if braces.size > 0 { each_brace_holds(braces[..braces.size - 1]) }
}

pub proof fn stays_grouped(strong: [Square], weak: [Square], a: Int, b: Int) {
  require holds_all(strong, weak), group(weak, a) == group(weak, b)
  claim group(strong, a) == group(strong, b)

  if weak.last() is some(last) {
    earlier = weak[..weak.size - 1]
    row = row_line(last.row)
    column = column_line(last.column)
    if group(earlier, a) == group(earlier, b) {
      stays_grouped(strong, earlier, a, b)
    } else if group(earlier, a) == group(earlier, row) {
      stays_grouped(strong, earlier, a, row)
      stays_grouped(strong, earlier, b, column)
    } else {
      stays_grouped(strong, earlier, a, column)
      stays_grouped(strong, earlier, b, row)
    }
  }
}

// Braces that hold the squares of some others hold all that those do.
pub proof fn holds_as_much(strong: [Square], weak: [Square]) {
  require holds_all(strong, weak)
  claim every square: Square {
    if holds(weak, square) { holds(strong, square) }
  } by {
    stays_grouped(strong, weak, row_line(square.row), column_line(square.column))
  }
}

pub proof fn more_hold_as_much(more: [Square], fewer: [Square]) {
  require every brace in fewer { more.has(brace) }
  claim every square: Square {
    if holds(fewer, square) { holds(more, square) }
  }

  each_brace_holds(more)
  holds_as_much(more, fewer)
}

// As the rival's squares are braced in order, the position of the one that makes `square` held.
pub spec fn turning_point(braces: [Square], rival: [Square], square: Square) -> Int {
  claim if not holds(braces, square) and holds(braces + rival, square) {
    0 <= result < rival.size
      and not holds(braces + rival[..result], square)
      and holds(braces + rival[..result] + [rival[result]], square)
  }

  if rival.is_empty() { return 0 }
  earlier = rival[..rival.size - 1]
  if holds(braces + earlier, square) {
    turning_point(braces, earlier, square)
  } else {
    earlier.size
  }
}

// If bracing one square makes another held, then bracing the other would make the first held.
pub proof fn either_holds_the_other(braces: [Square], one: Square, other: Square) {
  require not holds(braces, other), holds(braces + [one], other)
  claim not holds(braces, one) and holds(braces + [other], one)
}

// Trading the square at the turning point for `square` loses no stiffness.
pub proof fn trade(braces: [Square], rival: [Square], square: Square, at: Int) {
  require not holds(braces, square), holds(braces + rival, square)
  require at == turning_point(braces, rival, square)
  claim 0 <= at < rival.size and not holds(braces, rival[at])
  claim every other: Square {
    if holds(braces + rival, other) { holds(braces + [square] + rival.without(at), other) }
  }

  before = braces + rival[..at]
  traded = braces + [square] + rival.without(at)
  either_holds_the_other(before, rival[at], square)
  more_hold_as_much(before, braces)
  more_hold_as_much(traded, before + [square])
  each_brace_holds(traded)
  holds_as_much(traded, braces + rival)
}

// Each one was needed when it was added, and so it's still needed beside those that came later.
pub proof fn none_is_spare(braces: [Square], added: [Square], at: Int) {
  require has_no_spare(braces, added), 0 <= at < added.size
  decreases added.size
  claim not holds(braces + added.without(at), added[at])

  earlier = added[..added.size - 1]
  if at < earlier.size {
    others = braces + earlier.without(at)
    none_is_spare(braces, earlier, at)
    prove braces + added.without(at) == others + [added[earlier.size]]
    if holds(others + [added[earlier.size]], added[at]) {
      // If the last one made it spare, the last one would have been held when its turn came.
      either_holds_the_other(others, added[earlier.size], added[at])
      more_hold_as_much(braces + earlier, others + [added[at]])
    }
  }
}

// Whatever holds all the added squares has at least as many, since each can be traded for one.
pub proof fn no_spare_means_fewest(braces: [Square], added: [Square], rival: [Square]) {
  require has_no_spare(braces, added), holds_all(braces + rival, added)
  decreases added.size
  claim added.size <= rival.size

  if added.first() is some(first) {
    at = turning_point(braces, rival, first)
    trade(braces, rival, first, at)
    no_spare_means_fewest(braces + [first], added[1..], rival.without(at))
  }
}

pub proof fn no_spare_means_no_repeats(braces: [Square], added: [Square]) {
  require has_no_spare(braces, added)
  claim added.all_distinct(square => square)

  prove every i in 0..added.size {
    every j in 0..i { added[i] != added[j] }
  } by {
    each_brace_holds(braces + added[..i])
  }
}

// Why taking the cheapest useful square each time can't be beaten: any rival repair can trade one
// of its own squares for that one, and pay no more.
part of repair

// The square isn't held yet, and no square for sale that isn't held is cheaper.
spec fn is_best_buy(frame: Frame, braces: [Square], square: Square) -> Bool {
  not holds(braces, square) and every other: Square {
    if frame.is_for_sale(other) and not holds(braces, other) {
      frame.price(square) <= frame.price(other)
    }
  }
}

spec fn is_greedy(frame: Frame, braces: [Square], chosen: [Square]) -> Bool {
  every k in 0..chosen.size { is_best_buy(frame, braces + chosen[..k], chosen[k]) }
}

// As the rival's squares are braced in order, the position of the one that makes `square` held.
spec fn turning_point(braces: [Square], rival: [Square], square: Square) -> Int {
  claim if not holds(braces, square) and holds(braces + rival, square) {
    0 <= result < rival.size
      and not holds(braces + rival[..result], square)
      and holds(braces + rival[..result] + [rival[result]], square)
  }

  if rival.is_empty() { return 0 }
  earlier = rival[..rival.size - 1]
  if holds(braces + earlier, square) {
    turning_point(braces, earlier, square)
  } else {
    earlier.size
  }
}

// If bracing one square makes another held, then bracing the other would make the first held.
proof fn either_holds_the_other(braces: [Square], one: Square, other: Square) {
  require not holds(braces, other), holds(braces + [one], other)
  claim not holds(braces, one) and holds(braces + [other], one)
}

// Trading the square at the turning point for `square` loses no stiffness.
proof fn trade(braces: [Square], rival: [Square], square: Square, at: Int) {
  require not holds(braces, square), holds(braces + rival, square)
  require at == turning_point(braces, rival, square)
  claim 0 <= at < rival.size and not holds(braces, rival[at])
  claim every other: Square {
    if holds(braces + rival, other) { holds(braces + [square] + rival.without(at), other) }
  }

  before = braces + rival[..at]
  traded = braces + [square] + rival.without(at)
  either_holds_the_other(before, rival[at], square)
  links.more_hold_as_much(before, braces)
  links.more_hold_as_much(traded, before + [square])
  links.each_brace_holds(traded)
  links.holds_as_much(traded, braces + rival)
}

proof fn greedy_is_cheapest(frame: Frame, braces: [Square], chosen: [Square], rival: [Square]) {
  require is_greedy(frame, braces, chosen), holds_all(braces + rival, chosen)
  require every square in rival { frame.is_for_sale(square) }
  decreases chosen.size
  claim total_price(frame, chosen) <= total_price(frame, rival)

  if chosen.first() is some(first) {
    at = turning_point(braces, rival, first)
    trade(braces, rival, first, at)

    greedy_is_cheapest(frame, braces + [first], chosen[1..], rival.without(at))
  }
}

// Why taking the cheapest useful square each time can't be beaten: any rival repair can trade one
// of its own squares for that one, and pay no more.
part of repair

proof fn greedy_is_cheapest(frame: Frame, braces: [Square], chosen: [Square], rival: [Square]) {
  require is_greedy(frame, braces, chosen), holds_all(braces + rival, chosen)
  require every square in rival { frame.is_for_sale(square) }
  decreases chosen.size
  claim total_price(frame, chosen) <= total_price(frame, rival)

  if chosen.first() is some(first) {
    at = links.turning_point(braces, rival, first)
    links.trade(braces, rival, first, at)

    greedy_is_cheapest(frame, braces + [first], chosen[1..], rival.without(at))
  }
}

// Of two squares that were chosen, the later was loose too when the earlier was preferred to it.
proof fn greedy_is_in_order(frame: Frame, braces: [Square], chosen: [Square]) {
  require is_greedy(frame, braces, chosen), every square in chosen { frame.is_for_sale(square) }
  claim in_order_of_preference(frame, chosen)

  prove every j in 0..chosen.size {
    every i in 0..j { is_preferred(frame, chosen[i], chosen[j]) }
  } by {
    links.more_hold_as_much(braces + chosen[..j], braces + chosen[..i + 1])
  }
}

pub proof fn greedy_adds_only_new(frame: Frame, braces: [Square], chosen: [Square]) {
  require is_greedy(frame, braces, chosen)
  claim every k in 0..chosen.size { not braces.has(chosen[k]) } by {
    links.each_brace_holds(braces + chosen[..k])
  }
}

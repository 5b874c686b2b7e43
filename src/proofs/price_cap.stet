// Why the cheapest repair still wins alone: each of its squares stays cheaper than all that could
// stand in for it.
part of price_cap

// Stet's limit on a List. `is_only_cheapest` speaks of rivals that fit in one.
const longest_list = 1 << 48

// `best` is the frame's only cheapest repair, and `capped` has the prices that `apply` gives.
spec fn is_capped_for(
  frame: Frame,
  capped: Frame,
  braces: [Square],
  offers: [Square],
  best: [Square],
  max_price: Int,
) -> Bool {
  is_only_cheapest(frame, braces, best)
    and links.has_no_spare(braces, best)
    and max_price >= 2
    and best.size <= longest_list
    and has_nothing_free(frame)
    and only_prices_differ(frame, capped)
    and (every square: Square { offers.has(square) == frame.is_for_sale(square) })
    and every square: Square {
      capped.price(square)
        == if best.has(square) and holds(all_but(braces + offers, square), square) {
          min(frame.price(square), max_price - 1)
        } else {
          min(frame.price(square), max_price)
        }
    }
}

proof fn repairs_are_the_same(frame: Frame, capped: Frame, braces: [Square], added: [Square]) {
  require only_prices_differ(frame, capped), is_repair(frame, braces, added)
  claim is_repair(capped, braces, added)
}

proof fn stand_in_costs_more(
  frame: Frame,
  braces: [Square],
  best: [Square],
  at: Int,
  other: Square,
) {
  require is_only_cheapest(frame, braces, best), 0 <= at < best.size <= longest_list
  require frame.is_for_sale(other), not best.has(other)
  require holds(braces + (best.without(at) + [other]), best[at])
  claim is_repair(frame, braces, best.without(at) + [other])
  claim frame.price(best[at]) < frame.price(other)

  rival = best.without(at) + [other]
  repair.still_repairs(frame, braces, best, at, rival)
  prove total_price(frame, rival) > total_price(frame, best)
}

proof fn can_stand_in(braces: [Square], best: [Square], helpers: [Square], at: Int, other: Square) {
  require 0 <= at < best.size, holds(helpers + [other], best[at])
  require every square in helpers {
    square != best[at] and (braces.has(square) or best.has(square))
  }

  claim holds(braces + (best.without(at) + [other]), best[at])

  links.more_hold_as_much(braces + (best.without(at) + [other]), helpers + [other])
}

// If the cheaper squares didn't hold `other`, it could stand in for one that isn't cheaper.
proof fn is_still_undercut(
  frame: Frame,
  capped: Frame,
  braces: [Square],
  offers: [Square],
  best: [Square],
  max_price: Int,
  other: Square,
) {
  require is_capped_for(frame, capped, braces, offers, best, max_price)
  require frame.is_for_sale(other), not best.has(other)
  claim holds(braces + repair.cheaper_than(capped, best, capped.price(other)), other)

  cheaper = braces + repair.cheaper_than(capped, best, capped.price(other))
  if not holds(cheaper, other) {
    links.more_hold_as_much(cheaper + best, braces + best)
    at = links.turning_point(cheaper, best, other)
    links.each_brace_holds(cheaper + best[..at])
    prove not (cheaper + best[..at]).has(best[at])

    can_stand_in(braces, best, cheaper + best[..at], at, other)
    links.more_hold_as_much(all_but(braces + offers, best[at]), cheaper + best[..at] + [other])
    stand_in_costs_more(frame, braces, best, at, other)

    // So that square was kept below the limit, and it's one of the cheaper ones after all.
    prove capped.price(best[at]) < capped.price(other)
  }
}

proof fn still_wins_alone(
  frame: Frame,
  capped: Frame,
  braces: [Square],
  offers: [Square],
  best: [Square],
  max_price: Int,
) {
  require is_capped_for(frame, capped, braces, offers, best, max_price)
  claim is_only_cheapest(capped, braces, best)

  prove every other: Square {
    if capped.is_for_sale(other) and not best.has(other) {
      capped.price(other) > 0
        and holds(braces + repair.cheaper_than(capped, best, capped.price(other)), other)
    }
  } by {
    is_still_undercut(frame, capped, braces, offers, best, max_price, other)
  }

  repair.undercutting_wins_alone(capped, braces, best)
}

// A square that's loose without this one can stand in for it. That cost more, so it's at the limit.
proof fn had_to_go_lower(
  frame: Frame,
  capped: Frame,
  braces: [Square],
  offers: [Square],
  best: [Square],
  max_price: Int,
  square: Square,
) {
  require is_capped_for(frame, capped, braces, offers, best, max_price)
  require capped.price(square) < min(frame.price(square), max_price)
  claim wins_by_one(capped, braces, best, square)

  if best.find(square) is some(at) {
    rest = braces + best.without(at)
    others = all_but(braces + offers, square)
    links.none_is_spare(braces, best, at)
    links.each_brace_holds(rest)
    if others.first_where(it => not holds(rest, it)) is some(other) {
      rival = best.without(at) + [other]
      prove frame.is_for_sale(other) and not best.has(other)
      links.more_hold_as_much(rest + [square], braces + best)
      links.either_holds_the_other(rest, square, other)
      stand_in_costs_more(frame, braces, best, at, other)
      repairs_are_the_same(frame, capped, braces, rival)
      prove not rival.has(square)
      prove total_price(capped, rival) == total_price(capped, best) + 1
    } else {
      links.holds_as_much(rest, others)
    }
  }
}

proof fn answer_is_kept(
  frame: Frame,
  capped: Frame,
  braces: [Square],
  offers: [Square],
  best: [Square],
  max_price: Int,
) {
  require is_capped_for(frame, capped, braces, offers, best, max_price)
  claim just_keeps_answer(frame, capped, braces, best, max_price)

  still_wins_alone(frame, capped, braces, offers, best, max_price)
  prove every square: Square {
    if capped.price(square) < min(frame.price(square), max_price) {
      wins_by_one(capped, braces, best, square)
    }
  } by {
    had_to_go_lower(frame, capped, braces, offers, best, max_price, square)
  }
}

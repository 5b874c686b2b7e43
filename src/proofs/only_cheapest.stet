// When a repair is the only cheapest one: a rival that uses any other square can drop it, or trade
// it for a cheaper one.
part of repair

pub spec fn cheaper_than(frame: Frame, squares: [Square], limit: Int) -> [Square] {
  squares.filter(square => frame.price(square) < limit)
}

// Every other square for sale costs something, and squares of `best` that cost less would hold it.
pub spec fn undercuts_the_rest(frame: Frame, braces: [Square], best: [Square]) -> Bool {
  every other: Square {
    if frame.is_for_sale(other) and not best.has(other) {
      frame.price(other) > 0
        and holds(braces + cheaper_than(frame, best, frame.price(other)), other)
    }
  }
}

// One of these squares is loose, if the braces don't hold all that they do.
proof fn one_is_loose(braces: [Square], added: [Square], squares: [Square], held: Square) {
  require holds(braces + squares, held), not holds(braces + added, held)
  claim not holds_all(braces + added, squares)

  links.each_brace_holds(braces + added)
  if holds_all(braces + added, squares) { links.holds_as_much(braces + added, braces + squares) }
}

// A repair can lose a square if what replaces it holds that square.
pub proof fn still_repairs(
  frame: Frame,
  braces: [Square],
  rival: [Square],
  at: Int,
  changed: [Square],
) {
  require 0 <= at < rival.size, is_rigid(frame, braces + rival)
  require holds(braces + changed, rival[at])
  require every square in rival.without(at) { changed.has(square) }
  claim is_rigid(frame, braces + changed)

  links.each_brace_holds(braces + changed)
  links.holds_as_much(braces + changed, braces + rival)
}

proof fn has_all_of_best(frame: Frame, braces: [Square], best: [Square], rival: [Square]) {
  require is_repair(frame, braces, best), links.has_no_spare(braces, best)
  require is_repair(frame, braces, rival), every square in rival { best.has(square) }
  claim every at in 0..best.size { rival.has(best[at]) } by {
    links.none_is_spare(braces, best, at)
    if not rival.has(best[at]) {
      links.more_hold_as_much(braces + best.without(at), braces + rival)
    }
  }
}

proof fn part_costs_no_more(frame: Frame, few: [Square], many: [Square]) {
  require few.all_distinct(square => square), every square in few { many.has(square) }
  decreases few.size
  claim total_price(frame, few) <= total_price(frame, many)

  if few.first() is some(first) and many.find(first) is some(at) {
    part_costs_no_more(frame, few[1..], many.without(at))
  }
}

proof fn others_cost_more(frame: Frame, braces: [Square], best: [Square], rival: [Square]) {
  require is_repair(frame, braces, best), links.has_no_spare(braces, best)
  require undercuts_the_rest(frame, braces, best), is_repair(frame, braces, rival)
  decreases total_price(frame, rival)
  claim total_price(frame, best) <= total_price(frame, rival)
  claim total_price(frame, best) < total_price(frame, rival)
    or every square in rival { best.has(square) }

  if rival.find_where(square => not best.has(square)) is some(at) {
    rest = rival.without(at)
    cheaper = cheaper_than(frame, best, frame.price(rival[at]))
    if holds(braces + rest, rival[at]) {
      still_repairs(frame, braces, rival, at, rest)
      others_cost_more(frame, braces, best, rest)
    } else {
      one_is_loose(braces, rest, cheaper, rival[at])
      if cheaper.first_where(square => not holds(braces + rest, square)) is some(loose) {
        links.more_hold_as_much(braces + rest + [rival[at]], braces + rival)
        links.either_holds_the_other(braces + rest, rival[at], loose)
        still_repairs(frame, braces, rival, at, rest + [loose])
        others_cost_more(frame, braces, best, rest + [loose])
      }
    }
  } else {
    has_all_of_best(frame, braces, best, rival)
    links.no_spare_means_no_repeats(braces, best)
    part_costs_no_more(frame, best, rival)
  }
}

pub proof fn undercutting_wins_alone(frame: Frame, braces: [Square], best: [Square]) {
  require is_repair(frame, braces, best), links.has_no_spare(braces, best)
  require undercuts_the_rest(frame, braces, best)
  claim is_only_cheapest(frame, braces, best)

  prove every rival: List<Square> {
    if is_repair(frame, braces, rival) and total_price(frame, rival) <= total_price(frame, best) {
      every square: Square { rival.has(square) == best.has(square) }
    }
  } by {
    others_cost_more(frame, braces, best, rival)
    has_all_of_best(frame, braces, best, rival)
  }
}

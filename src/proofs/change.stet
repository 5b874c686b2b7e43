// Why the best of the candidates is the best of all changes. `order` is the added braces in keeping
// order, and `changes` has a candidate for each.
part of change

spec fn is_keeping_order(frame: Frame, added: [Square], order: [Square]) -> Bool {
  (every square: Square { order.has(square) == added.has(square) }) and every j in 0..order.size {
    every i in 0..j {
      frame.price(order[i]) < frame.price(order[j])
        or (frame.price(order[i]) == frame.price(order[j]) and order[j].is_before(order[i]))
    }
  }
}

spec fn is_candidate(frame: Frame, before: [Square], out: Square, change: Change) -> Bool {
  change.out == out and match change.into {
    none => holds(before, out) and change.saving == frame.price(out)
    some(into) => not holds(before, out)
      and frame.is_for_sale(into)
      and is_best_buy(frame, before, into)
      and change.saving == frame.price(out) - frame.price(into)
  }
}

spec fn are_candidates(frame: Frame, braces: [Square], order: [Square], changes: [Change]) -> Bool {
  changes.size == order.size and every k in 0..order.size {
    is_candidate(frame, braces + order[..k], order[k], changes[k])
  }
}

spec fn is_winner(changes: [Change], change: Change) -> Bool {
  change.saving > 0 and changes.has(change) and every other in changes { not other.beats(change) }
}

proof fn saves_its_price(frame: Frame, added: [Square], out: Square) {
  require in_reading_order(added)
  claim total_price(frame, all_but(added, out))
    == total_price(frame, added) - if added.has(out) { frame.price(out) } else { 0 }

  if added.size > 0 { saves_its_price(frame, added[..added.size - 1], out) }
}

// The brace that makes the winner's new square held could move there too, so it can't be a later
// one.
proof fn winner_closes_its_gap(
  frame: Frame,
  braces: [Square],
  added: [Square],
  order: [Square],
  changes: [Change],
  at: Int,
  into: Square,
) {
  require is_keeping_order(frame, added, order), are_candidates(frame, braces, order, changes)
  require 0 <= at < order.size, is_winner(changes, changes[at]), changes[at].into == into
  require holds(braces + order, into)
  claim holds(braces + order[..at] + [into], order[at])

  prove is_candidate(frame, braces + order[..at], order[at], changes[at])

  links.more_hold_as_much(braces + order[..at], braces)
  turn = links.turning_point(braces, order, into)
  prove is_candidate(frame, braces + order[..turn], order[turn], changes[turn])
  if turn < at {
    links.more_hold_as_much(braces + order[..at], braces + order[..turn] + [order[turn]])
  }

  // A later brace's candidate would have beaten the winner.
  prove turn == at
}

proof fn winner_works(
  frame: Frame,
  braces: [Square],
  added: [Square],
  order: [Square],
  changes: [Change],
  at: Int,
) {
  require in_reading_order(added), is_repair(frame, braces, added)
  require is_keeping_order(frame, added, order), are_candidates(frame, braces, order, changes)
  require 0 <= at < order.size, is_winner(changes, changes[at])
  claim works(frame, braces, added, changes[at])

  before = braces + order[..at]
  after = braces + changes[at].made_to(added)
  prove is_candidate(frame, before, order[at], changes[at])
  prove every square in before { after.has(square) }
  if changes[at].into is some(into) {
    links.more_hold_as_much(braces + order, braces + added)
    winner_closes_its_gap(frame, braces, added, order, changes, at, into)
    links.more_hold_as_much(after, before + [into])
    prove not order.has(into) by { links.each_brace_holds(before) }
  } else {
    links.more_hold_as_much(after, before)
  }

  prove holds(after, order[at])
  links.each_brace_holds(after)
  links.holds_as_much(after, braces + added)
  saves_its_price(frame, added, order[at])
}

// If no later brace could be dropped, the others don't hold this one, even with what they do hold.
proof fn leaves_a_gap(braces: [Square], order: [Square], at: Int, left: [Square]) {
  require 0 <= at < order.size,
    every k in at..order.size { not holds(braces + order[..k], order[k]) }
  require every square in left {
    (order.has(square) and square != order[at]) or holds(braces + order[..at], square)
  }

  claim not holds(braces + left, order[at])

  others = braces + order.without(at)
  links.none_is_spare(braces + order[..at], order[at..], 0)
  links.more_hold_as_much(others, braces + order[..at])
  links.each_brace_holds(others)
  links.holds_as_much(others, braces + left)
}

proof fn better_is_too_good(
  frame: Frame,
  braces: [Square],
  added: [Square],
  order: [Square],
  changes: [Change],
  rival: Change,
) {
  require in_reading_order(added), is_repair(frame, braces, added)
  require is_keeping_order(frame, added, order), are_candidates(frame, braces, order, changes)
  require every change in changes { rival.beats(change) }
  claim not works(frame, braces, added, rival)

  if works(frame, braces, added, rival) and order.find(rival.out) is some(at) {
    // Dropping this brace or a later one would be as good as the rival, so no candidate does that.
    saves_its_price(frame, added, rival.out)
    prove every k in at..order.size { not holds(braces + order[..k], order[k]) } by {
      prove rival.beats(changes[k])
        and is_candidate(frame, braces + order[..k], order[k], changes[k])
    }

    // A square that's preferred to the best buy is held already, so it can't fill the gap.
    if rival.into is some(into) {
      prove rival.beats(changes[at])
        and is_candidate(frame, braces + order[..at], order[at], changes[at])
      prove holds(braces + order[..at], into)
    }

    leaves_a_gap(braces, order, at, rival.made_to(added))
  }
}

proof fn winner_is_best(
  frame: Frame,
  braces: [Square],
  added: [Square],
  order: [Square],
  changes: [Change],
  change: Change,
) {
  require in_reading_order(added), is_repair(frame, braces, added)
  require is_keeping_order(frame, added, order), are_candidates(frame, braces, order, changes)
  require is_winner(changes, change)
  claim is_best(frame, braces, added, change)

  if changes.find(change) is some(at) { winner_works(frame, braces, added, order, changes, at) }
  prove every rival: Change {
    if rival.beats(change) { not works(frame, braces, added, rival) }
  } by {
    better_is_too_good(frame, braces, added, order, changes, rival)
  }
}

// Each brace is either free or as cheap as any loose square, so a rival can trade one for it.
proof fn rival_saves_nothing(
  frame: Frame,
  braces: [Square],
  order: [Square],
  changes: [Change],
  at: Int,
  rival: [Square],
) {
  require are_candidates(frame, braces, order, changes),
    every change in changes { change.saving <= 0 }
  require 0 <= at <= order.size, holds_all(braces + order[..at] + rival, order)
  require every square in rival { frame.is_for_sale(square) }
  decreases order.size - at
  claim total_price(frame, order[at..]) <= total_price(frame, rival)

  if at == order.size { return }
  before = braces + order[..at]
  prove is_candidate(frame, before, order[at], changes[at]) and changes[at].saving <= 0
  prove before + [order[at]] == braces + order[..at + 1]
  if holds(before, order[at]) {
    links.more_hold_as_much(before + [order[at]] + rival, before + rival)
    rival_saves_nothing(frame, braces, order, changes, at + 1, rival)
  } else {
    turn = links.turning_point(before, rival, order[at])
    links.trade(before, rival, order[at], turn)
    rival_saves_nothing(frame, braces, order, changes, at + 1, rival.without(turn))
  }
}

proof fn no_winner_means_cheapest(
  frame: Frame,
  braces: [Square],
  added: [Square],
  order: [Square],
  changes: [Change],
) {
  require is_repair(frame, braces, added), total_price(frame, order) == total_price(frame, added)
  require is_keeping_order(frame, added, order), are_candidates(frame, braces, order, changes)
  require every change in changes { change.saving <= 0 }
  claim is_cheapest(frame, braces, added)

  prove every rival: List<Square> {
    if is_repair(frame, braces, rival) { total_price(frame, added) <= total_price(frame, rival) }
  } by {
    rival_saves_nothing(frame, braces, order, changes, 0, rival)
  }
}

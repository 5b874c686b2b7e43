// Finds the cheapest braces that make a frame rigid, by Kruskal's algorithm.
part proofs/repair, proofs/only_cheapest

import ./frame { Frame, Square, in_reading_order }
import ./links { Links, holds, holds_all, is_rigid }

// The squares to brace, cheapest first. The cost is wider than a price, so it can't overflow.
pub data Repair { squares: List<Square>, cost: i128 }

// These squares are all for sale, and bracing them makes the frame rigid.
pub spec fn is_repair(frame: Frame, braces: [Square], added: [Square]) -> Bool {
  (every square in added { frame.is_for_sale(square) }) and is_rigid(frame, braces + added)
}

pub spec fn total_price(frame: Frame, squares: [Square]) -> Int {
  squares.sum(square => frame.price(square))
}

// This is a repair, and no repair costs less.
pub spec fn is_cheapest(frame: Frame, braces: [Square], added: [Square]) -> Bool {
  is_repair(frame, braces, added) and every rival: List<Square> {
    if is_repair(frame, braces, rival) { total_price(frame, added) <= total_price(frame, rival) }
  }
}

// It's cheaper, or else it has the same price and is earlier in reading order.
pub spec fn is_preferred(frame: Frame, square: Square, other: Square) -> Bool {
  frame.price(square) < frame.price(other)
    or (frame.price(square) == frame.price(other) and square.is_before(other))
}

// No square is in such a list twice.
pub spec fn in_order_of_preference(frame: Frame, squares: [Square]) -> Bool {
  every j in 0..squares.size {
    every i in 0..j { is_preferred(frame, squares[i], squares[j]) }
  }
}

// The square isn't held yet, and it's preferred to every other one for sale that isn't.
pub spec fn is_best_buy(frame: Frame, braces: [Square], square: Square) -> Bool {
  not holds(braces, square) and every other: Square {
    if other != square and frame.is_for_sale(other) and not holds(braces, other) {
      is_preferred(frame, square, other)
    }
  }
}

pub spec fn is_greedy(frame: Frame, braces: [Square], chosen: [Square]) -> Bool {
  every k in 0..chosen.size { is_best_buy(frame, braces + chosen[..k], chosen[k]) }
}

// Without any one of these squares, the frame could lean.
pub spec fn needs_each(frame: Frame, braces: [Square], added: [Square]) -> Bool {
  every at in 0..added.size { not is_rigid(frame, braces + added.without(at)) }
}

// This is a repair, and any repair that costs no more has just the same squares.
pub spec fn is_only_cheapest(frame: Frame, braces: [Square], best: [Square]) -> Bool {
  is_repair(frame, braces, best) and every rival: List<Square> {
    if is_repair(frame, braces, rival) and total_price(frame, rival) <= total_price(frame, best) {
      every square: Square { rival.has(square) == best.has(square) }
    }
  }
}

pub fn cost_of(frame: Frame, squares: [Square]) -> i128 {
  claim result == total_price(frame, squares)

  squares.sum(square => i128(frame.price(square)))
}

pub fn cheapest_first(frame: Frame, take squares: List<Square>) -> List<Square> {
  proved require in_reading_order(squares)
  claim in_order_of_preference(frame, result)
  claim every square: Square { result.has(square) == (old squares).has(square) }

  // The sort is stable, so squares at one price stay in reading order.
  squares.sort_by_int(square => frame.price(square))
  squares
}

// What to add to these braces. Returns none if the blocked squares leave no way to make the frame
// rigid. A rigid frame's repair is empty. Of two squares at one price, it prefers the earlier in
// reading order.
pub fn cheapest(frame: Frame, braces: [Square]) -> Repair? {
  claim if result is some(repair) {
    is_repair(frame, braces, repair.squares) and repair.cost == total_price(frame, repair.squares)
  }

  // If any repair exists, this finds one that costs no more.
  claim every rival: List<Square> {
    if is_repair(frame, braces, rival) {
      result is some(repair) and repair.cost <= total_price(frame, rival)
    }
  }

  // Nobody is sent to a square that's blocked, braced already or outside the frame.
  claim if result is some(repair) {
    every square in repair.squares { frame.cell(square) is some(:priced(_)) }
  }

  // Nobody adds a brace that isn't needed, even a free one.
  claim if result is some(repair) { needs_each(frame, braces, repair.squares) }

  // Only a rigid frame has an empty repair, and it has no other.
  claim is_rigid(frame, braces) == (result is some(repair) and repair.squares.is_empty())

  // Ties go by reading order. The squares are listed cheapest first, and none of them twice.
  claim if result is some(repair) {
    is_greedy(frame, braces, repair.squares) and in_order_of_preference(frame, repair.squares)
  }

  offers = cheapest_first(frame, frame.offers())
  squares = links.needed(braces, offers)

  // The offers are in order of preference, so the first loose one is always the best loose one.
  prove is_greedy(frame, braces, squares)
  proof greedy_is_in_order(frame, braces, squares)
  prove every at in 0..squares.size { not is_rigid(frame, braces + squares.without(at)) } by {
    links.none_is_spare(braces, squares, at)
  }

  prove every rival: List<Square> {
    if is_repair(frame, braces, rival) {
      is_rigid(frame, braces + squares) and total_price(frame, squares) <= total_price(frame, rival)
    }
  } by {
    greedy_is_cheapest(frame, braces, squares, rival)
    links.each_brace_holds(braces + squares)
    links.holds_as_much(braces + squares, braces + rival)
  }

  // A rigid frame has no loose square, so nothing was bought for it.
  prove if is_rigid(frame, braces) { squares.is_empty() and is_rigid(frame, braces + squares) } by {
    prove squares.is_empty() or not holds(braces, squares[0])
  }

  var repaired = Links.of(braces + squares)
  if not repaired.stiffens(frame) { return none }
  Repair { cost: cost_of(frame, squares), squares }
}

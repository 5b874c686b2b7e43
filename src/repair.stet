// Finds the cheapest braces that make a frame rigid, by Kruskal's algorithm.
part proofs/repair

import ./frame { Frame, Square }
import ./links { Links, holds, holds_all, is_rigid }

// The squares to brace, cheapest first. The cost is wider than a price, so it can't overflow.
pub data Repair { squares: List<Square>, cost: i128 }

// These squares are all for sale, and bracing them makes the frame rigid.
pub spec fn is_repair(frame: Frame, braces: [Square], added: [Square]) -> Bool {
  (every square in added { frame.is_for_sale(square) }) and is_rigid(frame, braces + added)
}

pub spec fn total_price(frame: Frame, squares: [Square]) -> Int {
  squares.sum(square => frame.price(square))
}

pub fn cost_of(frame: Frame, squares: [Square]) -> i128 {
  claim result == total_price(frame, squares)

  squares.sum(square => i128(frame.price(square)))
}

// Returns none if the blocked squares leave no way to make the frame rigid. A rigid frame's repair
// is empty. Of two squares at one price, it prefers the earlier in reading order.
pub fn cheapest(frame: Frame) -> Repair? {
  claim if result is some(repair) {
    is_repair(frame, frame.braces(), repair.squares)
      and repair.cost == total_price(frame, repair.squares)
  }

  // If any repair exists, this finds one that costs no more.
  claim every rival: List<Square> {
    if is_repair(frame, frame.braces(), rival) {
      result is some(repair) and repair.cost <= total_price(frame, rival)
    }
  }

  // Nobody is sent to a square that's blocked, braced already or outside the frame.
  claim if result is some(repair) {
    every square in repair.squares { frame.cell(square) is some(:priced(_)) }
  }

  braces = frame.braces()
  var offers = frame.offers()
  offers.sort_by_int(square => frame.price(square))
  squares = links.needed(braces, offers)

  // The offers are in order of price, so the first loose one is always the cheapest loose one.
  prove is_greedy(frame, braces, squares)
  prove every rival: List<Square> {
    if is_repair(frame, braces, rival) {
      is_rigid(frame, braces + squares) and total_price(frame, squares) <= total_price(frame, rival)
    }
  } by {
    greedy_is_cheapest(frame, braces, squares, rival)
    links.each_brace_holds(braces + squares)
    links.holds_as_much(braces + squares, braces + rival)
  }

  var repaired = Links.of(braces + squares)
  if not repaired.stiffens(frame) { return none }
  Repair { cost: cost_of(frame, squares), squares }
}

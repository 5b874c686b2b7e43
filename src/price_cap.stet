// Brings a puzzle's prices down to a limit, without changing its answer.
part proofs/price_cap

import ./frame { Frame, Square, all_but }
import ./links { holds }
import ./redundancy
import ./repair { is_only_cheapest, is_repair, total_price }

pub type MaxPrice = Int where 2 <= it <= 9

// They have the same braces, slants and blocked squares, and the same squares for sale.
pub spec fn only_prices_differ(frame: Frame, other: Frame) -> Bool {
  other.rows == frame.rows and other.columns == frame.columns and every square: Square {
    if frame.is_for_sale(square) {
      other.is_for_sale(square)
    } else {
      other.cell(square) == frame.cell(square)
    }
  }
}

pub spec fn has_nothing_free(frame: Frame) -> Bool {
  every square: Square {
    if frame.is_for_sale(square) { frame.price(square) >= 1 }
  }
}

// If this square of `best` cost 1 more, a repair that doesn't use it would tie.
pub spec fn wins_by_one(frame: Frame, braces: [Square], best: [Square], square: Square) -> Bool {
  best.has(square) and any rival: List<Square> {
    is_repair(frame, braces, rival)
      and not rival.has(square)
      and total_price(frame, rival) == total_price(frame, best) + 1
  }
}

// `best` is the only cheapest repair of both, and no price is cut below the limit unless that needs
// it.
pub spec fn just_keeps_answer(
  frame: Frame,
  capped: Frame,
  braces: [Square],
  best: [Square],
  max_price: Int,
) -> Bool {
  is_only_cheapest(frame, braces, best)
    and is_only_cheapest(capped, braces, best)
    and every square: Square {
      if capped.price(square) < min(frame.price(square), max_price) {
        wins_by_one(capped, braces, best, square)
      }
    }
}

// The squares of this repair that some other repair does without.
fn replaceable(frame: Frame, best: [Square]) -> Set<Square> {
  Set.of(best).difference(redundancy.essential(frame, frame.braces() + frame.offers()))
}

// A square of the cheapest repair is kept below the limit if another could stand in for it.
// Otherwise the two could meet at the limit, and the puzzle would have several cheapest repairs.
pub fn apply(frame: Frame, max_price: MaxPrice) -> Frame {
  proved require has_nothing_free(frame)
  proved require if frame.braces() returns braces {
    any best: List<Square> { is_only_cheapest(frame, braces, best) }
  }

  claim only_prices_differ(frame, result)
  claim every square: Square {
    min(frame.price(square), max_price - 1)
      <= result.price(square)
      <= min(frame.price(square), max_price)
  }

  claim any best: List<Square> {
    just_keeps_answer(frame, result, frame.braces(), best, max_price)
  }

  best = repair.cheapest(frame, frame.braces()) else panic("a new puzzle has a repair")
  kept_below = replaceable(frame, best.squares)
  var capped = copy frame
  offers = frame.offers()
  for at, square in offers {
    invariant only_prices_differ(frame, capped)
    invariant every done in offers[..at] {
      capped.price(done)
        == min(frame.price(done), if kept_below.has(done) { max_price - 1 } else { max_price })
    }

    limit = if kept_below.has(square) { max_price - 1 } else { max_price }
    capped.set(square, :priced(min(frame.price(square), limit)))
  }

  prove is_only_cheapest(frame, frame.braces(), best.squares)
  proof answer_is_kept(frame, capped, frame.braces(), offers, best.squares, max_price)
  capped
}
